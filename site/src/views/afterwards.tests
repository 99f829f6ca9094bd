import clock { FakeClock }
import test_tabs { css }
import ../rules/fixtures { pay }
import ../visits {
  agreed, choose, close_quarter, copied_statement, four_bills, january_8, open_saved, text_of,
}

with test_tabs
with Clock = FakeClock { ms: january_8 }

test "a payment on a closed statement goes beneath it, with today's figure" {
  tab = open_saved(four_bills())
  close_quarter(tab)
  (shown, copied) = (text_of(tab, ".statement"), copied_statement(tab))
  expect text_of(tab, ".afterwards p") == "Today's figure is the same."
  tab.click("Record a payment")
  expect tab.value("Amount") == "190.00" and tab.value("Who paid") == "right"
  tab.click("Save")

  expect agreed(tab) == "Bo owes Ann $190.00" and text_of(tab, ".statement") == shown
  expect text_of(tab, ".afterwards p")
    == "Bo paid Ann $190.00 on Jan 8, 2027. | Nothing is owed today, for this quarter and earlier ones."
  expect text_of(tab, ".running") == "Agreed today: Nothing is owed"
  expect copied_statement(tab) == copied + """

    ----------
    Since this statement was closed
    - Bo paid Ann $190.00 on Jan 8, 2027.
    - Nothing is owed today, for this quarter and earlier ones.

    """

  tab.click("Previous quarter")
  expect text_of(tab, ".afterwards p") == "Today's figure is the same."
  tab.click("Next quarter")
  tab.click("Remove the payment of $190.00")
  expect copied_statement(tab) == copied
}

test "the lists show today's figures, which the payment's form offers, on either side" {
  tab = open_saved(four_bills())
  expect tab.count(css(".closed-notice")) == 0
  close_quarter(tab)
  tab.click("Lists")
  if each(true, false) { tab.click("Swap sides") }
  tab.click("Statement")
  expect text_of(tab, ".today") == ""
  tab.click("Lists")
  choose(tab, "Glasses", "Delete")
  expect agreed(tab) == "Bo owes Ann $40.00"
  expect text_of(tab, ".closed-notice span")
    == "Oct–Dec 2026 is closed. These are today's figures, and any changes will show on the statement for Jan–Mar 2027."

  tab.click("Statement")
  expect text_of(tab, ".today") == "Bo owes Ann $40.00 today, for this quarter and earlier ones."
  tab.click("Record a payment")
  expect tab.value("Amount") == "40.00"
  tab.click("Cancel")

  tab.click("Lists")
  tab.click("Previous quarter")
  tab.click("Go to Jan–Mar 2027")
  expect text_of(tab, "h1") == "Jan–Mar 2027" and tab.count(css(".closed-notice")) == 0
}

test "a payment that's removed stays on its closed statement, and is a change" {
  var ledger = four_bills()
  pay(edit ledger, :right, 5000)
  tab = open_saved(ledger)
  close_quarter(tab)
  shown = text_of(tab, ".statement")
  expect text_of(tab, ".afterwards p") == "Today's figure is the same."
  tab.click("Remove the payment of $50.00")

  expect shown.contains("Bo paid Ann $50.00") and text_of(tab, ".statement") == shown
  expect not tab.is_visible("Remove the payment of $50.00")
  expect text_of(tab, ".afterwards p")
    == "Payment removed: Bo paid Ann $50.00 on Jan 8, 2027. | Bo owes Ann $190.00 today, for this quarter and earlier ones."
  tab.click("Next quarter")
  expect text_of(tab, ".change") == "Paid by Bo to Ann Jan 8, 2027 · payment removed $50.00"
}
