type UnderThousand = Int where 0 <= it <= 999

test "amounts are read as people write them" {
  for text in [
    "1234.5",
    "$1,234.50",
    " 1.234,50 € ",
    "1 234,5",
    "1'234.50",
    "1\u{202f}234,50\u{a0}€",
  ] {
    expect read_signed(text, ".") == 123_450
  }

  for text in ["-12", "−$12.00", "$-12", "(12.00)", "($12)", "$ (12.00)", "-12 €"] {
    expect read_signed(text, ".") == -1200
  }

  expect read_signed(".05", ".") == 5 and read_signed("7.", ".") == 700
}

test "three digits after the reader's own decimal mark are a slip, and not thousands" {
  expect read_signed("1,234", ".") == 123_400 and read_signed("1.234", ".") is none
  expect read_signed("1.234", ",") == 123_400 and read_signed("1,234", ",") is none
}

test "anything doubtful is refused" {
  for text in [
    "",
    ".",
    "ten",
    "1e3",
    "12 50",
    "1,23,456",
    "1.2.3",
    "--5",
    "10000000",
    "9".repeat(30),
  ] {
    expect read_signed(text, ".") is none
  }

  expect read_cents("-1", ".") is none
}

test "an amount reads back from its field" (cents: Cents) {
  expect read_cents(plain(cents), ".") == cents and read_cents(plain(cents), ",") == cents
}

test "no text makes it panic" (text: Text) { _ = read_signed(text, ".") }

test "figures aren't run together across a sign, or taken for thousands after a zero" {
  for text in ["12€50", "12\u{a0}50", "0,500"] { expect read_signed(text, ".") is none }
}

test "whatever parts two runs of figures, they're only joined as thousands" (
  whole: u8,
  rest: UnderThousand,
) {
  between = each("$", "€", "£", "%", " ", "\u{a0}", "\u{202f}", "'", ".", ",", " € ", "-", "−")
  figures = rest.zero_pad(each(1, 2, 3))
  cents = read_signed("{whole}{between}{figures}", each(".", ",")) else return
  if cents / 100 != whole {
    expect whole > 0 and figures.size == 3 and cents == (Int(whole) * 1000 + rest) * 100
    expect between is " " | "\u{a0}" | "\u{202f}" | "'" | "." | ","
  }
}
