// What an item's title says, so that two parents' names for one bill can be compared.
import text_search
import ./dates { Day }

const filler: List<Text> = [
  "and", "back", "bill", "credit", "fee", "for", "from", "invoice", "new", "paid", "payment",
  "refund", "refunded", "reimbursement", "return", "returned", "the", "with",
]

const part_words: List<Text> = [
  "balance", "deposit", "final", "installment", "instalment", "part", "remainder", "remaining",
]

// `topics` are the words that say what was bought. `names_a_part` is true of a title such as "Camp
// deposit" or "Braces 2 of 6".
pub data Wording { words: List<Text>, topics: Set<Text>, numbers: List<Int>, names_a_part: Bool }

// `day` is the item's own date, which its title may repeat.
pub fn Wording.new(title: Str, day: Day? = none) -> Wording {
  words = words_of(title)
  undated = if day is some(own) { without_date(words, own) } else { words }
  Wording {
    words,
    topics: Set.of(words.filter(word => is_topic(word))),
    numbers: undated.filter_map(word => word.to_int()),
    names_a_part: words.any(word => part_words.has(word)) or has_count(undated),
  }
}

// The words are in lower case, with no accents and no plural s. A slash is read as "of".
fn words_of(title: Str) -> List<Text> {
  var spaced = ""
  for char in text_search.fold(title).replace("/", " of ").chars {
    is_letter = char is 'a'..='z' | '0'..='9' or (char >= 'À' and char is not '‐'..='…')
    spaced.push_char(if is_letter { char } else { ' ' })
  }

  var words = List<Text>()
  for word in spaced.words() { words.push(word.strip_suffix("s") else word) }
  words
}

// Puts a dash for the figures that give this month and day, in either order, with any year beside
// them. Otherwise "Piano 10/14" would be the tenth of fourteen installments.
fn without_date(words: [Text], own: Day) -> List<Text> {
  if not words.any(word => word.to_int() == own.day) { return words }

  plain = words.map(word => word.to_int().map(number => "{number}") else word)
  var text = " {plain.join(" ")} "
  for joint in [" of ", " "] {
    for date in ["{own.month}{joint}{own.day}", "{own.day}{joint}{own.month}"] {
      for year in [own.year, own.year % 100] {
        text = text.replace(" {date}{joint}{year} ", " - ").replace(" {year}{joint}{date} ", " - ")
      }

      text = text.replace(" {date} ", " - ")
    }
  }

  text.words().list().map(word => Text(word))
}

fn is_topic(word: Text) -> Bool {
  word.size >= 3 and not word[0].is_digit() and not filler.has(word) and not part_words.has(word)
}

// Finds a count such as "2 of 6" or "payment 2".
fn has_count(words: [Text]) -> Bool {
  for i in 1..words.size {
    last = words[i].to_int() else continue
    if words[i - 1] == "payment" { return true }
    if i >= 2 and words[i - 1] == "of" and words[i - 2].to_int() is some(first) and first <= last {
      return true
    }
  }

  false
}

// What percentage of the shorter title's topics the other has too.
pub fn Wording.likeness(self, other: Wording) -> Int {
  var shared = 0
  for topic in @topics {
    if other.topics.has(topic) { shared += 1 }
  }

  if shared == 0 { 0 } else { shared * 100 / min(@topics.size, other.topics.size) }
}

// Whether they're numbered apart, as "Braces 1/3" and "Braces 2/3" are.
pub fn Wording.is_another_part(self, other: Wording) -> Bool {
  (some(own), some(others)) = (@numbers.first(), other.numbers.first()) else return false
  @names_a_part and other.names_a_part and own != others
}

expect Wording("Zoë’s BOOKS, 2nd set").likeness(Wording("refund for zoe book")) == 100
expect Wording("Mia dentist").likeness(Wording("Mia's new glasses")) == 50
expect Wording("Payment").likeness(Wording("Payment")) == 0

expect ["Braces 2/6", "Braces (2 of 6)", "Camp deposit", "Payment #2"].all(
  it => Wording(it).names_a_part
)

expect ["Piano", "Box of 12", "24/7 clinic", "Party"].all(it => not Wording(it).names_a_part)
