// Money is counted in whole cents.

// Just under ten million, which no child's bill comes near.
pub const max_cents = 999_999_999

pub type Cents = Int where 0 <= it <= max_cents

// Each of these is counted in hundredths.
pub const currencies: List<Text> = [
  "AUD", "BRL", "CAD", "CHF", "DKK", "EUR", "GBP", "INR", "MXN", "NOK", "NZD", "PLN", "SEK", "USD",
  "ZAR",
]

// Reads an amount as people write it, such as "$1,234.50" or "12,5 €". It's negative if it has a
// minus sign or is in parentheses. `decimal_mark` is the reader's own, which settles "1.234".
pub fn read_signed(text: Str, decimal_mark: Str) -> Int? {
  spaced = text.replace("\u{a0}", " ").replace("\u{202f}", " ")
  bare = without_sign(spaced.replace("−", "-"), currency_signs)
  negated = bare.strip_prefix("-") else bare.strip_prefix("(")?.strip_suffix(")")
  cents = try read_figures(without_sign(negated else bare, currency_signs), decimal_mark)
  if negated is none { cents } else { -cents }
}

const currency_signs: List<Text> = ["$", "€", "£"]

// A sign is only taken off an end, since "12€50" would otherwise become 1250.
pub fn without_sign(text: Str, signs: [Text]) -> Text {
  trimmed = text.trim()
  for sign in signs {
    if (trimmed.strip_prefix(sign) else trimmed.strip_suffix(sign)) is some(rest) {
      return rest.trim()
    }
  }

  trimmed
}

pub fn read_cents(text: Str, decimal_mark: Str) -> Cents? {
  Cents.of(try read_signed(text, decimal_mark))
}

fn read_figures(text: Str, decimal_mark: Str) -> Cents? {
  for mark in [".", ","] {
    (whole, some(fraction)) = text.cut_text(mark) else continue
    if fraction.size > 2 { continue }
    units = if whole.is_empty() and not fraction.is_empty() {
      0
    } else {
      try read_whole(whole, mark)
    }

    return Cents.of(units * 100 + try "{fraction}00".first_bytes(2).parse_digits(10))
  }

  Cents.of(try read_whole(text, decimal_mark) * 100)
}

// Digits may be in threes, parted by anything that isn't the decimal mark.
fn read_whole(text: Str, decimal_mark: Str) -> Cents? {
  separator = [",", ".", " ", "'"].first_where(it => it != decimal_mark and text.contains(it))
    else return Cents.of(try text.parse_digits(10))
  groups = text.split_text(separator).list()
  if groups[0].size is not 1..=3 or groups[0].starts_with("0") { return none }
  if groups[1..].any(group => group.size != 3) { return none }
  Cents.of(try groups.join("").parse_digits(10))
}

// As it's put in a field, for `read_cents` to read back.
pub fn plain(cents: Cents) -> Text { "{cents / 100}.{(cents % 100).zero_pad(2)}" }
