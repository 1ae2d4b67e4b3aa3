// Reads money, dates and answers as people write them, and refuses any that could mean two things.
import time { Date }

pub const month_names: List<Text> = [
  "January", "February", "March", "April", "May", "June", "July", "August", "September", "October",
  "November", "December",
]

// Takes the commas out of "1,200.5". It's none if they aren't between thousands, as in "1,5".
pub fn without_separators(text: Str) -> Text? {
  (whole, fraction) = text.trim().cut('.')
  groups = whole.split(',').list()
  if groups.size > 1 {
    if groups[0].size is not 1..=3 or groups[0].starts_with("0") { return none }
    if groups[1..].any(group => group.size != 3) { return none }
  }

  groups.join("") + (fraction.map(digits => ".{digits}") else "")
}

// Reads "1200000" or "1,200,000", with or without the budget's own currency symbol.
pub fn read_amount(text: Str, symbol: Str) -> Int? {
  number = try without_separators(text.strip_prefix(symbol) else text)
  Int.of(try (number.strip_suffix(".00") else number).parse_digits(10))
}

// Reads "2027-03-04" or "4 March 2027". A date such as 3/4/2027 is a month earlier in Boston than
// in London, and a wrong guess could send an object before its release.
pub fn read_date(text: Str) -> Date? {
  if Date.parse(text) is some(date) { return date }
  spaced = text.replace("-", " ").lower_ascii()
  [day, month, year] = spaced.words().list() else return none
  if month.size < 3 { return none }
  index = try month_names.find_where(name => name.lower_ascii().starts_with(month))
  Date.of(try year.to_int(), index + 1, try day.to_int())
}

pub fn read_yes_or_no(text: Str) -> Bool? {
  match text.lower_ascii() {
    "yes" => true
    "no" => false
    else => none
  }
}

expect read_amount("$1,200,000.00", "$") == 1_200_000

expect ["1,20", "1.200", "€5", "-5", "", ",500", "0,350"].all(
  text => read_amount(text, "$") is none
)

expect ["2027-03-04", "4 Mar 2027", "04-march-2027"].all(
  text => read_date(text) == Date.of(2027, 3, 4)
)

expect ["3/4/2027", "31 Feb 2027", "4 Ju 2027"].all(text => read_date(text) is none)
