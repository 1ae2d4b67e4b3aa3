// Reads sums of money and dates as people write them, and refuses any that could mean two things.
import time { Date }

pub const month_names: List<Text> = [
  "January", "February", "March", "April", "May", "June", "July", "August", "September", "October",
  "November", "December",
]

// Reads "1200000" or "1,200,000", with or without the budget's own currency symbol.
pub fn read_amount(text: Str, symbol: Str) -> Int? {
  number = (text.strip_prefix(symbol) else text).trim()
  groups = (number.strip_suffix(".00") else number).split(',').list()
  if groups.size > 1
      and (groups[0].size is not 1..=3 or groups[1..].any(group => group.size != 3)) {
    return none
  }

  Int.of(try groups.join("").parse_digits(10))
}

// Reads "2027-03-04" or "4 March 2027". A date such as 3/4/2027 is a month earlier in Boston than
// in London, and a wrong guess could send an object before its release.
pub fn read_date(text: Str) -> Date? {
  if Date.parse(text) is some(date) { return date }
  spaced = text.replace("-", " ").lower_ascii()
  [day, month, year] = spaced.words().list() else return none
  if month.size < 3 { return none }
  index = try month_names.find_where(name => name.lower_ascii().starts_with(month))
  Date.of(try year.to_int(), index + 1, try day.to_int())
}

expect read_amount("$1,200,000.00", "$") == 1_200_000
expect ["1,20", "1.200", "€5", "-5", "", ",500"].all(text => read_amount(text, "$") is none)

expect ["2027-03-04", "4 Mar 2027", "04-march-2027"].all(
  text => read_date(text) == Date.of(2027, 3, 4)
)

expect ["3/4/2027", "31 Feb 2027", "4 Ju 2027"].all(text => read_date(text) is none)
