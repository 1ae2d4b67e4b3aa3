// How figures are written. These are the same in every browser, so printed budgets agree.
import time { Date }
import ./rules/cells { month_names }
import ./rules/pieces { Extent }
import ./rules/terms { Currency }
import ./rules/units { Rate }

pub fn money(amount: Int, currency: Currency) -> Text { "{currency.symbol}{amount.with_commas()}" }

pub fn naira(amount: Int, rate: Rate) -> Text {
  whole = Int.of((i128(amount) * rate.units + 50) / 100) else return "too much to show in naira"
  money(whole, :ngn)
}

pub fn short_month(month: Int) -> Text { month_names[month - 1].first_bytes(3) }

pub fn date(day: Date) -> Text { "{day.day} {short_month(day.month)} {day.year}" }

pub fn kilograms(weight: Int) -> Text { "{weight.with_commas()} kg" }

// This rounds up, so that a load that's over a limit never looks as if it's at it.
pub fn cubic_metres(cubic_cm: Int) -> Text {
  hundredths = cubic_cm.ceil_div(10_000)
  "{plain("{hundredths / 100}.{(hundredths % 100).zero_pad(2)}")} m³"
}

// Carriers give a crate's length, then its width, then its height.
pub fn crate_size(size: Extent) -> Text {
  "{max(size.width, size.depth)} × {min(size.width, size.depth)} × {size.height} cm"
}

// Drops the zeros that end a decimal, so "43.0" is "43".
pub fn plain(decimal: Str) -> Text {
  (whole, some(fraction)) = decimal.cut('.') else return decimal
  last = fraction.bytes.find_last_where(digit => digit != '0') else return whole
  "{whole}.{fraction.first_bytes(last + 1)}"
}

// Writes a number such as "1500.50" as "1,500.5".
pub fn grouped(number: Str) -> Text {
  short = plain(number)
  (whole, fraction) = short.cut('.')
  digits = whole.to_int() else return short
  digits.with_commas() + (fraction.map(it => ".{it}") else "")
}

pub fn listed(items: [Text]) -> Text {
  if items.size <= 1 { return items.join("") }
  "{items[..items.size - 1].join(", ")} and {items[items.size - 1]}"
}

// Names up to `most` items, and counts the rest, as in "a, b and 3 more".
pub fn listed_up_to<T>(most: Size, items: [T], name: fn(T) -> Text) -> Text {
  listed(first_few(most, items, name, rest => "{rest} more"))
}

// Gives a sentence for each of up to `most` items, and then one such as "And 3 more."
pub fn sentences_up_to<T>(most: Size, items: [T], sentence: fn(T) -> Text) -> List<Text> {
  first_few(most, items, sentence, rest => "And {rest} more.")
}

fn first_few<T>(most: Size, items: [T], word: fn(T) -> Text, count: fn(Int) -> Text) -> List<Text> {
  var texts = items[..min(items.size, most)].map(word)
  if items.size > most { texts.push(count(items.size - most)) }
  texts
}

pub fn objects(count: Int) -> Text { count.with_noun("object", "objects") }

pub fn crates(count: Int) -> Text { count.with_noun("crate", "crates") }

pub fn shipments(count: Int) -> Text { count.with_noun("shipment", "shipments") }

expect ["43.0", "0.350", "100.00", "120"].map(plain) == ["43", "0.35", "100", "120"]
expect cubic_metres(10_000_001) == "10.01 m³" and cubic_metres(10_000_000) == "10 m³"
expect ["1500.50", "0.350", ""].map(grouped) == ["1,500.5", "0.35", ""]
expect naira(3, 1500.5) == "₦4,502"
expect listed(["a"]) == "a" and listed(["a", "b", "c"]) == "a, b and c"

expect listed_up_to(2, [1, 2], it => "{it}") == "1 and 2"
expect listed_up_to(2, [1, 2, 3], it => "{it}") == "1, 2 and 1 more"
expect sentences_up_to(1, [1, 2, 3], it => "It's {it}.") == ["It's 1.", "And 2 more."]
