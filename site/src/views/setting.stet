// A number that takes effect as soon as its field is left. An entry that doesn't fit the number's
// type stays in the field, with that type's own message under it. So does one that `on.change`
// fails on. Either is told again on the next screen.
import fields { Fields }
import ../rules/cells { without_separators }
import ../unsaved { EntryRefusal }
import ../wording

data Typed<T> { number: T }

pub Typed<T: Fields> is Fields

fn read_number<T: Fields + Copy + Owned>(text: Str) -> T fails EntryRefusal {
  var form = Map<Text, Text>()
  form["number"] = without_separators(text) else text
  if fields.read<Typed<T>>(form) is some(entry) { return entry.number }
  for field in fields.inspect<Typed<T>>(form) {
    if field.problem is some(problem) and problem is :breaks(_) {
      fail EntryRefusal { typed: text, reason: "{problem}" }
    }
  }

  fail EntryRefusal { typed: text, reason: "That isn't a number that fits here." }
}

// Gives "$8.50", "0.35%" or "160 cm". A blank stays blank.
fn with_units(number: Str, symbol: Str, unit: Str) -> Text {
  if number.is_empty() { return "" }
  if not symbol.is_empty() {
    (whole, fraction) = number.cut('.')
    return symbol + whole + (fraction.map(digits => ".{digits.pad_end(2, '0')}") else "")
  }

  if unit is "" | "%" { number + unit } else { "{number} {unit}" }
}

// `owner` is the city or the institution whose figure it is, if any.
pub view Setting<T: Fields + Equal + Copy + Owned>(
  label: Str,
  current: T,
  before: Str = "",
  after: Str = "",
  hint: Str = "",
  owner: Str = "",
  on.change: T,
) {
  live shown = wording.grouped(fields.values(Typed { number: current }).first()?.text else "")
  live reporter = unsaved.reporter(label, owner: owner, saved: @shown)

  fn refuse(refusal: EntryRefusal) { @reporter.report(refusal, with_units(@shown, before, after)) }

  fn enter(text: Str) {
    @reporter.forget()
    number = read_number<T>(text) catch refusal { return refuse(refusal) }
    await on.change(number) catch error {
      refuse(EntryRefusal { typed: text, reason: error.message })
    }
  }

  <label class="setting">
    <span>{label}</span>
    <span class="input">
      if not before.is_empty() { <span>{before}</span> }
      <input
        inputmode="decimal"
        aria-label={label}
        aria-invalid={if @reporter.refused is not none { "true" }}
        value={@reporter.refused?.typed else @shown}
        on.change={await enter(value)}
      />
      if not after.is_empty() { <span>{after}</span> }
    </span>
    if @reporter.refused is some(refused) {
      <small class="field-error" role="alert">"Not saved. {refused.reason}"</small>
    }
    if not hint.is_empty() { <small>{hint}</small> }
  </label>
}
