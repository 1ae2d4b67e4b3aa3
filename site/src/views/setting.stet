// A number that takes effect as soon as its field is left. An entry that doesn't fit the number's
// type stays in the field, with that type's own message under it. So does one that `on.change`
// fails on.
import fields { Fields }
import ../rules/cells { without_separators }
import ../wording

data Typed<T> { number: T }

pub Typed<T: Fields> is Fields

data Refusal { typed: Text, reason: Text }

fn read_number<T: Fields + Copy + Owned>(text: Str) -> T fails Refusal {
  var form = Map<Text, Text>()
  form["number"] = without_separators(text) else text
  if fields.read<Typed<T>>(form) is some(entry) { return entry.number }
  for field in fields.inspect<Typed<T>>(form) {
    if field.problem is some(problem) and problem is :breaks(_) {
      fail Refusal { typed: text, reason: "{problem}" }
    }
  }

  fail Refusal { typed: text, reason: "That isn't a number that fits here." }
}

pub view Setting<T: Fields + Equal + Copy + Owned>(
  label: Str,
  current: T,
  before: Str = "",
  after: Str = "",
  hint: Str = "",
  on.change: T,
) {
  var refused: Refusal? = none

  task forget_refusal {
    restart on current

    @refused = none
  }

  fn enter(text: Str) {
    @refused = none
    number = read_number<T>(text) catch refusal {
      @refused = refusal
      return
    }

    await on.change(number) catch error {
      @refused = Refusal { typed: text, reason: error.message }
    }
  }

  live shown = wording.grouped(fields.values(Typed { number: current }).first()?.text else "")

  <label class="setting">
    <span>{label}</span>
    <span class="input">
      if not before.is_empty() { <span>{before}</span> }
      <input
        inputmode="decimal"
        aria-label={label}
        aria-invalid={if @refused is not none { "true" }}
        value={@refused?.typed else @shown}
        on.change={await enter(value)}
      />
      if not after.is_empty() { <span>{after}</span> }
    </span>
    if @refused is some(refused) {
      <small class="field-error" role="alert">"Not saved. {refused.reason}"</small>
    }
    if not hint.is_empty() { <small>{hint}</small> }
  </label>
}
