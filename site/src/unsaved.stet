// The entries that fields on Terms and Lenders couldn't take. A field's own error goes with its
// screen, perhaps before it's been seen, so these are shown once that screen has been left.

// Each message is kept under its field's name, which includes any city or institution.
var on_this_screen = Map<Text, Text>()
pub var left_behind = Map<Text, Text>()

// `typed` is none if the browser won't say what it is, as with half a date.
pub fn report(field: Str, typed: Str?, standing: Str, reason: Str) {
  entry = match typed {
    none => "something"
    some(text) => if text.is_blank() { "nothing" } else { "“{text}”" }
  }

  outcome = if standing.is_empty() { "blank" } else { "at {standing}" }
  @on_this_screen[field] =
    "Not saved. You typed {entry} in {field}. {reason} The field stayed {outcome}."
}

pub fn forget(field: Str) {
  @on_this_screen.retain((other, _) => other != field)
  @left_behind.retain((other, _) => other != field)
}

pub fn leave_screen() {
  for field, message in @on_this_screen { @left_behind[field] = message }
  @on_this_screen.clear()
}
