// The entries that fields on Terms and Lenders couldn't take. A field's own error goes with its
// screen, perhaps before it's been seen, so these are shown once that screen has been left.
//
// A new field makes a `reporter`. It calls `forget` as each entry is made, and then `report` if it
// can't take that entry. views/name_heading.stet is the shortest example.

// `typed` is none if the browser won't say what it is, as with half a date.
pub data EntryRefusal { typed: Text?, reason: Text }

// Each message is kept under its field's name, which includes any city or institution.
var on_this_screen = Map<Text, Text>()
pub var left_behind = Map<Text, Text>()

// `owner` is the city or the institution whose field it is, if any. If `saved` is given, a report
// is forgotten when that changes, as by Undo or in another tab.
pub helper reporter(label: Str, owner: Str = "", saved: Str = "") {
  // The entry that's been reported, for a field that shows its own error.
  pub var refused: EntryRefusal? = none
  live field = if owner.is_empty() { "“{label}”" } else { "“{label}” for {owner}" }

  // This starts whenever the field appears, so it's what clears a message when its screen is back.
  task forget_when_back_or_changed {
    restart on saved

    forget()
  }

  pub fn forget() {
    @refused = none
    dismiss(@field)
  }

  // `standing` is what the field still holds, as the message is to give it.
  pub fn report(refusal: EntryRefusal, standing: Str) {
    @refused = refusal
    @on_this_screen[@field] = message_for(@field, refusal, standing)
  }
}

fn message_for(field: Str, refusal: EntryRefusal, standing: Str) -> Text {
  entry = match refusal.typed {
    none => "something"
    some(text) => if text.is_blank() { "nothing" } else { "“{text}”" }
  }

  outcome = if standing.is_empty() { "blank" } else { "at {standing}" }
  "Not saved. You typed {entry} in {field}. {refusal.reason} The field stayed {outcome}."
}

pub fn dismiss(field: Str) {
  @on_this_screen.retain((other, _) => other != field)
  @left_behind.retain((other, _) => other != field)
}

pub fn leave_screen() {
  for field, message in @on_this_screen { @left_behind[field] = message }
  @on_this_screen.clear()
}
