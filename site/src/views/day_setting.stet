// A day that takes effect as it's typed, or a blank. Anything else is told on the next screen.
import browser
import ../rules/units { Day }
import ../unsaved
import ../wording

pub view DaySetting(label: Str, current: Day?, on.change: Day?) {
  live field = "“{label}”"

  task forget_refusal {
    restart on current

    unsaved.forget(@field)
  }

  // on.change doesn't hear of an entry that isn't a Day, so this looks for one on leaving.
  fn check(left: browser.Event?) {
    input = left?.target?.as<HTMLInputElement>() else panic("it's the field's own event")
    standing = current.map(day => wording.date(day)) else ""
    if input.validity.bad_input {
      unsaved.report(@field, none, standing, "That isn't a whole date, or there's no such day.")
    } else if input.value != (current.map(day => "{day}") else "") {
      unsaved.report(@field, input.value, standing, "Enter a date from 1900 to 2200.")
    }
  }

  <label class="setting">
    <span>{label}</span>
    <input
      type="date"
      value={current}
      on.change={
        unsaved.forget(@field)
        on.change(value)
      }
      on.blur={check(browser.event_of(event.handle))}
    />
  </label>
}
