// A day that takes effect as it's typed, or a blank. Anything else is told on the next screen.
import browser
import ../rules/units { Day }
import ../unsaved { EntryRefusal }
import ../wording

pub view DaySetting(label: Str, current: Day?, on.change: Day?) {
  live shown = current.map(day => "{day}") else ""
  live reporter = unsaved.reporter(label, saved: @shown)

  fn refuse(typed: Text?, reason: Str) {
    @reporter.report(EntryRefusal { typed, reason }, current.map(day => wording.date(day)) else "")
  }

  // on.change doesn't hear of an entry that isn't a Day, so this looks for one on leaving.
  fn check(left: browser.Event?) {
    input = left?.target?.as<HTMLInputElement>() else panic("it's the field's own event")
    if input.validity.bad_input {
      refuse(none, "That isn't a whole date, or there's no such day.")
    } else if input.value != @shown {
      refuse(input.value, "Enter a date from 1900 to 2200.")
    }
  }

  <label class="setting">
    <span>{label}</span>
    <input
      type="date"
      value={current}
      on.change={
        @reporter.forget()
        on.change(value)
      }
      on.blur={check(browser.event_of(event.handle))}
    />
  </label>
}
