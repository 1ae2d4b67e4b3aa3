import widgets/toasts
import ../rules/project { is_same_name, tidy }
import ../rules/units { Name }
import ../unsaved { EntryRefusal }

// A name that's changed in place. Spreadsheets are matched by name, so it can't be one that's
// taken.
pub view NameHeading(name: Name, taken: List<Name>, on.rename: Name) {
  live reporter = unsaved.reporter("Name of {name}")

  fn refuse(typed: Str, reason: Str) {
    toasts.show(reason, kind: :warning)
    @reporter.report(EntryRefusal { typed, reason }, name)
  }

  fn rename(typed: Str) {
    @reporter.forget()
    new = Name.of(typed) else return refuse(typed, "A name can't be blank.")
    if taken.any(other => is_same_name(other, new)) {
      return refuse(typed, "There's already one called “{tidy(new)}”.")
    }

    on.rename(tidy(new))
  }

  <input
    aria-label="Name of {name}"
    data-tip="Rename"
    value={Text(name)}
    on.change={rename(value)}
  />
}
