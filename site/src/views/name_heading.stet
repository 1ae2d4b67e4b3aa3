import widgets/toasts
import ../rules/project { is_same_name, tidy }
import ../rules/units { Name }

// A name that's changed in place. Spreadsheets are matched by name, so it can't be one that's
// taken.
pub view NameHeading(name: Name, taken: List<Name>, on.rename: Name) {
  fn rename(typed: Str) {
    new = Name.of(typed) else return toasts.show("A name can't be blank.", kind: :warning)
    if taken.any(other => is_same_name(other, new)) {
      return toasts.show("There's already one called “{tidy(new)}”.", kind: :warning)
    }

    on.rename(tidy(new))
  }

  <input
    aria-label="Name of {name}"
    data-tip="Rename"
    value={Text(name)}
    on.change={rename(value)}
  />
}
