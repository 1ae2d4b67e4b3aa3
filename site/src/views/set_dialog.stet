import editing { Draft }
import ../rules/units { Name }
import ../store
import ../wording
import ./form_parts { FormDialog, NameField }

// Asks what to call a set. If any of the objects is in one already, that's what it suggests.
pub view SetDialog(ids: List<Int>, suggested: Name?, on.named: Name, on.close) {
  var draft = Draft<Name>.blank().preset((edit new) => if suggested is some(name) { new.set(name) })
  live broken = store.current.sets_broken_by(ids, @draft.text()).map(name => "“{name}”")

  <FormDialog
    title="{wording.objects(ids.size)} to keep together"
    form_id="set"
    on.close={on.close()}
  >
    <form id="set" key="set" edits={edit @draft} on.submit={on.named(form)}>
      <label>
        "Name of the set"
        <NameField
          autofocus
          text={@draft.text()}
          form-part={edit @draft}
          known={store.current.set_names().map(name => name)}
          on.input={editing.enter(edit @draft, value)}
        />
      </label>
      <p class="muted">
        "Give a new name, such as “Ancestral altar”, or choose a set to add them to."
      </p>
      if not @broken.is_empty() {
        <p class="alert warning" role="status">
          "This breaks up {wording.listed(@broken)}. The objects that aren't ticked may then travel separately."
        </p>
      }
      <footer>
        <button class="primary">"Keep together"</button>
        <button type="button" class="ghost" on.click={on.close()}>"Cancel"</button>
      </footer>
    </form>
  </FormDialog>
}
