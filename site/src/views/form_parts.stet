// What the page's forms have in common.
import form_state
import router
import text_search
import widgets/combobox { Combobox }
import widgets/dialog

const most_suggestions = 30

// A text field that offers the names already in use, and takes new ones too. `on.input` hears both.
pub view NameField(text: Str, known: List<Text>, on.input: Text, on.pick: Text, ...Combobox) {
  live offered = known.filter(name => name != text and text_search.contains(name, text))

  <Combobox
    text={text}
    options={@offered[..min(@offered.size, most_suggestions)]}
    no_options=""
    on.input={on.input(value)}
    on.pick={
      on.input(value)
      on.pick(value)
    }
    ...
  >
    view row(name) { {name} }
  </Combobox>
}

// A dialog for the form that has this id. Escape, a reload and closing the tab all ask before they
// throw away what's been typed.
pub view FormDialog(title: Str, form_id: Str, on.close, children: view(), is_wide: Bool = false) {
  task guard_typing {
    run while form_state.is_dirty(form_id)

    await router.ask_before_leaving("Discard what you've entered?")
  }

  action close() {
    skip if running

    if form_state.is_dirty(form_id) {
      if not await dialog.confirm(
        "Discard what you've entered?",
        accept: "Discard",
        decline: "Keep editing",
      ) {
        return
      }
    }

    await on.close()
  }

  <dialog.AlertDialog aria-label={title} on.close={close()} class.wide-dialog={is_wide}>
    <h2>{title}</h2>
    children()
  </dialog.AlertDialog>
}
