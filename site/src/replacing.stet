// The ways to put another budget in place of the one that's open.
import widgets/dialog
import widgets/toasts
import ./example { example, example_title, is_untouched }
import ./rules/project { Project, from_json }
import ./store

pub live is_example = store.current.title == example_title

pub action start_afresh() {
  skip if running

  await replace_with(project.empty())
}

pub action show_example() {
  skip if running

  await replace_with(example())
}

pub action open_file(file: File) {
  queue if running

  if from_json(await Files.read_text(file) else "") is some(opened) {
    await replace_with(opened)
  } else {
    toasts.show("“{Files.name(file)}” isn't a budget that this page saved.", kind: :error)
  }
}

// Undo doesn't outlast a reload, so this asks first if there's any of the team's own work to lose.
fn replace_with(take next: Project) {
  if not is_untouched(store.current) and store.current != project.empty() {
    is_sure = await dialog.confirm(
      "Replace the budget that's open?",
      detail: "This browser keeps one budget. To keep this one too, save it to a file first.",
      accept: "Replace",
      is_destructive: true,
    )

    if not is_sure { return }
  }

  store.replace_budget(next)
}
