// The project as it stands. Every change goes through `commit`, which saves it in the browser and
// makes it one step to undo.
import clock { random_id }
import storage
import extra/undo
import widgets/toasts
import ./example { example }
import ./explanations { why_refused }
import ./rules/budget { budget_for }
import ./rules/obstacles { Obstacle, obstacles_in }
import ./rules/plan
import ./rules/project { Project, from_json }
import ./wording

const storage_key = "bringing-them-home"

var history = undo.History<Project>.new(max_steps: 100)

// Undoing past another tab's change would erase it.
live saved =
  storage.slot(storage_key, example(), from_text: from_json, on.outside_change: @history.clear())

pub live current = @saved.value
pub live has_save_failed = @saved.has_failed
pub live is_unreadable = @saved.is_unreadable
pub live terms = @current.terms
pub live planned = plan.make(@current)
pub live costed = budget_for(@current, @planned)

const most_obstacles_named = 3

// A change that wasn't made, since it would have broken a booking.
pub data ChangeRefusal { reason: Text }

// For a control that has no place of its own to say why a change is refused.
pub fn change(make_change: fn(edit Project)) {
  try_change(make_change) catch refusal { show_refusal(refusal) }
}

pub fn show_refusal(refusal: ChangeRefusal) {
  toasts.show(refusal.reason, kind: :error, duration: 15s)
}

pub fn try_change(make_change: fn(edit Project)) fails ChangeRefusal {
  var next = copy @current
  make_change(edit next)
  obstacles = obstacles_in(next)
  if not obstacles.is_empty() { fail ChangeRefusal { reason: reason_for(obstacles) } }
  commit(next, Set.of(@current.artworks.map(artwork => artwork.id)))
}

fn reason_for(obstacles: [Obstacle]) -> Text {
  wording
    .sentences_up_to(most_obstacles_named, obstacles, it => why_refused(it, @current))
    .join(" ")
}

// None of its objects counts as one that's here now, whatever ids they came with.
pub fn replace_budget(next: Project) { commit(next, Set()) }

// Ticks and forms hold on to ids, here and in other tabs, so an object that's new gets one that was
// never another's. A counter wouldn't do, since Undo, a file or another tab could set it back.
fn commit(changed: Project, kept: Set<Int>) {
  next = changed.with_new_ids(random_id(Int.max_value()), kept: kept)
  if next != @current { @history.record(@current) }
  @saved.set(next)
}

pub live can_undo = @history.can_undo()
pub live can_redo = @history.can_redo()

pub fn undo_change() {
  var next = copy @current
  if @history.undo(edit next) { @saved.set(next) }
}

pub fn redo_change() {
  var next = copy @current
  if @history.redo(edit next) { @saved.set(next) }
}

pub fn money(amount: Int) -> Text { wording.money(amount, @terms.currency) }
