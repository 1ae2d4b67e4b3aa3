// A tick or a form is left waiting while anything at all happens to the budget.
import json
import random
import test_tabs { BrowserTab, css, in_row, open_tab, role }
import ./rules/artworks { Details }
import ./rules/samples { plaque, project_of }
import ./visits { cells_in, choose_file, import_csv, open_with, set_saved_text }

with test_tabs

type Step =
  | add
  | remove_last
  | undo
  | redo
  | open_file
  | start_afresh
  | damage_storage
  | clear_storage

// Opening two tabs is slow, so there are fewer of these than a generated test would try.
const histories = 30

fn six_steps(edit rng: random.Rng) -> List<Step> {
  List.filled_by(6, _ => Step.all[rng.below(Step.all.size)])
}

// Every object that a step brings in has this title, which no earlier one had.
fn take_step(tab: BrowserTab, step: Step, title: Str) {
  match step {
    :add => {
      expect import_csv(tab, "Title,Institution,City,Material\n{title},M,L,brass") == []
    }
    :remove_last => if cells_in(tab, 2).last() is some(last) and not last.is_empty() {
      tab.click(css("tbody tr:last-child input"))
      tab.click("Remove")
    }
    :undo => if not tab.is_disabled("Undo") { tab.click("Undo") }
    :redo => if not tab.is_disabled("Redo") { tab.click("Redo") }
    :open_file => {
      entries = List.filled_by(3, at => plaque("{title}.{at}"))
      tab.click("Open")
      choose_file(tab, ".json", json.encode(project_of(entries)))
    }
    :start_afresh => tab.click("New")
    :damage_storage => set_saved_text(tab, "damaged")
    :clear_storage => set_saved_text(tab, none)
  }

  if tab.is_visible(role(:button, "Replace")) { tab.click("Replace") }
  if step == :open_file { expect cells_in(tab, 2)[0] == "{title}.0" }
}

// Two tabs on a budget whose last object is "Chosen". It was either saved with the budget, or has
// just been added in the second tab, where Undo can take it back.
fn two_tabs(is_just_added: Bool) -> (BrowserTab, BrowserTab) {
  tab = open_with([plaque("First"), plaque("Chosen")][..2 - Int(is_just_added)])
  tab.click("Objects")
  other = open_tab("/?screen=objects")
  if is_just_added { take_step(other, :add, "Chosen") }
  (tab, other)
}

test "a tick stays on its object until that goes, and then nothing is ticked" {
  var rng = random.new(each(0..histories))
  (tab, other) = two_tabs(rng.below(2) == 0)
  tab.click(in_row("Chosen", role(:checkbox)))
  var has_gone = false
  for at, step in six_steps(edit rng) {
    // Removing takes ticks of its own, so that's left to the other tab.
    is_here = step != :remove_last and rng.below(2) == 0
    take_step(if is_here { tab } else { other }, step, "Object {at}")
    has_gone = has_gone or not cells_in(tab, 2).has("Chosen")
    ticked = tab.texts(css("tbody tr:has(:checked) .link"))
    expect ticked == if has_gone { [] } else { ["Chosen"] }
    expect tab.is_disabled("Remove") == has_gone
  }
}

test "a form saves its own object, once, and leaves every other as it was" {
  var rng = random.new(each(0..histories))
  (tab, other) = two_tabs(rng.below(2) == 0)
  tab.click("Chosen")
  tab.type(role(:field, "Agreed value ($)"), "75000")
  for at, step in six_steps(edit rng) { take_step(other, step, "Object {at}") }
  before = objects_in(other)
  tab.click("Save")
  after = objects_in(other)
  expect after.filter(it => it.title != "Chosen") == before.filter(it => it.title != "Chosen")
  expect after.filter(it => it.title == "Chosen").map(it => it.value) == [some(75_000)]
}

fn objects_in(tab: BrowserTab) -> List<Details> {
  tab.click("Save to file")
  file = from_json(tab.downloads().last()?.text() else "") else panic("it's a budget")
  file.artworks.map(artwork => artwork.details)
}

test "a tick is gone for good with its object, whatever takes its place" {
  steps: List<Step> =
    each([:undo, :add], [:remove_last, :add], [:start_afresh, :undo], [:clear_storage])
  (tab, other) = two_tabs(steps[0] == :undo)
  tab.click(in_row("Chosen", role(:checkbox)))
  for step in steps { take_step(other, step, "Later") }
  expect cells_in(tab, 2).size >= 2 and tab.is_disabled("Remove")
}

test "a change that changes nothing isn't a step to undo" {
  tab = open_with([plaque("A")])
  tab.click("Objects")
  expect import_csv(tab, "Title,Institution,City\nA,Mill Museum,Leeds") == []
  expect tab.is_visible("Added 0 objects, and updated 1.") and tab.is_disabled("Undo")
}
