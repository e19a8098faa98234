// Pins and the trail name routes by position. These tests know each route by its note instead, and
// check that a mark stays on the route that it was put on.
import json
import random
import test_tabs { BrowserTab, css, in_row, wait }
import ./rules/plan { Step }
import ./rules/random_plans { pick }
import ./rules/sketch { ending, plan_of }
import ./rules/split { Route, Share, Split }
import ./rules/study { Study }
import ./views/browsing { center, centered, open_saved, remove_route }

with test_tabs

// All of the routes go to one ending, so a mark that slipped would still be on a likely one.
fn alike_routes() -> Study {
  var steps = List<Step>()
  for name in ["A", "B", "C", "D"] {
    shares: List<Share> = [0, 0, 0, 0, 1000]
    entries = List.filled_by(5, i => (shares[i], Route { to: 4, label: "{name}{i}" }))
    steps.push(Step { name, role: :menu, exits: Split.of(entries) })
  }

  Study(plan_of(steps + [ending()]))
}

fn pinned_notes(tab: BrowserTab) -> List<Text> {
  tab.texts(css(".share:has(.pin[aria-pressed=true]) small"))
}

fn remove_noted(tab: BrowserTab, note: Str) {
  tab.click(in_row(note, "Edit the route to Done"))
  tab.click("Remove route")
}

type Move = look | remove_route | remove_step | undo

test "pins stay on their routes through any removals, and Undo brings back the earlier ones" {
  set_time_limit(120s)
  var rng = random.new(u64(each(0..4)))
  tab = open_saved(alike_routes())
  var held = List<Text>(), earlier = List<List<Text>>()
  for _ in 0..12 {
    notes = tab.texts(css(".share small"))
    toggled = pick(edit rng, notes)
    tab.click(in_row(toggled, "Pin the share to Done"))
    if held.has(toggled) { held.retain(note => note != toggled) } else { held.push(toggled) }

    others = tab.texts(css("nav .name")).filter(name => name != "Done" and name != centered(tab))
    match pick(edit rng, Move.all) {
      :look => center(tab, pick(edit rng, others))
      :remove_route => if notes.size > 2 {
        earlier.push(held)
        remove_noted(tab, pick(edit rng, notes[..notes.size - 1]))
      }
      :remove_step => if others.size > 1 {
        earlier.push(held)
        for button in ["Rename or remove", "Remove step…", "Remove"] { tab.click(button) }
      }
      :undo => if earlier.pop() is some(before) {
        held = before
        tab.click("Undo")
      }
    }

    expect pinned_notes(tab) == tab.texts(css(".share small")).filter(note => held.has(note))
  }
}

fn marked(note: Str) -> BrowserTab {
  tab = open_saved(alike_routes())
  tab.click(in_row(note, "Pin the share to Done"))
  tab.click(css(".side-outgoing button", showing: note))
  tab.click(css(".trail .stop", text: "A"))
  tab
}

fn followed(tab: BrowserTab) -> List<Text> { tab.texts(css(".stream.on-trail small")) }

test "the trail stays on its route unless that's the one removed" {
  removed = each("A0", "A1", "A2")
  tab = marked("A1")
  remove_noted(tab, removed)
  expect followed(tab) == if removed == "A1" { [] } else { ["0% · A1"] }
}

test "marks outlast another tab's change only if it leaves the routes where they were" {
  tab = marked("A1")
  tab.store(:local, "study", json.encode(alike_routes().after(:rename(1, "E"))))
  wait(1s)
  expect pinned_notes(tab) == ["A1"] and followed(tab) == ["0% · A1"]

  moved = alike_routes().after(each(:remove_route(0, 0, []), :remove_step(0, 1)))
  tab.store(:local, "study", json.encode(moved))
  wait(1s)
  expect pinned_notes(tab) == [] and followed(tab) == []
}

test "a plan that's opened has none of the last one's pins" {
  tab = marked("A0")
  browsing.open_example(tab, "Start from scratch")
  center(tab, "Main number")
  expect pinned_notes(tab) == []
}
