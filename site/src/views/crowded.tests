// A step that has more streams than the screen has room for.
import test_tabs { BoundingBox, BrowserTab, css }
import ../rules/plan { Step }
import ../rules/sketch { ending, line, menu, plan_of, team }
import ../rules/split { Route, Split }
import ../rules/study { Study }
import ../rules/target { Period, Target }
import ./browsing { center, centered, open_saved }

with test_tabs

// A menu feeds 25 teams, and they all transfer to Billing.
fn at_crowded_billing(target: Target = Target {}) -> BrowserTab {
  var steps: List<Step> = [
    line(10_000, 1),
    menu(List.filled_by(25, i => (4, Size(4 + i)))),
    team("Billing", 6.0, [(90, 3), (10, 1)]),
    ending(),
  ]
  for i in 1..=25 { steps.push(team("Team {i}", 6.0, [(80, 3), (20, 2)])) }

  var plan = plan_of(steps)
  plan.target = target
  tab = open_saved(Study(plan))
  tab.resize(1440, 900)
  center(tab, "Billing")
  tab
}

fn bottom(box: BoundingBox) -> F64 { box.y + box.height }

fn is_in_view(tab: BrowserTab, box: BoundingBox) -> Bool {
  stage = tab.bounding_box(css("main"))
  stage.y <= box.y and bottom(box) <= bottom(stage)
}

test "a team that 25 others transfer to is on the first screen, with its outgoing streams" {
  periods = List.filled(20, Period { name: "Hour", hours: 5.0, share: 50 })
  tab = at_crowded_billing(each(Target {}, Target { is_on: true, periods }))
  expect tab.texts(css(".hub small")) == ["2,041 calls"]
  expect tab.texts(css(".side-outgoing b")) == ["1,837", "204"]
  expect tab.texts(css(".side-incoming b")) == List<Text>.filled(25, "82")

  expect is_in_view(tab, tab.bounding_box(css(".hub")))
  expect tab.bounding_boxes(css(".side-outgoing button")).all(box => is_in_view(tab, box))
  expect is_in_view(tab, tab.bounding_boxes(css(".side-incoming button"))[0])
}

test "each of 25 incoming streams is followed by keyboard" {
  set_time_limit(120s)
  tab = at_crowded_billing()
  names = tab.texts(css(".side-incoming strong"))
  tab.focus(css(".side-incoming button:first-of-type"))
  for at, name in names {
    expect tab.texts(css(".stream:focus strong")) == [name]
    expect is_in_view(tab, tab.bounding_box(css(".stream:focus")))
    if at + 1 < names.size { tab.press("tab") }
  }

  tab.press("enter")
  expect centered(tab) == names[24] and is_in_view(tab, tab.bounding_box(css(".hub")))
}

fn routes_to(to: Size, count: Int) -> Split {
  var exits = Split.all_to(Route { to })
  for _ in 1..count { exits.add(Route { to }) }

  exits
}

test "with any number of streams, the box and the first on each side show, and nothing collides" {
  set_time_limit(120s)
  (coming, going) = each((1, 1), (6, 9), (1, 60), (60, 1), (60, 30))
  tab = open_saved(Study(plan_of([
    Step { ..line(1000, 1), exits: routes_to(1, coming) },
    Step { ..team("Billing", 6.0, [(100, 2)]), exits: routes_to(2, going) },
    ending(),
  ])))
  tab.resize(1440, 900)

  // The what-if takes the foot of the screen.
  browsing.enter(tab, "Minutes a call", "4")
  expect is_in_view(tab, tab.bounding_box(css(".hub")))
  for side in [".side-incoming", ".side-outgoing"] {
    expect is_in_view(tab, tab.bounding_boxes(css("{side} button"))[0])
  }

  for width in [1440, 390] {
    tab.resize(width, 900)
    (hub, legend) = (tab.bounding_box(css(".hub")), tab.bounding_box(css(".legend")))
    cards = tab.bounding_boxes(css("button.stream"))
    ribbons = tab.bounding_boxes(css(".followable"))
    for at, card in cards {
      expect not card.overlaps(hub) and bottom(card) <= legend.y
      expect ribbons[at].y - 1.0 <= card.y + card.height / 2.0 <= bottom(ribbons[at]) + 1.0
    }
  }
}
