// A step that has more streams than the screen has room for.
import test_tabs { BoundingBox, BrowserTab, css }
import ../rules/plan { Step }
import ../rules/sketch { ending, line, menu, plan_of, team }
import ../rules/study { Study }
import ./browsing { center, centered, open_saved }

with test_tabs

// A menu feeds 25 teams, and they all transfer to Billing.
fn at_crowded_billing() -> BrowserTab {
  var steps: List<Step> = [
    line(10_000, 1),
    menu(List.filled_by(25, i => (4, Size(4 + i)))),
    team("Billing", 6.0, [(90, 3), (10, 1)]),
    ending(),
  ]
  for i in 1..=25 { steps.push(team("Team {i}", 6.0, [(80, 3), (20, 2)])) }

  tab = open_saved(Study(plan_of(steps)))
  tab.resize(1440, 900)
  center(tab, "Billing")
  tab
}

fn is_in_view(tab: BrowserTab, box: BoundingBox) -> Bool {
  stage = tab.bounding_box(css("main"))
  stage.y <= box.y and box.y + box.height <= stage.y + stage.height
}

test "a team that 25 others transfer to is on the first screen, with its outgoing streams" {
  tab = at_crowded_billing()
  expect tab.texts(css(".hub small")) == ["2,041 calls"]
  expect tab.texts(css(".side-outgoing b")) == ["1,837", "204"]
  expect tab.texts(css(".side-incoming b")) == List<Text>.filled(25, "82")

  expect is_in_view(tab, tab.bounding_box(css(".hub")))
  expect tab.bounding_boxes(css(".side-outgoing button")).all(box => is_in_view(tab, box))
  expect is_in_view(tab, tab.bounding_boxes(css(".side-incoming button"))[0])
}
