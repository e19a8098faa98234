// Steps and questions that the page tests share. The figures that those tests expect of the
// example plans were worked out separately, in exact fractions.
import json
import test_tabs { BrowserTab, css, open_blank_tab, open_tab, role }
import ../rules/study { Study }

pub fn open_saved(study: Study) -> BrowserTab {
  tab = open_blank_tab()
  tab.store(:local, "study", json.encode(study))
  tab.visit("/")
  tab
}

pub fn center(tab: BrowserTab, name: Str) { tab.click(css("nav .name", text: name)) }

pub fn centered(tab: BrowserTab) -> Text { tab.texts(css(".summary h2")).join("") }

pub fn figures(tab: BrowserTab) -> List<Text> { tab.texts(css(".summary .figure")) }

pub fn calls_in_all(tab: BrowserTab) -> Text { tab.texts(css(".summary .note"))[1] }

pub fn follow_in(tab: BrowserTab, name: Str) { tab.click(css(".side-incoming strong", text: name)) }

pub fn follow_out(tab: BrowserTab, name: Str) {
  tab.click(css(".side-outgoing strong", text: name))
}

pub fn enter(tab: BrowserTab, field: Str, text: Str) {
  tab.type(field, text)
  tab.press("enter")
}

pub fn press(tab: BrowserTab, target: Str, is_touch: Bool) {
  if is_touch { tab.tap(target) } else { tab.click(target) }
}

// Where each of the centered step's routes leads.
pub fn routes(tab: BrowserTab) -> List<Text> { tab.texts(css(".share strong")) }

// The text in each of their share fields.
pub fn shares(tab: BrowserTab) -> Text {
  routes(tab).map(name => tab.value("Share to {name}")).join(" ")
}

// Each team's hours in the list, or "Trap".
pub fn team_hours(tab: BrowserTab) -> List<Text> { tab.texts(css("nav .hours")) }

pub fn all_hours(tab: BrowserTab) -> Text { tab.texts(css("nav .total b")).join("") }

// What the what-if says that all teams gain or lose: hours, and then people if the target is on.
pub fn overall(tab: BrowserTab) -> List<Text> { tab.texts(css(".overall .shift")) }

// The what-if's line for each step whose numbers have changed.
pub fn changes(tab: BrowserTab) -> List<Text> { tab.texts(css(".changes li")) }

pub fn pinned(tab: BrowserTab) -> List<Text> {
  tab.texts(css(".share:has(.pin[aria-pressed=true]) strong"))
}

pub fn remove_route(tab: BrowserTab, to: Str) {
  tab.click("Edit the route to {to}")
  tab.click("Remove route")
}

pub fn count_field(exit: Size) -> Text { ".counts label:nth-of-type({exit + 1}) input" }

pub fn type_counts(tab: BrowserTab, step: Str, typed: [Str]) {
  center(tab, step)
  tab.click("Enter counts…")
  for exit, text in typed { tab.type(css(count_field(exit)), text) }
}

pub fn save_counts(tab: BrowserTab, step: Str, typed: [Str]) {
  type_counts(tab, step, typed)
  tab.click("Save")
  expect tab.count(css("dialog")) == 0
}

pub fn pick_from_plan_menu(tab: BrowserTab, item: Str) {
  tab.click(css("#plan-menu"))
  tab.click(item)
}

pub fn open_example(tab: BrowserTab, name: Str) {
  pick_from_plan_menu(tab, "New or open…")
  tab.click(css("dialog strong", text: name))
}

// Opens the plan that was set aside.
pub fn bring_back(tab: BrowserTab) {
  pick_from_plan_menu(tab, "New or open…")
  tab.click(css(".set-aside"))
}

pub fn downloaded_plan(tab: BrowserTab) -> Text {
  pick_from_plan_menu(tab, "Download")
  tab.downloads().last()?.text() else panic("a file was downloaded")
}

pub fn drop_plan(tab: BrowserTab, text: Str) {
  pick_from_plan_menu(tab, "New or open…")
  tab.add_file("plan.json", "application/json", text.bytes)
  tab.drop_files(css(".drop"), ["plan.json"])
}

// This leaves the page on Staffing.
pub fn switch_target(tab: BrowserTab) {
  tab.click(role(:tab, "Staffing"))
  tab.click("Staff to a service target")
}

pub fn open_with_target() -> BrowserTab {
  tab = open_tab("/")
  switch_target(tab)
  tab
}

// What each team in the roster needs, or why it has no figure.
pub fn needs(tab: BrowserTab) -> Text {
  tab.texts(css("nav .need")).map(text => text.cut(',').0.replace("Needs ", "")).join(" ")
}

pub fn all_needs(tab: BrowserTab) -> Text {
  tab.click(role(:tab, "Staffing"))
  tab.texts(css(".all-needs")).join("")
}

pub fn csv_lines(tab: BrowserTab) -> List<Text> {
  tab.click(role(:tab, "Staffing"))
  tab.click("Download CSV")
  text = tab.downloads().last()?.text() else panic("a file was downloaded")
  text.replace("\"", "").lines().map(line => Text(line))
}

// The centered team's list of periods, with a line for each.
pub fn periods(tab: BrowserTab) -> List<Text> {
  tab.texts(css(".periods td")).chunks(5).map(cells => cells.join(" "))
}
