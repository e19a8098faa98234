// Steps and questions that the page tests share. The figures that those tests expect of the
// example plans were worked out separately, in exact fractions.
import json
import test_tabs { BrowserTab, css, open_blank_tab, open_tab, role }
import ../rules/study { Study }

pub fn open_saved(study: Study) -> BrowserTab {
  tab = open_blank_tab()
  tab.store(:local, "study", json.encode(study))
  tab.visit("/")
  tab
}

pub fn center(tab: BrowserTab, name: Str) { tab.click(css("nav .name", text: name)) }

pub fn centered(tab: BrowserTab) -> Text { tab.texts(css(".summary h2")).join("") }

pub fn figures(tab: BrowserTab) -> List<Text> { tab.texts(css(".summary .figure")) }

pub fn follow_in(tab: BrowserTab, name: Str) { tab.click(css(".side-incoming strong", text: name)) }

pub fn follow_out(tab: BrowserTab, name: Str) {
  tab.click(css(".side-outgoing strong", text: name))
}

pub fn enter(tab: BrowserTab, field: Str, text: Str) {
  tab.type(field, text)
  tab.press("enter")
}

pub fn press(tab: BrowserTab, target: Str, is_touch: Bool) {
  if is_touch { tab.tap(target) } else { tab.click(target) }
}

pub fn shares_to(tab: BrowserTab, names: [Str]) -> List<Text> {
  names.map(name => tab.value("Share to {name}"))
}

// The text in each of the centered step's share fields.
pub fn shares(tab: BrowserTab) -> Text {
  List.filled_by(tab.count(css(".share")), exit => tab.value(css("#share-{exit}"))).join(" ")
}

pub fn all_hours(tab: BrowserTab) -> Text { tab.texts(css("nav .total b")).join("") }

pub fn pinned(tab: BrowserTab) -> List<Text> {
  tab.texts(css(".share:has(.pin[aria-pressed=true]) strong"))
}

pub fn remove_route(tab: BrowserTab, to: Str) {
  tab.click("Edit the route to {to}")
  tab.click("Remove route")
}

pub fn pick_from_plan_menu(tab: BrowserTab, item: Str) {
  tab.click(css("#plan-menu"))
  tab.click(item)
}

pub fn open_example(tab: BrowserTab, name: Str) {
  pick_from_plan_menu(tab, "New or open…")
  tab.click(css("dialog strong", text: name))
}

pub fn downloaded_plan(tab: BrowserTab) -> Text {
  pick_from_plan_menu(tab, "Download")
  tab.downloads().last()?.text() else panic("a file was downloaded")
}

pub fn drop_plan(tab: BrowserTab, text: Str) {
  pick_from_plan_menu(tab, "New or open…")
  tab.add_file("plan.json", "application/json", text.bytes)
  tab.drop_files(css(".drop"), ["plan.json"])
}

// This leaves the page on Staffing.
pub fn switch_target(tab: BrowserTab) {
  tab.click(role(:tab, "Staffing"))
  tab.click("Staff to a service target")
}

pub fn open_with_target() -> BrowserTab {
  tab = open_tab("/")
  switch_target(tab)
  tab
}

// What each team in the roster needs, or why it has no figure.
pub fn needs(tab: BrowserTab) -> Text {
  tab.texts(css("nav .need")).map(text => text.cut(',').0.replace("Needs ", "")).join(" ")
}

pub fn all_needs(tab: BrowserTab) -> Text {
  tab.click(role(:tab, "Staffing"))
  tab.texts(css(".all-needs")).join("")
}

pub fn csv_lines(tab: BrowserTab) -> List<Text> {
  tab.click(role(:tab, "Staffing"))
  tab.click("Download CSV")
  text = tab.downloads().last()?.text() else panic("a file was downloaded")
  text.replace("\"", "").lines().map(line => Text(line))
}

// The centered team's list of periods, with a line for each.
pub fn periods(tab: BrowserTab) -> List<Text> {
  tab.texts(css(".periods td")).chunks(5).map(cells => cells.join(" "))
}
