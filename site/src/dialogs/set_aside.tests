// What becomes of the plan that another one replaces.
import random
import test_tabs { BrowserTab, css, open_blank_tab, open_tab, wait }
import ../views/browsing {
  bring_back, downloaded_plan, enter, figures, open_example, overall, pick_from_plan_menu,
}

with test_tabs

// The title of the plan that "New or open…" says was set aside, if there is one.
fn offered(tab: BrowserTab) -> Text? {
  pick_from_plan_menu(tab, "New or open…")
  titles = tab.texts(css(".set-aside strong"))
  tab.click("Cancel")
  titles.first()
}

test "an edited plan outlasts a look at an example, a new plan and a reload" {
  tab = open_tab("/")
  enter(tab, "Minutes a call", "4")
  for name in ["The City Hall runaround", "Start from scratch"] { open_example(tab, name) }
  tab.reload()
  expect offered(tab) == "Harbor Broadband"

  bring_back(tab)
  browsing.center(tab, "Billing")
  expect figures(tab)[2] == "174.3" and overall(tab) == ["−174.3 h"]
  tab.click("Put back")
  expect tab.value("Minutes a call") == "8" and figures(tab)[2] == "348.6"
}

type Source = scratch | harbor | city_hall | file | set_aside

fn open_from(tab: BrowserTab, source: Source, file: Str) {
  match source {
    :scratch => open_example(tab, "Start from scratch")
    :harbor => open_example(tab, "The swamped billing team")
    :city_hall => open_example(tab, "The City Hall runaround")
    :file => {
      pick_from_plan_menu(tab, "New or open…")
      tab.add_file("plan.json", "application/json", file.bytes)
      tab.type(css("input[type=file]"), "plan.json")
    }
    :set_aside => bring_back(tab)
  }
}

// Every plan that comes with the page has a main menu.
fn edit_plan(tab: BrowserTab, number: Int) {
  browsing.center(tab, "Main menu")
  tab.click("Add a step")
  enter(tab, "Name", "Team {number}")
  enter(tab, "Share to Team {number}", "{number}")
}

// A download has the whole of a plan, so this knows each plan by its file.
test "however plans are opened, the last edited one that was replaced comes back exactly" {
  set_time_limit(120s)
  var rng = random.new(u64(each(0..3)))
  tab = open_tab("/")
  edit_plan(tab, 50)
  file = downloaded_plan(tab)
  var aside = file, is_edited = false
  open_example(tab, "Start from scratch")

  var sources: List<Source> = Source.all
  rng.shuffle(edit sources)
  for round, source in sources {
    if rng.chance(0.6) {
      edit_plan(tab, 1 + round)
      is_edited = true
    }

    (replaced, wanted) = (downloaded_plan(tab), copy aside)
    open_from(tab, source, file)
    if is_edited { aside = replaced }
    is_edited = source is :file | :set_aside
    if rng.chance(0.5) { tab.reload() }
    if source == :set_aside { expect downloaded_plan(tab) == wanted }

    // A copy of the browser shows what would come back, without disturbing this one.
    other = open_blank_tab("copy {round}")
    for key in tab.stored_keys(:local) { other.store(:local, key, tab.stored(:local, key)) }
    other.visit("/")
    bring_back(other)
    expect downloaded_plan(other) == aside
    other.close()
  }
}

// Harbor Broadband is set aside with a what-if, and City Hall is open with another.
fn with_two_edited_plans() -> BrowserTab {
  tab = open_tab("/")
  enter(tab, "Minutes a call", "4")
  open_example(tab, "The City Hall runaround")
  enter(tab, "Minutes a call", "3")
  tab
}

test "nothing is set aside until a plan has been edited" {
  tab = open_tab("/")
  for name in ["The City Hall runaround", "Start from scratch", "The swamped billing team"] {
    open_example(tab, name)
  }

  expect offered(tab) is none
}

test "Undo takes back a whole opening, so that it loses neither plan" {
  tab = with_two_edited_plans()
  before = tab.stored(:local, "study")
  open_from(tab, each(:set_aside, :scratch), "")
  expect offered(tab) == "City Hall"
  tab.click("Undo")
  expect tab.stored(:local, "study") == before and offered(tab) == "Harbor Broadband"
  tab.click("Redo")
  tab.reload()
  expect offered(tab) == "City Hall"
}

test "with no room to set a plan aside, the page says so and replaces nothing" {
  set_time_limit(120s)
  tab = with_two_edited_plans()
  (before, file) = (tab.stored(:local, "study"), downloaded_plan(tab))
  tab.set_storage_full(true)
  open_from(tab, each(Source.all), file)
  expect tab.has_text(css("dialog .alert"), "no room to set City Hall aside")
  tab.click("Cancel")
  expect tab.stored(:local, "study") == before and downloaded_plan(tab) == file
  expect offered(tab) == "Harbor Broadband"
  tab.click("Undo")
  expect tab.value("Minutes a call") == "6"
}

test "a plan that hasn't been edited needs no room" {
  tab = open_tab("/")
  tab.set_storage_full(true)
  open_example(tab, "The City Hall runaround")
  expect tab.is_visible("City Hall") and tab.count(css("dialog")) == 0
}

test "tabs share the plan that's set aside, and one that slept can't erase it" {
  (first, second) = (open_tab("/"), open_tab("/"))
  enter(first, "Minutes a call", "4")
  open_example(first, "The swamped billing team")
  wait(1s)
  expect offered(second) == "Harbor Broadband"

  // This has the same plan open as the save that it misses.
  asleep = open_tab("/", browser: "other")
  enter(asleep, "Minutes a call", "5")
  asleep.click("Undo")
  asleep.store(:local, "study", first.stored(:local, "study"), is_heard: false)
  asleep.click("Redo")
  expect asleep.stored(:local, "study") == first.stored(:local, "study")
  expect offered(asleep) == "Harbor Broadband"
}

// The first sentence of "New or open…", which this leaves open.
fn forewarning(tab: BrowserTab) -> Text {
  pick_from_plan_menu(tab, "New or open…")
  tab.texts(css("dialog p.muted"))[0].cut_text(" You can").0
}

test "the dialog says what an opening will do with the plan that's open" {
  set_time_limit(120s)
  tab = open_tab("/")
  tab.resize(1440, 900)
  expect forewarning(tab) == "This replaces Harbor Broadband, which you haven't changed."
  tab.click("Cancel")
  enter(tab, "Minutes a call", "9")
  expect forewarning(tab) == "This sets Harbor Broadband aside, to bring back from here."

  tab.click(css("dialog strong", text: "The City Hall runaround"))
  browsing.center(tab, "Front desk")
  enter(tab, "Minutes a call", "9")
  expect forewarning(tab) == "This sets City Hall aside, in place of the one that's set aside now."
}
