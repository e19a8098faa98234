import random
import test_tabs { BrowserTab, css, open_tab }
import ../rules/random_plans { pick }
import ./browsing { center, downloaded_plan, drop_plan, enter, open_example, overall, team_hours }

with test_tabs

fn with_help_desk() -> BrowserTab {
  tab = open_tab("/")
  open_example(tab, "Start from scratch")
  tab.click("Add a step")
  tab.type("Passes its calls to", "Resolved")
  enter(tab, "Name", "Help desk")
  enter(tab, "Share to Help desk", "80")
  center(tab, "Help desk")
  enter(tab, "Minutes a call", "9")
  tab
}

fn shows_a_comparison(tab: BrowserTab) -> Bool {
  tab.is_visible("What if") or tab.is_visible("Put back") or tab.count(css(".shift")) > 0
}

test "a new plan's first numbers aren't a what-if, and are what Put back returns to" {
  set_time_limit(120s)
  tab = with_help_desk()
  match each("straight away", "after a reload", "from a file") {
    "after a reload" => tab.reload()
    "from a file" => {
      text = downloaded_plan(tab)
      open_example(tab, "The swamped billing team")
      drop_plan(tab, text)
    }
    else => {}
  }

  expect team_hours(tab) == ["120.0 h"] and not shows_a_comparison(tab)
  tab.click("Start comparing")
  enter(tab, "Minutes a call", "12")
  expect team_hours(tab) == ["160.0 h"] and overall(tab) == ["+40.0 h"]

  tab.click("Put back")
  expect team_hours(tab) == ["120.0 h"] and tab.value("Minutes a call") == "9"
  center(tab, "Main menu")
  expect tab.value("Share to Help desk") == "80.0"
}

type Entry = minutes | people | callers | typed_share | dragged_share | new_team | undo | reload

fn make(tab: BrowserTab, entry: Entry, number: Int) {
  match entry {
    :minutes | :people => {
      center(tab, "Help desk")
      enter(
        tab,
        if entry == :minutes { "Minutes a call" } else { "People on the team" },
        "{number}",
      )
    }
    :callers => {
      center(tab, "Main number")
      enter(tab, "New callers a week", "{number}")
    }
    :typed_share | :dragged_share => {
      center(tab, "Main menu")
      field = if entry == :typed_share { "Share" } else { "Slide the share" }
      enter(tab, "{field} to Help desk", "{number}")
    }
    :new_team => {
      center(tab, "Main menu")
      tab.click("Add a step")
      enter(tab, "Name", "Team {number}")
    }
    :undo => if tab.is_enabled("Undo") { tab.click("Undo") }
    :reload => tab.reload()
  }
}

test "whatever goes into a new plan is compared with nothing, and then becomes the baseline" {
  set_time_limit(120s)
  var rng = random.new(u64(each(0..3)))
  tab = with_help_desk()
  tab.reload()
  var entries: List<Entry> = Entry.all
  rng.shuffle(edit entries)
  for number, entry in entries {
    make(tab, entry, 10 + number)
    expect not shows_a_comparison(tab)
  }

  entered = tab.texts(css("nav button"))
  tab.click("Start comparing")
  make(tab, pick(edit rng, [Entry.minutes, :callers, :typed_share]), 50)
  expect shows_a_comparison(tab)
  tab.click("Put back")
  expect tab.texts(css("nav button")) == entered
}

test "only a new plan waits to be compared, and Undo takes back the press" {
  tab = open_tab("/")
  expect not tab.is_visible("Start comparing")
  open_example(tab, "Start from scratch")
  expect tab.has_text(css(".dock p"), "make them the baseline")
  tab.click("Start comparing")
  expect not tab.is_visible("Start comparing")
  tab.click("Undo")
  center(tab, "Main number")
  enter(tab, "New callers a week", "500")
  expect tab.is_visible("Start comparing") and not shows_a_comparison(tab)
}

// This is as the page wrote it before there were drafts, with a what-if of 9 minutes for 6.
fn earlier_save() -> Text {
  plan = [
    `{"title":"New plan","hours_per_person":30,"steps":[`,
    `{"name":"Line","role":{"line":1000},"exits":{"routes":[`,
    `{"to":1,"label":"","is_overflow":false},{"to":2,"label":"","is_overflow":false}],`,
    `"shares":[800,200]}},`,
    `{"name":"Help desk","role":{"team":{"minutes":9,"staff":5}},"exits":{"routes":[`,
    `{"to":2,"label":"","is_overflow":false}],"shares":[1000]}},`,
    `{"name":"Resolved","role":"ending"}]}`,
  ].join("")
  `{"plan":` + plan + `,"baseline":` + plan.replace(`"minutes":9`, `"minutes":6`) + "}"
}

test "a plan or a file that was saved earlier has its figures, and compares straight away" {
  tab = open_tab("/")
  if each(true, false) {
    drop_plan(tab, earlier_save())
  } else {
    tab.store(:local, "study", earlier_save())
    tab.reload()
  }

  expect team_hours(tab) == ["120.0 h"] and overall(tab) == ["+40.0 h"]
  expect not tab.is_visible("Start comparing")
}
