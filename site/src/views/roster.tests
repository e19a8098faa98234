import test_tabs { css, open_tab }
import ./browsing { all_hours, center, team_hours }

test "the roster has every team's hours and every other step's calls" with test_tabs {
  tab = open_tab("/")
  expect team_hours(tab)
    == ["348.6 h", "629.2 h", "352.7 h", "211.1 h", "246.2 h", "83.4 h", "113.6 h"]
  expect all_hours(tab) == "1,984.6 h"
  expect tab.texts(css("nav .need.short")) == ["Needs 11.6, has 9"]
  expect tab.texts(css("nav .calls"))
    == ["12,311", "1,500", "13,822", "6,358", "3,594", "10,359", "1,830", "1,311"]
}

test "a team's bar is the people that it needs, and its notch the people that it has"
    with test_tabs {
  tab = open_tab("/")
  center(tab, "Tech support")

  // The gauge has room for 1.5 × 23 people, and the team needs 20.97.
  expect (tab.attribute(css("[aria-current=true] .fill"), "style") else "").contains("60.79")
  expect (tab.attribute(css("[aria-current=true] .notch"), "style") else "").contains("66.66")
}
