import test_tabs { css, open_tab }

test "the roster has every team's hours and every other step's calls" with test_tabs {
  tab = open_tab("/")
  expect tab.texts(css("nav .hours"))
    == ["348.6 h", "629.2 h", "352.7 h", "211.1 h", "246.2 h", "83.4 h", "113.6 h"]
  expect tab.texts(css("nav .total b")) == ["1,984.6 h"]
  expect tab.texts(css("nav .need.short")) == ["Needs 11.6, has 9"]
  expect tab.texts(css("nav .calls"))
    == ["12,311", "1,500", "13,822", "6,358", "3,594", "10,359", "1,830", "1,311"]
}
