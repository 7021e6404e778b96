import test_tabs { css, open_tab, role }

test "an hour or a flock that's out of range, or is no number, is passed over by itself"
    with test_tabs {
  (query, time, sheep) = each(
    ("hour=24&ewes=0", "7:00 am", 500),
    ("hour=-1&ewes=401", "7:00 am", 500),
    ("hour=noon&ewes=few", "7:00 am", 500),
    ("hour=99&ewes=5", "7:00 am", 7),
    ("hour=0&ewes=5", "12:00 am", 7),
  )
  tab = open_tab("/?{query}")
  expect tab.texts(role(:timer)) == ["Day 1, {time}"]
  expect tab.texts(css(".rest")) == List.filled(5, "{sheep} on the hill")
}
