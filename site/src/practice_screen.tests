import test_tabs { css, open_tab }

test "a visitor solves the practice puzzle, all but one copy" with test_tabs {
  tab = open_tab("/practice")
  for (version, parent) in [("D", "the original"), ("B", "the original"), ("A", "D"), ("C", "A")] {
    tab.type("Parent of {version}", parent)
  }

  expect tab.is_disabled("Reveal the true tree")
  tab.type("Parent of E", "the original")
  tab.click("Reveal the true tree")
  expect tab.texts(css("hgroup p"))[1..] == ["Score 12", "Score 14, with 4 of 5 parents right"]
  expect tab.texts(css(".verdict")) == ["✓", "✓", "✓", "✓", "✗"]
}
