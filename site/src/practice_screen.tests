import test_tabs { BrowserTab, css, open_tab }

// Gets every parent right but E's, which is really D.
fn nearly_solved() -> BrowserTab {
  tab = open_tab("/practice")
  for (version, parent) in [("D", "the original"), ("B", "the original"), ("A", "D"), ("C", "A")] {
    tab.type("Parent of {version}", parent)
  }

  expect tab.is_disabled("Reveal the true tree")
  tab.type("Parent of E", "the original")
  tab.click("Reveal the true tree")
  tab
}

test "a visitor solves the practice puzzle, all but one copy" with test_tabs {
  tab = nearly_solved()
  expect tab.texts(css("hgroup p"))[1..] == ["Score 12", "Score 14, with 4 of 5 parents right"]
  expect tab.texts(css(".verdict")) == ["✓", "✓", "✓", "✓", "✗"]
}

test "each copy is credited to its author, after its parent" with test_tabs {
  expect nearly_solved().texts(css(".byline")) == [
    "Hild set the original",
    "Guda copied the original, with 3 changes",
    "Ende copied the original, with 2 changes",
    "Odo copied Ende (D), with 2 changes",
    "Wulfstan copied Odo (A), with 3 changes",
    "Rufillus copied Ende (D), with 2 changes",
  ]
}

test "each line of the drawing runs from a parent down to its copy" with test_tabs {
  tab = nearly_solved()
  for (version, parent) in [("A", "D"), ("B", "Ω"), ("C", "A"), ("D", "Ω"), ("E", "D")] {
    path = tab.attribute(css("#true-tree [data-link='{version}'] path"), "d") else never
    ["M", from_x, from_y, "V", _, "H", to_x, "V", to_y] = path.split(' ').list() else never
    expect from_x == tab.attribute(css("#true-tree [data-node='{parent}'] circle"), "cx")
    expect to_x == tab.attribute(css("#true-tree [data-node='{version}'] circle"), "cx")
    expect (from_y.to_float() else never) < (to_y.to_float() else never)
  }
}
