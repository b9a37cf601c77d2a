import test_tabs { css, open_tab }

test "the table is laid with a helping of each kind of grain" with test_tabs {
  tab = open_tab("/")
  expect tab.texts(css(".tally dd")).last() == "10,024"
}
