import test_tabs { css, open_tab }
import ../rules/row { Column }

with test_tabs

test "the page explains every column" {
  tab = open_tab("/")
  tab.click("What goes in a file of jobs")
  named = tab.texts(css("#file-help dt")).join(", ").split_text(", ").list()
  expect named.sorted() == Column.all.map(column => column.name).sorted()
  expect tab.texts(css("#file-help dd"))[0].contains("6/8/2026, where the month comes first")
}
