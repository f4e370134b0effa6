import test_tabs { css, open_tab }
import ../rules/row { Column }

with test_tabs

test "the page explains every column" {
  tab = open_tab("/")
  tab.click("What goes in a file of jobs")
  named = tab.texts(css("#file-help dt")).join(", ").split_text(", ").list()
  expect named.sorted() == Column.all.map(column => column.name).sorted()
  expect tab.texts(css("#file-help dd"))[0].contains("6/8/2026, where the month comes first")
}

test "the help gives each column's limits" {
  tab = open_tab("/")
  tab.click("What goes in a file of jobs")
  expect tab.texts(css("#file-help dd")) == [
    "Like 2026-06-08, or 6/8/2026, where the month comes first and the year has four digits. Weekends are included. A day holds five stops, and no two stops may be over 400 days apart.",
    "Your own names, of up to 40 characters, for up to 60 customers and 12 kinds of work. Names that differ only in case or outer spaces are one.",
    "The customer's one address, in whole miles from the shop, from -30 to 30. The shop is 0,0.",
    "The time at the torch, as a whole number from 1 to 720.",
    "What you charged, without materials, from 0 to $99,999.99. Blank means your torch rate.",
    "One of up to 12 suppliers, its one address, and 1 to 720 minutes at the counter for this job. Fill in all four or none. Supplies are fetched on the last weekday before the job.",
    "An unpaid return visit on a later day, of 1 to 720 minutes. Its date can be in either form. Fill in both or neither.",
  ]
}
