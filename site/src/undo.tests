import test_tabs { css, open_tab, wait }
import ./changes { Step, take_step }
import ./tabs { open_five_jobs, saved, scope }

with test_tabs

// The newest toast is the first in the list.
fn undo_button(is_oldest: Bool) -> Text {
  css(".toast:{if is_oldest { "last" } else { "first" }}-child button", text: "Undo")
}

test "his own jobs come back after a double click on Make up new weeks" {
  tab = open_five_jobs()

  // The first weeks have to be agreed to, and the double click then makes up two more lots.
  take_step(tab, :make_up)
  tab.double_click("Make up new weeks")
  for _ in 0..3 {
    tab.click(undo_button(true))
    wait(1s)
  }

  expect scope(tab) == ["All 5 jobs"]
}

test "whichever Undo he presses goes back by one change, until they're all undone" {
  set_time_limit(120s)
  (first, second, picks_oldest) = (each(Step.all), each(Step.all), each(true, false))
  tab = open_five_jobs()
  var seasons = List<Text>()
  for step in [first, second, first] {
    seasons.push(saved(tab, "season"))
    take_step(tab, step)
  }

  for season in reverse seasons {
    tab.click(undo_button(picks_oldest))
    expect saved(tab, "season") == season
    wait(1s)
  }

  expect not tab.is_visible("Undo")
}

test "a double click on Undo goes back by only one change" {
  tab = open_five_jobs()
  for _ in 0..2 { take_step(tab, :remove) }
  tab.hover("Undo")
  for _ in 0..2 {
    tab.pointer_down()
    tab.pointer_up()
    wait(300ms)
  }

  wait(1s)
  expect scope(tab) == ["All 4 jobs"] and tab.is_visible("Undo")
}

test "changes whose Undo has lapsed aren't offered again" {
  tab = open_five_jobs()
  take_step(tab, :remove)
  wait(11s)
  expect not tab.is_visible("Undo")
  take_step(tab, :remove)
  tab.click("Undo")
  wait(1s)
  expect scope(tab) == ["All 4 jobs"] and not tab.is_visible("Undo")
}

test "going back through changes stops at one that another tab made" {
  tab = open_five_jobs()
  take_step(tab, :remove)
  take_step(open_tab("/"), :remove)
  take_step(tab, :remove)
  for _ in 0..2 {
    tab.click("Undo")
    wait(1s)
  }

  expect scope(tab) == ["All 3 jobs"] and not tab.is_visible("Undo")
  expect tab.is_visible("That can't be undone, since the jobs have changed again.")
}
