import test_tabs { BrowserTab, css, open_tab, wait }
import ./rules/calendar { date_of, workday, workday_count }
import ./tabs { open_five_jobs, saved, scope, verdict }

with test_tabs

type Step = add | lengthen | remove | make_up

fn take_step(tab: BrowserTab, step: Step) {
  first_job = css(".jobs tbody tr:first-child button")
  match step {
    :add => {
      tab.press_in("Try a job on this day", "enter")

      // Made-up weeks may have no room on a day.
      for day in 0..workday_count {
        if tab.is_enabled("Save") { break }
        tab.type("Done on", "{date_of(workday(day))}")
      }

      tab.press_in("Save", "enter")
    }
    :lengthen => {
      tab.press_in(first_job, "enter")
      tab.type("Minutes at the torch", "225")
      tab.press_in("Save", "enter")
    }
    :remove => {
      tab.press_in(first_job, "enter")
      tab.press_in("Remove", "enter")
    }
    :make_up => {
      tab.press_in("Make up new weeks", "enter")
      if tab.is_visible("Replace") { tab.press_in("Replace", "enter") }
    }
  }
}

// The newest toast is the first in the list.
fn undo_button(is_oldest: Bool) -> Text {
  css(".toast:{if is_oldest { "last" } else { "first" }}-child button", text: "Undo")
}

test "his own jobs come back after a double click on Make up new weeks" {
  tab = open_five_jobs()

  // The first weeks have to be agreed to, and the double click then makes up two more lots.
  take_step(tab, :make_up)
  tab.double_click("Make up new weeks")
  for _ in 0..3 {
    tab.click(undo_button(true))
    wait(1s)
  }

  expect scope(tab) == ["All 5 jobs"]
}

test "whichever Undo he presses goes back by one change, until they're all undone" {
  set_time_limit(120s)
  (first, second, picks_oldest) = (each(Step.all), each(Step.all), each(true, false))
  tab = open_five_jobs()
  var seasons = List<Text>()
  for step in [first, second, first] {
    seasons.push(saved(tab, "season"))
    take_step(tab, step)
  }

  for season in reverse seasons {
    tab.click(undo_button(picks_oldest))
    expect saved(tab, "season") == season
    wait(1s)
  }

  expect not tab.is_visible("Undo")
}

test "a double click on Undo goes back by only one change" {
  tab = open_five_jobs()
  for _ in 0..2 { take_step(tab, :remove) }
  tab.hover("Undo")
  for _ in 0..2 {
    tab.pointer_down()
    tab.pointer_up()
    wait(300ms)
  }

  wait(1s)
  expect scope(tab) == ["All 4 jobs"] and tab.is_visible("Undo")
}

test "changes whose Undo has lapsed aren't offered again" {
  tab = open_five_jobs()
  take_step(tab, :remove)
  wait(11s)
  expect not tab.is_visible("Undo")
  take_step(tab, :remove)
  tab.click("Undo")
  wait(1s)
  expect scope(tab) == ["All 4 jobs"] and not tab.is_visible("Undo")
}

test "going back through changes stops at one that another tab made" {
  tab = open_five_jobs()
  take_step(tab, :remove)
  take_step(open_tab("/"), :remove)
  take_step(tab, :remove)
  for _ in 0..2 {
    tab.click("Undo")
    wait(1s)
  }

  expect scope(tab) == ["All 3 jobs"] and not tab.is_visible("Undo")
  expect tab.is_visible("That can't be undone, since the jobs have changed again.")
}

test "a job that couldn't be saved is only said to have been added" {
  tab = open_five_jobs()
  tab.click("Mon, Mar 9")
  tab.set_storage_full(true)
  take_step(tab, :add)
  expect tab.is_visible("Added a job at Hollis Dairy on Mar 9.")
}

test "a change that can't be saved is reported, and is kept by the next save that works" {
  tab = open_five_jobs()
  before = saved(tab, "season")
  tab.set_storage_full(true)
  take_step(tab, each(Step.all))
  expect saved(tab, "season") == before

  // Just one message speaks of saving.
  expect tab.texts(css(".toast, [role=alert]")).filter(text => text.lower_ascii().contains("saved"))
    == ["Your changes couldn't be saved on this device. Dismiss"]
  tab.set_storage_full(false)
  take_step(tab, :remove)
  shown = verdict(tab)
  tab.reload()
  expect verdict(tab) == shown
}
