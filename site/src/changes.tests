// Each way of changing the jobs on the page, for the tests to share.
import test_tabs { BrowserTab, css }
import ./rules/calendar { date_of, workday, workday_count }

pub type Step = add | lengthen | remove | make_up

pub fn take_step(tab: BrowserTab, step: Step) {
  first_job = css(".jobs tbody tr:first-child button")
  match step {
    :add => {
      tab.press_in("Try a job on this day", "enter")

      // Made-up weeks may have no room on a day.
      for day in 0..workday_count {
        if tab.is_enabled("Save") { break }
        tab.type("Done on", "{date_of(workday(day))}")
      }

      tab.press_in("Save", "enter")
    }
    :lengthen => {
      tab.press_in(first_job, "enter")
      tab.type("Minutes at the torch", "225")
      tab.press_in("Save", "enter")
    }
    :remove => {
      tab.press_in(first_job, "enter")
      tab.press_in("Remove", "enter")
    }
    :make_up => {
      tab.press_in("Make up new weeks", "enter")
      if tab.is_visible("Replace") { tab.press_in("Replace", "enter") }
    }
  }
}
