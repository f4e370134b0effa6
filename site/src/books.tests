import test_tabs { BrowserTab, css, open_tab }
import ./changes { Step, take_step }
import ./tabs { job_rows, open_five_jobs, saved, scope, verdict }

with test_tabs

const jobs_warning = "The jobs that were saved in this browser couldn't be read, so these are sample ones. Changing any will replace what was saved."
const prices_warning = "The prices that were saved in this browser couldn't be read, so these are sample ones. Changing any will replace what was saved."

fn warnings(tab: BrowserTab) -> List<Text> { tab.texts(css("[role=alert]")) }

test "he's told when the sample is shown in place of his own jobs" {
  tab = open_five_jobs()
  tab.store(:local, "season", saved(tab, "season").replace(`"minutes":240`, `"minutes":721`))
  tab.reload()
  expect scope(tab) == ["All 89 jobs"]
  expect warnings(tab) == [jobs_warning]
}

test "whatever can't be read is named, and is left alone until it's mended" {
  tab = open_five_jobs()
  (key, warning) = each(("season", jobs_warning), ("prices", prices_warning))
  good = saved(tab, key)
  damaged =
    each("", "7", good[..good.size / 2], good.replace(":60", ":-60"), good.replace(":60", `:"x"`))
  tab.store(:local, key, damaged)
  if each(true, false) { tab.reload() }
  expect warnings(tab) == [warning] and saved(tab, key) == damaged
  tab.store(:local, key, good)
  expect warnings(tab) == [] and verdict(tab) == ["$51.74", "$26"]
}

// The five jobs as the page saved them before it had a calendar, moved on to cross a weekend.
const old_jobs = `{"jobs":[{"id":1,"day":3,"customer":"dairy","kind":"stainless","minutes":120},{"id":2,"day":3,"customer":"dairy","kind":"gates","minutes":60},{"id":3,"day":4,"customer":"diner","kind":"stainless","minutes":30},{"id":4,"day":5,"customer":"marina","kind":"aluminum","minutes":90,"supplier":"gas","return_visit":{"day":6,"minutes":45}},{"id":5,"day":5,"customer":"school","kind":"gates","minutes":240}]}`

test "jobs that the page saved before it had a calendar keep their dates and figures" {
  tab = open_five_jobs()
  tab.store(:local, "season", old_jobs)
  tab.reload()
  expect warnings(tab) == [] and verdict(tab) == ["$51.74", "$26"]
  expect job_rows(tab)[0]
    == "Loon Lake Marina | $13.81 | Mar 9 | 1 h 30 min | 1 h 26 min | 1 h 4 min | 2 h 33 min | $150.00 | $59.50"
}

test "the first made-up weeks keep their figures" {
  tab = open_tab("/")
  expect scope(tab) == ["All 89 jobs"] and verdict(tab) == ["$54.11", "$47"]
  expect tab.texts(css("#workings"))
    == ["$15,990.00 billed, less $1,936.20 for the truck, over 259 h 42 min."]
}

test "a job that couldn't be saved is only said to have been added" {
  tab = open_five_jobs()
  tab.click("Mon, Mar 9")
  tab.set_storage_full(true)
  take_step(tab, :add)
  expect tab.is_visible("Added a job at Hollis Dairy on Mar 9.")
}

test "a change that can't be saved is reported, and is kept by the next save that works" {
  tab = open_five_jobs()
  before = saved(tab, "season")
  tab.set_storage_full(true)
  take_step(tab, each(Step.all))
  expect saved(tab, "season") == before

  // Just one message speaks of saving.
  expect tab.texts(css(".toast, [role=alert]")).filter(text => text.lower_ascii().contains("saved"))
    == ["Your changes couldn't be saved on this device. Dismiss"]
  tab.set_storage_full(false)
  take_step(tab, :remove)
  shown = verdict(tab)
  tab.reload()
  expect verdict(tab) == shown
}
