import test_tabs { BrowserTab, css }
import ./tabs { open_five_jobs, scope, verdict }

with test_tabs

const jobs_warning = "The jobs that were saved in this browser couldn't be read, so these are sample ones. Changing any will replace what was saved."
const prices_warning = "The prices that were saved in this browser couldn't be read, so these are sample ones. Changing any will replace what was saved."

fn warnings(tab: BrowserTab) -> List<Text> { tab.texts(css("[role=alert]")) }

fn saved(tab: BrowserTab, key: Str) -> Text { tab.stored(:local, key) else panic("it's saved") }

test "he's told when the sample is shown in place of his own jobs" {
  tab = open_five_jobs()
  tab.store(:local, "season", saved(tab, "season").replace(`"minutes":240`, `"minutes":250`))
  tab.reload()
  expect scope(tab) == ["All 89 jobs"]
  expect warnings(tab) == [jobs_warning]
}

test "whatever can't be read is named, and is left alone until it's mended" {
  tab = open_five_jobs()
  (key, warning) = each(("season", jobs_warning), ("prices", prices_warning))
  good = saved(tab, key)
  damaged =
    each("", "7", good[..good.size / 2], good.replace(":60", ":-60"), good.replace(":60", `:"x"`))
  tab.store(:local, key, damaged)
  if each(true, false) { tab.reload() }
  expect warnings(tab) == [warning] and saved(tab, key) == damaged
  tab.store(:local, key, good)
  expect warnings(tab) == [] and verdict(tab) == ["$51.74", "$26"]
}
