import test_tabs { BrowserTab, css }
import ./tabs { open_five_jobs, scope }

with test_tabs

const jobs_warning = "The jobs that were saved in this browser couldn't be read, so these are sample ones. Changing any will replace what was saved."

fn warnings(tab: BrowserTab) -> List<Text> { tab.texts(css("[role=alert]")) }

fn saved(tab: BrowserTab, key: Str) -> Text { tab.stored(:local, key) else panic("it's saved") }

test "he's told when the sample is shown in place of his own jobs" {
  tab = open_five_jobs()
  tab.store(:local, "season", saved(tab, "season").replace(`"minutes":240`, `"minutes":250`))
  tab.reload()
  expect scope(tab) == ["All 89 jobs"]
  expect warnings(tab) == [jobs_warning]
}
