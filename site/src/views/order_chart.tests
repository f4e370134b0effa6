import test_tabs { BrowserTab, css }
import ../rules/calendar { workday }
import ../rules/cast { Customer }
import ../rules/diaries { plain_job, season_of }
import ../tabs { lines, open_five_jobs, open_with }

with test_tabs

fn working(tab: BrowserTab) -> List<Text> {
  lines(tab.texts(css(".orders li :is(.name, strong)")), 2)
}

test "each order says what its stops add" {
  tab = open_five_jobs()
  tab.click("Wed, Mar 4")
  expect working(tab)
    == ["First Loon Lake Marina | adds 108 min", "Then St. Anne School | adds nothing"]
  tab.type("Order of adding", "2")
  expect working(tab)
    == ["First St. Anne School | adds 44 min", "Then Loon Lake Marina | adds 64 min"]
}

test "the columns are drawn from the orders, and the last from their average" {
  tab = open_five_jobs()
  tab.click("Wed, Mar 4")
  whole = tab.bounding_box(css(".average"))
  miles =
    tab.bounding_boxes(css(".pile span")).map(box => (box.height / whole.height * 54.0).round())
  expect miles == [54.0, 0.0, 32.0, 22.0, 43.0, 11.0]
  tab.hover(css(".every .pile:last-child"))
  expect tab.value("Order of adding") == "2"
}

test "the last of a full day's 120 orders isn't carried over to a quieter day" {
  tab = open_with(season_of(List.filled_by(7, id => {
    plain_job(id, workday(id / 5), Customer.all[id], :gates, 30)
  })))

  tab.click("Mon, Mar 2")
  expect tab.count(css(".every .pile")) == 120 and tab.has_text(css(".orders"), "all 120 orders")
  tab.type("Order of adding", "120")
  expect working(tab).size == 5
  tab.click("Next day")
  expect working(tab).size == 2
}

test "a day with one stop has nothing to explain" {
  tab = open_five_jobs()
  tab.click("Wed, Mar 4")
  expect tab.is_visible("Why these shares?")
  tab.click("Next day")
  expect not tab.is_visible("Why these shares?")
}
