import test_tabs { css }
import ../tabs { open_five_jobs, scope, verdict }

with test_tabs

test "kinds of work are ranked by what they really pay" {
  tab = open_five_jobs()
  expect tab.texts(css(".tile .name"))[..3] == ["Gates and rails", "Stainless", "Aluminum"]
  expect tab.texts(css(".tile .hourly")) == ["$81.36", "$73.91", "$13.81"]
  expect tab.texts(css(".tile .detail"))[..4]
    == ["2 jobs, no fee", "2 jobs, no fee", "1 job, +$303 callout", "0 jobs"]
}

test "a ring divides its time into torch, travel, supplies and returns" {
  tab = open_five_jobs()

  // That's 90, 86, 64 and 153 of the aluminum job's 393 minutes.
  arcs = ["torch", "travel", "supplies", "returns"].map(use => css("[data-kind='Aluminum'] .{use}"))
  expect arcs.filter_map(arc => tab.attribute(arc, "stroke-dasharray"))
    == ["22.9 100", "21.9 100", "16.3 100", "38.9 100"]
  expect tab.attribute(arcs[3], "stroke-dashoffset") == "-61.1"
}

test "a kind and a customer together select the jobs that are both" {
  tab = open_five_jobs()
  tab.click(css(".tile[data-kind='Stainless']"))
  expect verdict(tab) == ["$73.91", "None needed"]
  expect tab.texts(css(".tile:not(.left-out) .name")) == ["Stainless"]
  tab.click(css(".rank[data-customer='Hollis Dairy']"))
  expect scope(tab) == ["1 of 5 jobs", "Hollis Dairy", "Stainless"]
  expect tab.texts(css(".tile .hourly")) == ["$73.46", "$56.87"]
  tab.click("Drop Stainless")
  expect verdict(tab) == ["$67.14", "None needed"]
}

test "either brush redraws the kinds" {
  tab = open_five_jobs()
  tab.type("Distance over", "16")
  expect tab.texts(css(".tile .hourly")) == ["$73.46", "$56.87", "$13.81"]
  tab.type("Job size over", "60")
  expect tab.texts(css(".tile .hourly")) == ["$73.46", "$13.81"]
}
