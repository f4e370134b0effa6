// Both maps have to show his places, however far out or close together they are.
import test_tabs { BrowserTab, css, open_tab, wait }
import ../rules/spreadsheets { file_of }
import ../tabs { has_overlaps, load, open_june, scope }

with test_tabs

fn is_all_on_the_map(tab: BrowserTab, panel: Str) -> Bool {
  map = tab.bounding_box(css("{panel} .county"))
  tab.bounding_boxes(css("{panel} .county :is(text, circle)")).all(box => {
    map.x <= box.x + 1.0
      and map.y <= box.y + 1.0
      and box.x + box.width <= map.x + map.width + 1.0
      and box.y + box.height <= map.y + map.height + 1.0
  })
}

test "the made-up county names all of its customers" {
  tab = open_tab("/")
  for _ in 0..4 {
    expect tab.count(css(".pin .place-name")) == 12 and tab.count(css(".river")) == 2
    tab.click("Make up new weeks")
  }
}

test "the June maps name everyone, even two at one address and one at the shop" {
  tab = open_june()
  tab.click("Sat, Jun 6")
  expect tab.texts(css(".pin text"))
    == ["$180", "Walk-in", "$93", "Birch Farm", "$31", "Ames, Ltd", "−$9", "Cole Dairy"]
  expect tab.texts(css("#day .place-name")) == ["Shop", "Ames, Ltd", "Birch Farm"]

  // A mile is 9 units here.
  expect tab.attribute(css(".road"), "d") == "M0 0 H180 V-135 H180 V-135 H0 V0"
  expect tab.attribute(css(".pin[data-customer='Cole Dairy'] circle"), "cx") == "90"
  expect tab.count(css("#customers .tether")) == 2 and tab.count(css(".river")) == 0
  tab.click(css(".pin[data-customer='Ames, Ltd'] .price"))
  expect scope(tab) == ["1 of 4 jobs", "Ames, Ltd"]
}

type Crowd = at_the_shop | in_one_corner | in_every_corner | along_one_street

fn address(crowd: Crowd, customer: Int) -> Text {
  match crowd {
    :at_the_shop => "0,0"
    :in_one_corner => "-30,-30"
    :in_every_corner => ["30,30", "-30,30", "30,-30", "-30,-30"][customer % 4]
    :along_one_street => "{customer - 30},1"
  }
}

test "sixty customers all have a circle, and nothing is written over or off the map" {
  set_time_limit(120s)
  crowd = each(Crowd.all)
  tab = open_tab("/")
  load(tab, file_of(List.filled_by(60, i => {
    name = if i % 2 == 0 { "{i}" } else { "{i} ".pad_end(40, 'W') }
    "2026-06-{10 + i / 5},{name},{address(crowd, i)},Gates,{1 + i * 12},{i * i * 9},,,,,,"
  })))

  wait(1s)
  expect tab.count(css(".pin .price")) == 60 and tab.count(css(".marker")) == 5
  expect not has_overlaps(tab, ".county text") and not has_overlaps(tab, ".pin circle")
  expect is_all_on_the_map(tab, "#customers") and is_all_on_the_map(tab, "#day")
}
