// Files for the tests to share.
import random
import ./calendar { date_of, made_up_monday }

pub const headings = "date,customer,east,north,kind,minutes,billed,supplier,supplier_east,supplier_north,supplier_minutes,return_date,return_minutes"

// These have a quoted name, a weekend, two jobs at one address, recorded bills and work at the
// shop.
pub const june_rows: List<Text> = [
  `2026-06-06,"Ames, Ltd",20,15,Gates,50,$250.50,Metal Mart,5,0,30,2026-06-09,45`,
  "2026-06-06,Birch Farm,20,15,Augers,300,,,,,,,",
  "2026-06-09,Cole Dairy,10,-5,augers,60,0,,,,,,",
  "2026-06-09,Walk-in,0,0,Gates,30,90,,,,,,",
]

// At the usual prices, these earn $56.54 an hour and need a $26 fee.
pub const four_rows: List<Text> = [
  "2026-06-05,Birch Farm,4,6,Gates,60,,,,,,2026-06-08,30",
  "2026-06-08,Cole Dairy,12,5,Augers,50,,,,,,,",
  "2026-06-08,Dunn Quarry,17,13,Augers,90,,,,,,,",
  "2026-06-09,Walk-in,0,0,Gates,45,,Metal Mart,5,14,20,,",
]

pub const three_bad_rows: List<Text> = [
  "2026-06-10,birch farm,21,15,Gates,60,,,,,,,",
  "2026-06-31,Walk-in,0,0,Gates,60,,,,,,,",
  "2026-06-11,Walk-in,0,0,Gates,60,,,,,,2026-06-12,",
]

pub fn file_of(rows: [Text]) -> Text { "{headings}\n{rows.join("\n")}\n" }

pub fn walk_ins(count: Int, date: Str) -> List<Text> {
  List.filled(count, "{date},Walk-in,0,0,Gates,60,,,,,,,")
}

const trades = ["Farms", "Haulage & Sons", "Dairy", "County Water and Drainage Board", "Marina"]

// Jobs spread evenly over some days, for 60 customers and 12 kinds of work. With errands, a tenth
// of them need supplies and another tenth a return.
pub fn many_jobs(count: Int, days: Int, has_errands: Bool) -> Text {
  var rng = random.new(1)
  customers = List.filled_by(60, i => {
    "No. {i} {trades[i % 5]},{rng.between(-30, 30)},{rng.between(-30, 30)}"
  })

  file_of(List.filled_by(count, i => {
    day = made_up_monday + i * days / count
    kind = if i % 12 < 6 {
      "Kind {i % 12}"
    } else {
      "Structural steel and handrail repairs {i % 12}"
    }

    minutes = rng.between(10, 480)
    bill = if i % 3 == 0 { "" } else { "{minutes * rng.between(1, 3)}.50" }
    needs_supplies = has_errands and i % 10 == 3 and 1 <= day % 7 <= 5
    supplies = if needs_supplies { "Yard {i % 12},{i % 12},-9,25" } else { ",,," }
    visit = if has_errands and i % 10 == 7 { "{date_of(day + 3)},45" } else { "," }
    customer = customers[if i < 60 { i } else { rng.below(60) }]
    "{date_of(day)},{customer},{kind},{minutes},{bill},{supplies},{visit}"
  }))
}

pub fn a_years_work() -> Text { many_jobs(1000, 365, true) }
