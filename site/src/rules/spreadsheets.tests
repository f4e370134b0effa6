// Files for the tests to share.

pub const headings = "date,customer,east,north,kind,minutes,billed,supplier,supplier_east,supplier_north,supplier_minutes,return_date,return_minutes"

// The ticket's June file.
pub const june_rows: List<Text> = [
  `2026-06-06,"Ames, Ltd",20,15,Gates,50,$250.50,Metal Mart,5,0,30,2026-06-09,45`,
  "2026-06-06,Birch Farm,20,15,Augers,300,,,,,,,",
  "2026-06-09,Cole Dairy,10,-5,augers,60,0,,,,,,",
  "2026-06-09,Walk-in,0,0,Gates,30,90,,,,,,",
]

pub const three_bad_rows: List<Text> = [
  "2026-06-10,birch farm,21,15,Gates,60,,,,,,,",
  "2026-06-31,Walk-in,0,0,Gates,60,,,,,,,",
  "2026-06-11,Walk-in,0,0,Gates,60,,,,,,2026-06-12,",
]

pub fn file_of(rows: [Text]) -> Text { "{headings}\n{rows.join("\n")}\n" }

pub fn walk_ins(count: Int, date: Str) -> List<Text> {
  List.filled(count, "{date},Walk-in,0,0,Gates,60,,,,,,,")
}
