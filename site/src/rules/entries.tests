import ./diaries { Sketch, five_jobs }

fn first_mistake(entries: Entries) -> Mistake? {
  _ = entries.read() catch mistake { return mistake }
  none
}

test "a form that's left as it was opened reads back as its job" (sketch: Sketch) {
  expect Entries.for_job(sketch.job()).read() == Draft.from_job(sketch.job())
}

test "a new job is an hour's farm machinery at the dairy, or else has the first names" {
  (customers, kinds, customer, kind) = each(
    (cast.customers, cast.kinds, cast.site_of(:dairy), cast.name_of(:machinery)),
    (cast.customers[..3], cast.kinds, cast.site_of(:diner), cast.name_of(:machinery)),
    (cast.customers, cast.kinds[2..], cast.site_of(:dairy), cast.name_of(:trailers)),
  )
  names = Names.listing(customers, kinds, []) else panic("no two are alike")
  expect Entries.for_new_job(9, names)?.read() == Draft { day: 9, customer, kind, minutes: 60 }
}

expect Entries.for_new_job(9, Names.empty()) is none

test "of two mistakes, the one that's earlier in the form is reported" {
  var entries = Entries.for_job(five_jobs().jobs[3])
  for mistake in reverse Mistake.all {
    match mistake {
      :date => entries.date = "x"
      :minutes => entries.minutes = "x"
      :bill => entries.bill = "x"
      :supplier_minutes => entries.type_supplier_minutes("x")
      :return_date => entries.return_date = "x"
      :return_minutes => entries.return_minutes = "x"
    }

    expect first_mistake(entries) == mistake
  }
}
