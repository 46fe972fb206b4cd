import ./cylinders { Cylinder, Grams, Label }

fn fill_of(id: CylinderId, start: Grams, end: Grams, is_confirmed: Bool = true) -> Fill {
  label = Label { id, tare: 12_700, water_capacity: 21_600 }
  Fill { cylinder: Cylinder { label, refrigerant: :r410a, start }, end, is_confirmed }
}

test "the record lists each cylinder, the total and the flags" {
  var record = Record.new("RTU-4", :r410a, Moment.epoch() + 250ms)
  record.number = 7
  record.add(fill_of("C-17", 12_700, 30_000))
  record.flag("C-9", "R-22")
  record.add(fill_of("C-18", 15_000, 16_250))
  expect record.text(Moment.epoch() + 1h, :done) == """
    Refrigerant recovery record
    Job:          7
    Unit:         RTU-4
    Refrigerant:  R-410A
    Started:      1970-01-01 00:00:00 UTC
    Ended:        1970-01-01 01:00:00 UTC, finished by the technician

    Cylinder      Tare  Water capacity     Limit     Holds  Recovered
    C-17      12,700 g        21,600 g  18,144 g  17,300 g   17,300 g
    C-18      12,700 g        21,600 g  18,144 g   3,550 g    1,250 g
    Total                                                    18,550 g

    FLAGGED: C-9 already holds R-22.

    """
}

test "a job that's under way isn't finished, and the cylinder that's filling isn't weighed" {
  var record = Record.new("RTU-5", :r410a, Moment.epoch())
  record.add(fill_of("C1", 12_700, 30_200))
  expect record.page(filling: fill_of("C2", 15_000, 16_000).cylinder).text().ends_with("""
    Ended:        not finished

    Cylinder      Tare  Water capacity     Limit     Holds  Recovered
    C1        12,700 g        21,600 g  18,144 g  17,500 g   17,500 g
    C2        12,700 g        21,600 g  18,144 g         ?          ?  NOT WEIGHED
    Total                                                    17,500 g

    """)
}

test "a cylinder that's over its limit, or wasn't weighed properly, is marked" {
  var record = Record.new("RTU-4", :r410a, Moment.epoch())
  record.add(fill_of("C1", 12_700, 31_000, is_confirmed: false))
  expect record.text(Moment.epoch(), :inlet_stuck)
    .contains("18,300 g  OVER LIMIT  UNCONFIRMED: weigh it again\n")
}

test "a cylinder that started below its tare is shown to hold all that went in" {
  var record = Record.new("RTU-4", :r410a, Moment.epoch())
  record.add(fill_of("C1", 12_600, 30_800))
  expect record.text(Moment.epoch(), :overfilled)
    .contains("18,144 g  18,200 g   18,200 g  OVER LIMIT\n")
}

test "each mark is only given for its own reason" {
  (end, is_confirmed, line_end) = each(
    (30_844, true, "18,144 g\n"),
    (30_845, true, "18,145 g  OVER LIMIT\n"),
    (30_844, false, "18,144 g  UNCONFIRMED: weigh it again\n"),
  )
  var record = Record.new("RTU-4", :r410a, Moment.epoch())
  record.add(fill_of("C1", 12_700, end, is_confirmed))
  expect record.text(Moment.epoch(), :done).contains("{line_end}Total")
}

test "the printed total is the sum of the printed weights" (
  weights: List<(Grams, Grams, Bool)>,
  ending: Ending,
) {
  var record = Record.new("RTU-4", :r410a, Moment.epoch())
  for (start, end, is_confirmed) in weights { record.add(fill_of("C1", start, end, is_confirmed)) }

  // The recovered weight comes before a line's last "g".
  printed = record.text(Moment.epoch(), ending).lines()[8..].map(line => {
    words = line.words().list()
    unit = words.find_last_where(word => word == "g") else panic("each row has a weight")
    words[unit - 1].replace(",", "").to_int() else panic("a weight is a number")
  })

  expect printed[..weights.size] == weights.map(((start, end, _)) => end - start)
  expect printed[weights.size] == printed[..weights.size].sum()
}
