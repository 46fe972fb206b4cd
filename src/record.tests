import ./cylinders { Cylinder, Grams, Label }
import ./history { Filter }

fn fill_of(id: CylinderId, start: Grams, end: Grams, is_confirmed: Bool = true) -> Fill {
  label = Label { id, tare: 12_700, water_capacity: 21_600 }
  Fill { cylinder: Cylinder { label, refrigerant: :r410a, start }, end, is_confirmed }
}

test "the record lists each cylinder, the total and the flags" {
  var record = Record.new("RTU-4", :r410a, Moment.epoch() + 250ms)
  record.number = 7
  record.add(fill_of("C-17", 12_700, 30_000))
  record.flag("C-9", "R-22")
  record.add(fill_of("C-18", 15_000, 16_250))
  expect record.text(Moment.epoch() + 1h, :done) == """
    Refrigerant recovery record
    Job:          7
    Unit:         RTU-4
    Refrigerant:  R-410A
    Started:      1970-01-01 00:00:00 UTC
    Ended:        1970-01-01 01:00:00 UTC, finished by the technician

    Cylinder      Tare  Water capacity     Limit     Holds  Recovered
    C-17      12,700 g        21,600 g  18,144 g  17,300 g   17,300 g
    C-18      12,700 g        21,600 g  18,144 g   3,550 g    1,250 g
    Total                                                    18,550 g

    FLAGGED: C-9 already holds R-22.

    """
}

test "a job that's under way isn't finished, and the cylinder that's filling isn't weighed" {
  var record = Record.new("RTU-5", :r410a, Moment.epoch())
  record.add(fill_of("C1", 12_700, 30_200))
  expect record.page(filling: fill_of("C2", 15_000, 16_000).cylinder).text().ends_with("""
    Ended:        not finished

    Cylinder      Tare  Water capacity     Limit     Holds  Recovered
    C1        12,700 g        21,600 g  18,144 g  17,500 g   17,500 g
    C2        12,700 g        21,600 g  18,144 g         ?          ?  NOT WEIGHED
    Total                                                    17,500 g

    """)
}

test "a cylinder that's over its limit, or wasn't weighed properly, is marked" {
  var record = Record.new("RTU-4", :r410a, Moment.epoch())
  record.add(fill_of("C1", 12_700, 31_000, is_confirmed: false))
  expect record.text(Moment.epoch(), :inlet_stuck)
    .contains("18,300 g  OVER LIMIT  UNCONFIRMED: weigh it again\n")
}

test "a cylinder that started below its tare is shown to hold all that went in" {
  var record = Record.new("RTU-4", :r410a, Moment.epoch())
  record.add(fill_of("C1", 12_600, 30_800))
  expect record.text(Moment.epoch(), :overfilled)
    .contains("18,144 g  18,200 g   18,200 g  OVER LIMIT\n")
}

test "each mark is only given for its own reason" {
  (end, is_confirmed, line_end) = each(
    (30_844, true, "18,144 g\n"),
    (30_845, true, "18,145 g  OVER LIMIT\n"),
    (30_844, false, "18,144 g  UNCONFIRMED: weigh it again\n"),
  )
  var record = Record.new("RTU-4", :r410a, Moment.epoch())
  record.add(fill_of("C1", 12_700, end, is_confirmed))
  expect record.text(Moment.epoch(), :done).contains("{line_end}Total")
}

test "a cylinder that's topped up keeps its place, and has its latest fill's figures and marks" {
  var record = Record.new("RTU-4", :r410a, Moment.epoch())
  record.add(fill_of("B1", 12_700, 14_700, is_confirmed: false))
  record.add(fill_of("B2", 12_700, 30_200))
  record.add(fill_of("B1", 14_500, 16_500))
  label = Label { id: "B2", tare: 12_600, water_capacity: 21_500 }
  cylinder = Cylinder { label, refrigerant: :r410a, start: 30_200 }
  record.add(Fill { cylinder, end: 30_700, is_confirmed: false })
  expect record.text(Moment.epoch(), :overfilled).lines()[8..] == [
    "B1        12,700 g        21,600 g  18,144 g   3,800 g    4,000 g",
    "B2        12,600 g        21,500 g  18,060 g  18,100 g   18,000 g  OVER LIMIT  "
      + "UNCONFIRMED: weigh it again",
    "Total                                                    22,000 g",
  ]
}

test "a top-up that isn't weighed leaves what the earlier fills added in its line" {
  var record = Record.new("RTU-4", :r410a, Moment.epoch())
  record.add(fill_of("A1", 12_700, 13_100))
  expect record.page(filling: fill_of("A1", 13_100, 13_100).cylinder).text().ends_with("""
    Cylinder      Tare  Water capacity     Limit  Holds  Recovered
    A1        12,700 g        21,600 g  18,144 g      ?      400 g  NOT WEIGHED
    Total                                                    400 g

    """)
}

// The recovered weight comes before a line's last "g", unless it's a "?".
fn printed_recovered(line: Str) -> Int {
  words = line.words().list()
  if words.count(word => word == "?") == 2 { return 0 }
  unit = words.find_last_where(word => word == "g") else panic("each row has a weight")
  words[unit - 1].replace(",", "").to_int() else panic("a weight is a number")
}

// There are few cylinders, so that they often come back.
type Small = Int where 0 <= it <= 3

test "the printed total is the sum of the printed weights, in the record and in the history" (
  weights: List<(Small, Grams, Grams, Bool)>,
  filling: Small?,
  ending: Ending,
) {
  var record = Record.new("RTU-4", :r410a, Moment.epoch()), order = List<Small>()
  for (number, start, end, is_confirmed) in weights {
    record.add(fill_of("C{number}", start, end, is_confirmed))
    order.push_unique(number)
  }

  var page = record.last_page(Moment.epoch(), ending)
  if filling is some(number) {
    page = record.page(filling: fill_of("C{number}", 12_700, 12_700).cylinder)
    order.push_unique(number)
  }

  lines = page.text().lines()[8..]
  expect lines.map(line => copy line.cut(' ').0) == order.map(number => "C{number}") + ["Total"]
  printed = lines.map(line => printed_recovered(line))
  for at, number in order {
    expect printed[at]
      == weights.sum(((own, start, end, _)) => if own == number { end - start } else { 0 })
  }

  total = printed[order.size]
  expect total == printed[..order.size].sum()

  listed = history.text([page], Filter {}).lines()[1..].map(line => printed_recovered(line))
  expect listed[..weights.size] == weights.map(((_, start, end, _)) => end - start)
  expect total == listed[..page.rows.size].sum() and total == (listed.last() else 0)
}
