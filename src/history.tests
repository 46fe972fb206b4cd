import ./cylinders { CylinderId }
import ./pages { Net, Weighed }

fn day(number: Int) -> Date { Date.of(2027, 1, number) else panic("it's in January") }

fn row(id: CylinderId, weighed: Weighed?) -> Row {
  Row { id, tare: 12_700, water_capacity: 21_600, limit: 18_144, weighed }
}

fn filled(id: CylinderId, holds: Net, recovered: Net, is_confirmed: Bool = true) -> Row {
  row(id, Weighed { holds, recovered, is_confirmed })
}

fn job(number: Size, unit: Str, refrigerant: Refrigerant, take rows: List<Row>) -> Page {
  Page { number, unit, refrigerant, started: day(7).start_of_day(), rows, remarks: "" }
}

fn three_jobs() -> List<Page> {
  [
    job(1, "RTU-4", :r410a, [filled("A1", 17_500, 17_500), filled("A2", 4000, 4000)]),
    job(2, "CH-1", :r134a, [filled("B1", 2431, 2431)]),
    job(3, "rtu-4", :r410a, [filled("A2", 5000, 1000)]),
  ]
}

test "the history has a line for each fill, and a total for each refrigerant" {
  expect text(three_jobs(), each(Filter {}, Filter { from: day(7), to: day(7) })) == """
    Job    Date        Unit   Refrigerant  Cylinder     Holds  Recovered
    1      2027-01-07  RTU-4  R-410A       A1        17,500 g   17,500 g
    1      2027-01-07  RTU-4  R-410A       A2         4,000 g    4,000 g
    2      2027-01-07  CH-1   R-134a       B1         2,431 g    2,431 g
    3      2027-01-07  rtu-4  R-410A       A2         5,000 g    1,000 g
    Total                     R-410A                            22,500 g
    Total                     R-134a                             2,431 g

    """
}

test "a line has to pass every filter" {
  expect text(three_jobs(), Filter { unit: "Rtu-4", cylinder: " a2 " }) == """
    Job    Date        Unit   Refrigerant  Cylinder    Holds  Recovered
    1      2027-01-07  RTU-4  R-410A       A2        4,000 g    4,000 g
    3      2027-01-07  rtu-4  R-410A       A2        5,000 g    1,000 g
    Total                     R-410A                            5,000 g

    """

  filter = each(
    Filter { unit: "RTU" },
    Filter { unit: "" },
    Filter { cylinder: "A" },
    Filter { from: day(8) },
    Filter { to: day(6) },
    Filter { unit: "CH-1", cylinder: "A1" },
  )
  expect text(three_jobs(), filter) == "No fills.\n"
}

test "each line keeps its marks, and a doubtful one marks its own refrigerant's total" {
  jobs = [
    job(1, "A", :r22, [filled("A1", 18_145, 100)]),
    job(2, "B", :r410a, [filled("B1", 200, 200), row("B2", none)]),
    job(3, "C", :r32, [filled("C1", -10, -10, is_confirmed: false)]),
  ]
  expect text(jobs, Filter {}) == """
    Job    Date        Unit  Refrigerant  Cylinder     Holds  Recovered
    1      2027-01-07  A     R-22         A1        18,145 g      100 g  OVER LIMIT
    2      2027-01-07  B     R-410A       B1           200 g      200 g
    2      2027-01-07  B     R-410A       B2               ?          ?  NOT WEIGHED
    3      2027-01-07  C     R-32         C1           -10 g      -10 g  UNCONFIRMED: weigh it again
    Total                    R-22                                 100 g
    Total                    R-410A                               200 g  INCOMPLETE
    Total                    R-32                                 -10 g  INCOMPLETE

    """
}

// There are few names and days, so that filters often match.
type Small = Int where 0 <= it <= 2
data DrawnFill { cylinder: Small, recovered: u8?, is_confirmed: Bool }
data DrawnJob { unit: Small, kind: Small, day: Small, is_late: Bool, fills: List<DrawnFill> }
data DrawnFilter { unit: Small?, cylinder: Small?, from: Small?, to: Small? }

const kinds: [Refrigerant] = [:r410a, :r11, :r22]

fn DrawnJob.page(self, number: Size) -> Page {
  rows = @fills.map(fill => row("C{fill.cylinder}", fill.recovered.map(recovered => Weighed {
    holds: 500,
    recovered,
    is_confirmed: fill.is_confirmed,
  })))

  started = day(@day + 1).start_of_day() + if @is_late { 24h - 1ms } else { 0ms }
  Page { ..job(number, " Unit{@unit}", kinds[@kind], rows), started }
}

test "the printed lines and totals match a slow model" (jobs: List<DrawnJob>, drawn: DrawnFilter) {
  var kept = List<Page>(), expected = List<Text>(), sums = Map<Text, (Int, Bool)>()
  for at, one in jobs {
    kept.push(one.page(at + 1))
    if drawn.unit is some(unit) and unit != one.unit { continue }
    if one.day < (drawn.from else 0) or one.day > (drawn.to else 2) { continue }
    for fill in one.fills {
      if drawn.cylinder is some(cylinder) and cylinder != fill.cylinder { continue }
      name = kinds[one.kind].number
      mark = if fill.is_confirmed { "" } else { " UNCONFIRMED: weigh it again" }
      outcome = fill.recovered.map(weight => "500 g {weight} g{mark}") else "? ? NOT WEIGHED"
      expected.push(
        "{at + 1} 2027-01-0{one.day + 1} Unit{one.unit} {name} C{fill.cylinder} {outcome}"
      )
      edit sum = sums.get_or_insert(name, (0, false))
      sum.0 += fill.recovered else 0
      if fill.recovered is none or not fill.is_confirmed { sum.1 = true }
    }
  }

  for name, (sum, is_marked) in sums {
    expected.push("Total {name} {sum.with_commas()} g{if is_marked { " INCOMPLETE" } else { "" }}")
  }

  filter = Filter {
    unit: drawn.unit.map(unit => "uNIT{unit} "),
    cylinder: drawn.cylinder.map(cylinder => "c{cylinder}"),
    from: drawn.from.map(number => day(number + 1)),
    to: drawn.to.map(number => day(number + 1)),
  }

  expect text(kept, filter).lines()[1..].map(line => line.words().list().join(" ")) == expected
}
