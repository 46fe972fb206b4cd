test allowed_net {
  21_600, :r410a      => 18_144
  21_600, :r22        => 20_563  // 20,563.2
  11_901, :r32        => 9_139   // 9,139.968
  1, :r410a           => 0
  1_000_000_000, :r11 => 1_176_000_000
}

// What a cylinder may hold for each 10 kg of water capacity. These keep a factor from changing by
// accident. They weren't taken from data sheets, so they don't show that it's right (see
// README.md).
const limits: List<(Text, Int)> = [
  ("R-11", 11_760),
  ("R-12", 10_480),
  ("R-22", 9_520),
  ("R-32", 7_680),
  ("R-123", 11_680),
  ("R-134a", 9_600),
  ("R-404A", 8_320),
  ("R-407C", 9_040),
  ("R-410A", 8_400),
  ("R-454B", 7_840),
  ("R-500", 9_200),
  ("R-502", 9_680),
  ("R-507A", 8_320),
  ("R-513A", 9_040),
  ("R-1233zd", 10_080),
  ("R-1234yf", 8_720),
  ("R-1234ze", 9_280),
]

test "each refrigerant has its own limit" {
  (number, limit) = each(limits)
  refrigerant = refrigerants.parse(number) else panic("{number} is no longer known")
  expect allowed_net(10_000, refrigerant) == limit
}

test "no refrigerant is added without its limit" {
  expect Refrigerant.all.map(listed => copy listed.number) == limits.map(((number, _)) => number)
}

test "a label has an id, a tare and a water capacity, and may name the contents" {
  expect parse_label("C-17 12700 21600")
    == Label { id: "C-17", tare: 12_700, water_capacity: 21_600 }
  expect parse_label(" c-17\t12700  21600 R-22 ")
    == Label { id: "C-17", tare: 12_700, water_capacity: 21_600, contents: "R-22" }
}

test "anything else isn't a label" {
  scan = each(
    "",
    "C1 12700",
    "C1 12700 21600 R-22 more",
    "C1 12.7 21.6",
    "C1 -5 21600",
    "C1 0 21600",
    "C1 12700 0",
    "C1 12700 1000000001",
    "C1 12700 99999999999999999999",
    "C1 12700 21600 R-22\u{1b}[2J",
    "Ç1 12700 21600",
  )
  expect parse_label(scan) is none
}

test "the cutoff counts what a cylinder came with, and trusts the lower empty weight" {
  label = Label { id: "C1", tare: 12_700, water_capacity: 21_600 }
  expect Cylinder { label, refrigerant: :r410a, start: 12_700 }.cutoff(5) == 29_936
  expect Cylinder { label, refrigerant: :r410a, start: 20_000 }.cutoff(5) == 29_936
  expect Cylinder { label, refrigerant: :r410a, start: 12_600 }.cutoff(5) == 29_836
}

test "a cylinder may hold exactly its limit" {
  label = Label { id: "C1", tare: 12_700, water_capacity: 21_600 }
  cylinder = Cylinder { label, refrigerant: :r410a, start: 20_000 }
  expect not cylinder.is_overfilled(12_700 + 18_144)
  expect cylinder.is_overfilled(12_700 + 18_145)
}

test "a cylinder has lost weight once it's over 200 g below its start, or a later steady weight" {
  peak: Grams = each(20_000, 25_000)
  var weights = Weights.new(20_000)
  expect weights.add(peak, is_steady: true) and weights.add(peak - 200, is_steady: false)
  expect not weights.add(peak - 201, is_steady: false) and weights.latest == peak - 200
}
