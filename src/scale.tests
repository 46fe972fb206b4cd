import sim

test parse_reading {
  "S S      12705 g"     => some(Reading { gross: 12_705, is_steady: true })
  "S D     12.705 kg"    => some(Reading { gross: 12_705, is_steady: false })
  "S S    12704.1 g"     => some(Reading { gross: 12_705, is_steady: true })
  "S S       0.00 kg"    => some(Reading { gross: 0, is_steady: true })
  "S S      28.00 lb"    => none
  "S S        -20 g"     => none
  "S S 9000000000000 kg" => none
  "S S      12705"       => none
  "S X      12705 g"     => none
  "S +"                  => none
  "ES"                   => none
  ""                     => none
}

test "any weight is read back, in either unit" (gross: Grams) {
  number = each("{gross} g", "{gross / 1000}.{(gross % 1000).zero_pad(3)} kg")
  expect parse_reading("S S {number}") == Reading { gross, is_steady: true }
}

// Always gives the same reading.
type FixedScale { reading: Reading }

FixedScale is Scale {
  fn weigh(self, _device: Path) -> Scale.weigh { :weight(@reading) }
}

with Scale = FixedScale { reading: Reading { gross: 500, is_steady: true } }

test "one lost answer is made up for, but two aren't" {
  Scale.weigh.answer_next(each(:no_weight, :timed_out))
  expect read("scale")?.gross == 500

  for _ in 0..2 { Scale.weigh.answer_next(:timed_out) }
  expect read("scale") is none
}

test "a swinging scale is given time to settle" {
  for _ in 0..20 {
    Scale.weigh.answer_next(:weight(Reading { gross: 700, is_steady: false }))
  }

  expect read_steady("scale") == 500
}

test "a scale that never settles gives no steady weight" {
  sim.set_max_delay(0ms)
  Scale.reading.is_steady = false
  started = Clock.monotonic()
  expect read_steady("scale") is none
  expect Clock.monotonic() - started == 10s
}
