// The scale under the cylinder, which speaks MT-SICS.
import tasks
import ./cylinders { Grams }
import ./serial_line { Line }

pub const settling_time = 10s
pub const poll_interval = 200ms

// A gross weight. It's steady if the scale says that it has stopped swinging.
pub data Reading { gross: Grams, is_steady: Bool }

pub port Scale {
  weigh(device: Path) reads device, writes device within 500ms -> weight(Reading) | no_weight
}

pub data SerialScale { line: Line }

pub SerialScale is Scale {
  fn weigh(edit self, device: Path) -> Scale.weigh {
    answer = @line.ask(device, "SI") else return :no_weight
    :weight(parse_reading(answer) else return :no_weight)
  }
}

type Amount = Decimal(6)

// Reads an answer such as "S S    12.705 kg". A fraction of a gram is rounded up, which errs toward
// a fuller cylinder. No cylinder weighs less than nothing, so a negative weight isn't a reading.
fn parse_reading(answer: Str) -> Reading? {
  ["S", status, number, unit] = answer.words().list() else return none
  if status is not "S" | "D" { return none }
  grams_per_unit = match unit {
    "g" => 1
    "kg" => 1000
    else => return none
  }

  grams = try (try Amount.read(number)).mul_div(grams_per_unit, 1, :up)
  Reading { gross: try Grams.of(grams.to_int(:up)), is_steady: status == "S" }
}

// Asks twice if need be, so that one line lost to a motor's noise doesn't stop a job.
pub fn read(device: Path) -> Reading? {
  claim is_latest(result)
  claim if result is some(reading) { Scale.weigh returned :weight(reading) }

  for _ in 0..2 {
    if Scale.weigh(device) is :weight(reading) { return reading }
  }

  none
}

// Whether the scale has given no other weight since this one, or none at all if this is none.
spec fn is_latest(reading: Reading?) -> Bool {
  after Scale.weigh(_) returned :weight(seen) { Scale.weigh returned :weight(_) or reading == seen }
}

// Returns none if there's no steady weight within the settling time.
pub fn read_steady(device: Path) -> Grams? {
  claim if result is some(gross) {
    last Scale.weigh returned :weight(reading) and reading.is_steady and reading.gross == gross
  }

  deadline = Clock.monotonic() + settling_time
  while Clock.monotonic() < deadline {
    if read(device) is some(reading) and reading.is_steady { return reading.gross }
    _ = tasks.sleep(poll_interval)
  }

  none
}
