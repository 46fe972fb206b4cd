// Runs whole jobs for tests, on the simulated rig. Their register and logbook are in "shop".
import ./alarm { Alarm }
import ./cylinders { Margin }
import ./filling { Devices, Ending }
import ./job { Setup }
import ./pump { Pump }
import ./record { Record }
import ./refrigerants { Refrigerant }
import ./register
import ./rig { Entry, Rig, Swap, Unhurried }
import ./scale { Scale }
import ./technician { Technician }
import ./unprompted

// Runs a job as main does, up to its last page.
pub fn run_job(refrigerant: Refrigerant = :r410a, margin: Margin = 5) -> (Record, Ending) {
  register.prepare("shop")
  setup = Setup { devices: Devices { scale: "scale", pump: "pump" }, folder: "shop", margin }
  var log = Record.new("RTU-4", refrigerant, Clock.now())
  ending = with Technician = (Unhurried {}) {
    stop = job.run(setup, edit log)
    unprompted.before_record(setup.folder, edit log, stop)
  }

  (log, ending)
}

// The same, for one cylinder on a rig of its own.
pub fn run_elsewhere(
  swap: Swap,
  take entries: List<Entry> = [],
  refrigerant: Refrigerant = :r410a,
  margin: Margin = 5,
) -> (Record, Ending) {
  var rig = Rig.new()
  (rig.swaps, rig.entries) = ([swap], entries)
  with Scale, Pump, Alarm, Technician = take rig { run_job(refrigerant, margin) }
}

// An empty cylinder that may hold 8,400 g of R-410A.
pub fn empty(id: Str) -> Swap { Swap { scan: "{id} 5000 10000", gross: 5000 } }

// The same, with a fill that's stopped by a knock at `end`.
pub fn knocked(id: Str, start: Int, end: Int) -> Swap {
  Swap { scan: "{id} 5000 10000", gross: start, knocked_at: end }
}

// With so few values, generated ones often come back.
pub type Small = Int where 0 <= it <= 3

pub fn filled_ids(job: Record) -> List<Text> { job.fills.map(fill => fill.cylinder.label.id) }

pub fn expect_closed_before_each_opening() {
  expect before Pump.open_inlet(_) { last Pump.close_inlet returned :valve(:closed) }
  expect before Pump.open_inlet(_) {
    after Pump.open_inlet returned _ { Pump.close_inlet returned :valve(:closed) }
  }
}
