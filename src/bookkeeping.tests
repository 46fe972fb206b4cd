// Whole jobs whose register or logbook fails.
import io
import sim
import system { FakeDisk }
import tasks
import ./alarm { Alarm }
import ./pump { Pump }
import ./record { Flag }
import ./rig { Entry, Rig, Swap }
import ./scale { Scale }
import ./shop { empty, filled_ids, run_job }

with Scale, Pump, Alarm, Technician = Rig.new(), Fs, Disk, FileInfo, FileControl = FakeDisk.new()

// Fills the disk once the job has started.
data DiskFiller {}

DiskFiller is Technician {
  forward listen

  fn say(self, text: Str) {
    Fs.free_bytes = 0
    Technician.say(text)
  }
}

// Damages the file as soon as this line is heard.
data Saboteur { cue: Text, file: Text = "cylinders.json" }

Saboteur is Technician {
  forward say

  fn listen(self, wait: Duration) -> Technician.listen {
    heard = Technician.listen(wait)
    if heard == :scan(@cue) {
      io.save("shop/{@file}", "nonsense") catch _ { panic("no room") }
    }

    heard
  }
}

test "the inlet stays closed if the assignment can't be saved" {
  Pump.swaps = [empty("C1")]
  expect (with Technician = (DiskFiller {}) { run_job() }).1 == :no_register
  expect Pump.open_inlet never called
}

test "a flag that can't be saved is still in the record, and ends the job" {
  register.prepare("shop")
  _ = register.assign("shop", "C1", :r22)
  Pump.swaps = [Swap { scan: each("C1 5000 10000", "C1 5000 10000 R-22"), gross: 5000 }]
  (job, ending) = with Technician = (DiskFiller {}) { run_job() }
  expect ending == :no_register and job.flagged == [Flag { id: "C1", holds: "R-22" }]
  expect Pump.said[1].starts_with("C1 holds R-22, but that flag couldn't be saved")
}

test "a label's flag is in the record even if the register can no longer be read" {
  cue = "C1 5000 10000 R-22"
  is_during_fill = each(false, true)
  Pump.swaps = [if is_during_fill { empty("C1") } else { Swap { scan: cue, gross: 5000 } }]
  Pump.entries = [(:weight(6000), :scan(cue))]
  (job, ending) = with Technician = (Saboteur { cue }) { run_job() }
  expect ending == if is_during_fill { :contradicted } else { :no_register }
  expect job.flagged == [Flag { id: "C1", holds: "R-22" }]
  expect Pump.said.any(line => line.contains("that flag couldn't be saved"))
}

test "a mixed cylinder's flags are in the record even if the register can no longer be read" {
  cue = "C2 5000 10000 R-22"
  Pump.swaps = [empty("C1")]
  Pump.entries = [(:stage(:filling), :scan(cue))]
  (job, ending) = with Technician = (Saboteur { cue }) { run_job() }
  expect ending == :contradicted and job.flagged.map(kept => copy kept.holds) == ["R-22", "R-410A"]
}

test "a flag that wasn't asked for, and can't be saved, ends the job" {
  sim.set_max_delay(0ms)
  cue = "C2 5000 10000 R-22"
  Pump.swaps = [empty("C1"), empty("C3")]
  Pump.entries = each<List<Entry>>(
    [(:stage(:starting), :scan(cue))],
    [(:stage(:weighing), :scan(cue))],
    [(:weight(6000), :done), (:stage(:weighing), :scan(cue))],
  )
  (job, ending) = with Technician = (Saboteur { cue }) { run_job() }
  expect ending == :no_register and job.flagged == [Flag { id: "C2", holds: "R-22" }]
  expect Pump.swaps.size == 1
}

test "the inlet is closed before the logbook is waited for, or found to be damaged" {
  register.prepare("shop")
  Fs.write_file("shop/logbook.json", "nonsense")
  Pump.valve = :open
  _lock = io.lock("shop/")
  _ = tasks.all(
    () => { expect run_job() fails Unusable { file: :logbook, .. } },
    () => {
      _ = tasks.sleep(2s)
      expect Pump.valve is :closed
    },
  )
  expect Pump.said.is_empty()
}

test "an inlet that won't close is reported even if the logbook keeps the job from starting" {
  Fs.write_file("shop/logbook.json", "nonsense")
  (Pump.valve, Pump.closing_ticks) = (:open, 1000)
  expect run_job() fails Unusable { file: :logbook, .. }
  expect Pump.said[0].starts_with("ALARM") and Pump.said[1].contains("DID NOT REPORT CLOSED")
}

test "the inlet stays closed if the cylinder can't be saved in the logbook" {
  Pump.swaps = [empty("C1"), empty("C2"), empty("C3")]
  saboteur = Saboteur { cue: "C2 5000 10000", file: "logbook.json" }
  (job, ending) = with Technician = saboteur { run_job() }
  expect ending == :no_logbook and filled_ids(job) == ["C1"] and Pump.open_inlet.calls.size == 1
  expect job.reason(ending) == "the logbook couldn't be used"
  expect io.read_text("shop/logbook.json") == "nonsense"
}

test "a final weight that can't be saved ends the job, besides any other reason" {
  (heard, reason) = each<(Technician.listen?, Str)>(
    (none, ""),
    (:done, "finished by the technician, and "),
    (:interrupted, "interrupted, and "),
  )
  Pump.swaps = [empty("C1"), empty("C2")]
  Pump.entries = [(:weight(6000), :scan("hello"))]
  if heard is some(stop) { Pump.entries.push((:weight(7000), stop)) }
  (job, ending) = with Technician = (Saboteur { cue: "hello", file: "logbook.json" }) { run_job() }
  expect job.reason(ending) == "{reason}the logbook couldn't be used"
  expect filled_ids(job) == ["C1"] and job.fills[0].is_confirmed and Pump.swaps.size == 1
}

test "after a crash or a power cut, each inlet that opened has its cylinder in the logbook once" {
  register.prepare("shop")
  (Pump.closing_ticks, Pump.grams_per_tick) = (2, 100)
  Pump.swaps = ["C1", "C2"].map(id => Swap { scan: "{id} 5000 1000", gross: 5000 })
  Disk.power_loss_after = each(0..60)
  _ = run_job() succeeds
  Disk.restart(each(0..3))

  rows = logbook.read("shop").flat_map(page => copy page.rows)
  opened = Pump.open_inlet.calls.size
  expect opened <= rows.size <= min(opened + 1, 2)
  for at, row in rows { expect row.id == "C{at + 1}" }

  // Each prompt but the first follows a final weight.
  prompts = Pump.said.count(line => line.starts_with("Connect"))
  expect rows.count(row => row.weighed is not none) >= prompts - 1
}
