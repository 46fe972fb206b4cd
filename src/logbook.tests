import sim
import system { FakeDisk }
import tasks
import ./pages { Ended, Row, Weighed }

with Fs, Disk, FileInfo, FileControl = FakeDisk.new()

fn blank_page(unit: Str) -> Page {
  Page { number: 0, unit, refrigerant: :r22, started: Moment.epoch(), rows: [], remarks: "" }
}

fn start_job(unit: Str) -> Page {
  io.make_folders("shop")
  Page { ..blank_page(unit), number: start("shop", blank_page(unit)) }
}

// The same job, once it has put this much into one cylinder.
fn with_fill(page: Page, recovered: pages.Net) -> Page {
  weighed = Weighed { holds: recovered, recovered, is_confirmed: true }
  row = Row { id: "C1", tare: 5000, water_capacity: 10_000, limit: 9520, weighed }
  Page { ..page, rows: [row] }
}

test "jobs are numbered from 1, and each changes only its own page" {
  expect read("shop").is_empty() and not io.exists("shop")
  (first, second) = (start_job("A"), start_job("B"))
  expect (first.number, second.number) == (1, 2)
  update("shop", with_fill(first, 100))
  expect read("shop") == [with_fill(first, 100), second]
  expect read_with("shop", with_fill(second, 5)) == [with_fill(first, 100), with_fill(second, 5)]
}

test "any page is read back as it was saved" (page: Page) {
  io.make_folders("shop")
  number = start("shop", page)
  expect read("shop") == [Page { ..page, number }]
}

test "a damaged logbook is refused, and left as it is" {
  _ = start_job("A")
  page = with_fill(start_job("B"), 100)
  update("shop", page)
  whole = io.read_text("shop/logbook.json")
  damaged = each(
    "",
    "\{}",
    copy whole[..whole.size - 1],
    whole + "nonsense",
    whole.replace(`"number":2`, `"number":3`),
    whole.replace("weighed", "weighted"),
    whole.replace("5000", "-5000"),
  )
  Fs.write_file("shop/logbook.json", damaged)
  expect read("shop") fails Unusable { file: :logbook, .. }
  expect start("shop", page) fails Unusable { file: :logbook, .. }
  expect update("shop", page) fails Unusable { file: :logbook, .. }
  expect io.read_text("shop/logbook.json") == damaged
}

test "a logbook that can't be read isn't taken for an empty one" {
  io.make_folders("shop/logbook.json")
  expect read("shop") fails Unusable { file: :logbook, .. }
}

test "a saved weight isn't changed or dropped, and nor is a finished job" {
  page = start_job("A")
  update("shop", with_fill(page, 100))
  expect update("shop", each(page, with_fill(page, 101))) fails Unusable { file: :logbook, .. }
  finished = Page { ..with_fill(page, 100), ended: Ended { at: Moment.epoch(), reason: "done" } }
  update("shop", finished)
  expect update("shop", with_fill(page, 100)) fails Unusable { file: :logbook, .. }
  expect read("shop") == [finished]
}

test "a job whose logbook was removed doesn't write over the job that now has its number" {
  page = with_fill(start_job("A"), 100)
  io.remove("shop/logbook.json")
  expect read_with("shop", page) fails Unusable { file: :logbook, .. }
  expect update("shop", page) fails Unusable { file: :logbook, .. }
  other = Page { ..blank_page("A"), number: 1, started: Moment.epoch() + 1ms }
  expect start("shop", other) == 1
  expect update("shop", page) fails Unusable { file: :logbook, .. }
  expect read("shop") == [other]
}

test "jobs that run at once never share a number, and lose nothing" {
  io.make_folders("shop")
  units: [Str] = ["A", "B", "C"]
  kept = simulate(only: [], () => tasks.map(units, unit => {
    page = with_fill(start_job(unit), 100)
    update("shop", page)
    page
  }))

  expect read("shop") == kept.sorted_by(page => page.number)
}

test "a job that can't start isn't kept, whichever step of its save fails" {
  first = start_job("A")
  Fs.failing_changes = [each(0..8)]
  has_started = start("shop", blank_page("B")) succeeds
  expect read("shop")[0] == first and read("shop").size == if has_started { 2 } else { 1 }
}

test "no failing disk, crash or power cut loses a weight that was saved" {
  first = with_fill(start_job("A"), 100)
  update("shop", first)
  second = with_fill(start_job("B"), 200)
  is_saved = simulate(() => sim.with_crashes(() => { update("shop", second) succeeds }))

  Disk.restart(Sim.below(9))
  expect read("shop")[0] == first
  expect if is_saved { read("shop")[1] == second }
}
