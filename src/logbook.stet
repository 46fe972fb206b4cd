// Keeps a page for every job, beside the cylinder register.
import io
import json { Json }
import ./pages { Page }
import ./storage { File, Unusable }

data Logbook { jobs: List<Page> }
  where every at, page in jobs { page.number == at + 1 }, "a job is missing or out of order"

Logbook is Json { is_saved = true }

// Every job's page, in order of their numbers.
pub fn read(folder: Path) -> List<Page> { load(folder).jobs }

// The same, with this running job's page in place of the one that it last saved.
pub fn read_with(folder: Path, take page: Page) -> List<Page> {
  claim if succeeds { result.get(page.number - 1) == page }

  var jobs = read(folder)
  at = page.number - 1
  if not 0 <= at < jobs.size { fail lacks(folder, page.number) }
  jobs[at] = page
  jobs
}

// Adds a new job's page, and returns the number that it has been given.
pub fn start(folder: Path, page: Page) -> Size {
  // The logbook is locked before it's read, and is saved where it was read from.
  claim before load(from) { io.lock returned _ and identical(from, folder) }
  claim before save(to, _) { identical(to, folder) }

  // No other job's page is changed or dropped.
  claim before save(_, now) {
    last load returned was and keeps_others(was, now, was.jobs.size + 1)
  }

  // The number is the next one, and the page has been saved under it.
  claim if succeeds { last load returned was and result == was.jobs.size + 1 }
  claim if succeeds { has_saved(Page { ..page, number: result }) }

  _lock = storage.lock(folder, :logbook)
  was = load(folder)
  number = was.jobs.size + 1
  save(folder, Logbook { jobs: was.jobs + [Page { ..page, number }] }) catch e {
    // The file may have been replaced before the failure, and a job that can't start isn't kept.
    save(folder, was) catch _ {}
    fail e
  }

  number
}

// Replaces a job's page with a later one.
pub fn update(folder: Path, page: Page) {
  claim before load(from) { io.lock returned _ and identical(from, folder) }
  claim before save(to, _) { identical(to, folder) }

  // No other job's page is changed or dropped, and nor is a weight on this one.
  claim before save(_, now) {
    last load returned was and keeps_others(was, now, page.number)
  }

  claim before save(_, now) { last load returned was and keeps_weights(was, now) }

  claim if succeeds { has_saved(page) }

  _lock = storage.lock(folder, :logbook)
  var logbook = load(folder)

  // If the logbook has been removed or replaced, this number may be another job's by now.
  at = page.number - 1
  if not (logbook.jobs.get(at) is some(kept) and carries_on(kept, page)) {
    fail lacks(folder, page.number)
  }

  logbook.jobs[at] = page
  save(folder, logbook)
}

fn lacks(folder: Path, number: Size) -> Unusable {
  reason = "{File.logbook.path(folder)} no longer has job {number} as it was saved"
  Unusable { file: :logbook, reason }
}

// Whether the page is of the same unfinished job, and has every weight that the kept one has.
fn carries_on(kept: Page, page: Page) -> Bool {
  (kept.unit, kept.refrigerant, kept.started) == (page.unit, page.refrigerant, page.started)
    and kept.ended is none
    and every at, row in kept.rows { row.weighed is none or page.rows.get(at) == row }
}

spec fn has_saved(page: Page) -> Bool {
  any save(_, now) returned _ { now.jobs.get(page.number - 1) == page }
}

spec fn keeps_others(was: Logbook, now: Logbook, number: Int) -> Bool {
  every at, page in was.jobs { at + 1 == number or now.jobs.get(at) == page }
}

spec fn keeps_weights(was: Logbook, now: Logbook) -> Bool {
  every at, page in was.jobs {
    now.jobs.get(at) is some(later)
      and every place, row in page.rows { row.weighed is none or later.rows.get(place) == row }
  }
}

fn load(folder: Path) -> Logbook {
  // Only a missing file counts as an empty logbook.
  claim before io.read(path, _) { identical(path, File.logbook.path(folder)) }
  claim if succeeds { storage.is_missing_or_says(result) }

  storage.load<Logbook>(folder, :logbook) else Logbook { jobs: [] }
}

fn save(folder: Path, logbook: Logbook) {
  claim before io.save(path, _, durable) { identical(path, File.logbook.path(folder)) and durable }
  claim if succeeds { io.save returned _ }

  storage.save(folder, :logbook, json.encode(logbook))
}
