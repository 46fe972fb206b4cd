// Keeps a page for every job, beside the cylinder register. The file is only ever replaced whole,
// so it can be read without a lock, and anything short of a whole logbook is damage.
import io
import json { Json }
import ./pages { Page }

data Logbook { jobs: List<Page> }
  where every at, page in jobs { page.number == at + 1 }, "a job is missing or out of order"

Logbook is Json { is_saved = true }

// The logbook can't be read or saved.
pub data Unusable { reason: Text }

// Every job's page, in order of their numbers.
pub fn read(folder: Path) -> List<Page> { load(folder).jobs }

// The same, with this running job's page in place of the one that it last saved.
pub fn read_with(folder: Path, take page: Page) -> List<Page> {
  claim if succeeds { result.get(page.number - 1) == page }

  var jobs = read(folder)
  at = page.number - 1
  if not 0 <= at < jobs.size { fail lacks(folder, page.number) }
  jobs[at] = page
  jobs
}

// Adds a new job's page, and returns the number that it has been given.
pub fn start(folder: Path, page: Page) -> Size {
  // The logbook is locked before it's read, and is saved where it was read from.
  claim before load(from) { io.lock returned _ and identical(from, folder) }
  claim before save(to, _) { identical(to, folder) }

  // No other job's page is changed or dropped.
  claim before save(_, now) {
    last load returned was and keeps_others(was, now, was.jobs.size + 1)
  }

  // The number is the next one, and the page has been saved under it.
  claim if succeeds { last load returned was and result == was.jobs.size + 1 }
  claim if succeeds { has_saved(Page { ..page, number: result }) }

  _lock = lock(folder)
  was = load(folder)
  number = was.jobs.size + 1
  save(folder, Logbook { jobs: was.jobs + [Page { ..page, number }] }) catch e {
    // The file may have been replaced before the failure, and a job that can't start isn't kept.
    save(folder, was) catch _ {}
    fail e
  }

  number
}

// Replaces a job's page with a later one.
pub fn update(folder: Path, page: Page) {
  claim before load(from) { io.lock returned _ and identical(from, folder) }
  claim before save(to, _) { identical(to, folder) }

  // No other job's page is changed or dropped, and nor is a weight on this one.
  claim before save(_, now) {
    last load returned was and keeps_others(was, now, page.number)
  }

  claim before save(_, now) { last load returned was and keeps_weights(was, now) }

  claim if succeeds { has_saved(page) }

  _lock = lock(folder)
  var logbook = load(folder)

  // If the logbook has been removed or replaced, this number may be another job's by now.
  at = page.number - 1
  if not (logbook.jobs.get(at) is some(kept) and carries_on(kept, page)) {
    fail lacks(folder, page.number)
  }

  logbook.jobs[at] = page
  save(folder, logbook)
}

fn lacks(folder: Path, number: Size) -> Unusable {
  Unusable { reason: "{file_in(folder)} no longer has job {number} as it was saved" }
}

// Whether the page is of the same unfinished job, and has every weight that the kept one has.
fn carries_on(kept: Page, page: Page) -> Bool {
  (kept.unit, kept.refrigerant, kept.started) == (page.unit, page.refrigerant, page.started)
    and kept.ended is none
    and every at, row in kept.rows { row.weighed is none or page.rows.get(at) == row }
}

spec fn has_saved(page: Page) -> Bool {
  any save(_, now) returned _ { now.jobs.get(page.number - 1) == page }
}

spec fn keeps_others(was: Logbook, now: Logbook, number: Int) -> Bool {
  every at, page in was.jobs { at + 1 == number or now.jobs.get(at) == page }
}

spec fn keeps_weights(was: Logbook, now: Logbook) -> Bool {
  every at, page in was.jobs {
    now.jobs.get(at) is some(later)
      and every place, row in page.rows { row.weighed is none or later.rows.get(place) == row }
  }
}

// Another job may be changing the logbook at the same time.
fn lock(folder: Path) -> io.Lock {
  io.lock("{folder}/", 10s) catch e { fail Unusable { reason: "{e}" } }
}

fn file_in(folder: Path) -> Path { "{folder}/logbook.json" }

fn load(folder: Path) -> Logbook {
  // Only a missing file counts as an empty logbook. Otherwise it's all that the file says.
  claim before io.read(path, _) { identical(path, file_in(folder)) }
  claim if succeeds {
    io.read failed io.Error { reason: :missing, .. } or any io.read(_, _) returned saved {
      any json.decode_saved<Logbook>(source) returned decoded {
        source == saved and identical(decoded, result)
      }
    }
  }

  saved = io.read(file_in(folder)) catch e {
    if e.reason is :missing { return Logbook { jobs: [] } }
    fail Unusable { reason: "{e}" }
  }

  json.decode_saved<Logbook>(saved) catch e {
    fail Unusable { reason: "{file_in(folder)} is damaged: {e}" }
  }
}

fn save(folder: Path, logbook: Logbook) {
  // It returns only once the file has been replaced in a way that survives a power cut.
  claim before io.save(path, _, durable) { identical(path, file_in(folder)) and durable }
  claim if succeeds { io.save returned _ }

  io.save(file_in(folder), json.encode(logbook)) catch e { fail Unusable { reason: "{e}" } }
}
