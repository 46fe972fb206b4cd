// Saves a job's page and its flags as it goes, and tells the technician if one can't be saved.
import ./cylinders { CylinderId, Label }
import ./filling { Ending }
import ./logbook
import ./pages { Page }
import ./record { Record }
import ./register
import ./storage { Unusable }
import ./technician { Technician }

pub spec fn saves_each_flag(folder: Path) -> Bool {
  after Record.flag(_, id, holds) returned _ { register.flag(folder, id, holds) called }
}

// Whether the record has the number and the fills that it had as `was`, has every flag that it had
// then or has been given since, and says that the logbook is lost just if it was, or if a save has
// failed since. It may have gained CHECK lines and corrections.
pub spec fn is_carried_forward(was: Record, job: Record) -> Bool {
  job.fills == was.fills
    and job.number == was.number
    and job.has_lost_logbook == (was.has_lost_logbook or logbook.update failed _)
    and keeps_flags(was, job)
}

pub spec fn keeps_flags(was: Record, job: Record) -> Bool {
  has_each_flag(job) and every had in was.flagged {
    any kept in job.flagged { kept.id == had.id }
  }
}

pub spec fn has_each_flag(job: Record) -> Bool {
  every Record.flag(_, id, _) returned _ {
    any kept in job.flagged { kept.id == id }
  }
}

// Returns whether the page was saved in the logbook.
pub fn keep(folder: Path, edit job: Record, page: Page) -> Bool {
  claim result == logbook.update never failed _
  claim if result { last logbook.update(_, saved) returned _ and saved == page }
  claim job.has_lost_logbook == ((old job).has_lost_logbook or not result)
  claim job.fills == (old job).fills and job.flagged == (old job).flagged

  logbook.update(folder, page) catch e {
    _ = give_up_on(edit job, e)
    return false
  }

  true
}

// Tells the technician, and returns the job's ending. A lost logbook is only mentioned once, though
// the job goes on trying to save its page as it ends.
pub fn give_up_on(edit job: Record, problem: Unusable) -> Ending {
  claim job.fills == (old job).fills and job.flagged == (old job).flagged
  claim job.has_lost_logbook == ((old job).has_lost_logbook or problem.file is :logbook)

  if problem.file is :register or not job.has_lost_logbook {
    Technician.say("The {problem.explanation()}")
  }

  match problem.file {
    :register => :no_register
    :logbook => {
      job.lose_logbook()
      :no_logbook
    }
  }
}

// Flags a label's cylinder if the label names another refrigerant. Returns false if that flag
// couldn't be saved.
pub fn flag_contents(folder: Path, edit job: Record, label: Label) -> Bool {
  claim saves_each_flag(folder)
  claim is_carried_forward(old job, job)
  claim result == register.flag never failed _

  name = label.other_contents(job.refrigerant) else return true
  flag(folder, edit job, label.id, name)
}

// Returns whether the flag was saved. It's in the record either way.
pub fn flag(folder: Path, edit job: Record, id: CylinderId, holds: Str) -> Bool {
  job.flag(id, holds)
  register.flag(folder, id, holds) catch e {
    Technician.say("{id} holds {holds}, but that flag couldn't be saved for later jobs: {e.reason}")
    return false
  }

  true
}
