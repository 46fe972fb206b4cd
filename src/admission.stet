// Decides whether a scanned cylinder may be filled.
import ./cylinders { Cylinder, CylinderId, Grams, Label, Margin, PastRating, Rating, tolerance }
import ./pages { Correction, Page, grams }
import ./record { Change, Record }
import ./refrigerants { Refrigerant }
import ./register { Entry }

pub type Refusal =
  | holds_other(refrigerant: Text)
  | relabeled(change: Change)
  | no_weight
  | weight_changed(gross: Grams, was: Grams)
  | too_light(gross: Grams)
  | not_swapped
  | unknown_contents(held: Int)
  | no_room(held: Int, allowed: Int)

pub fn Refusal.message(self, id: CylinderId) -> Text { "{id} can't be filled: {@explanation()}." }

fn Refusal.explanation(self) -> Text {
  match self {
    :holds_other(refrigerant) => "it already holds {refrigerant}, and has been flagged"
    :relabeled(Change { correction, was }) =>
      "its label says {correction.rating().text()}, but it was {was.text()}. "
        + "If the label is right, scan it again"
    :no_weight => "the scale gives no steady weight. Check it, and scan again"
    :weight_changed(gross, was) =>
      "the scale reads {grams(gross)}, but its last fill ended at {grams(was)}, so this may be "
        + "another cylinder"
    :too_light(gross) => "the scale reads {grams(gross)}, which is less than the cylinder's tare"
    :not_swapped => "the scale still reads the last cylinder's weight"
    :unknown_contents(held) =>
      "it holds {grams(held)} of something unknown. If you know what, add that to the label"
    :no_room(held, allowed) => "it holds {grams(held)}, and its limit is {grams(allowed)}"
  }
}

// Whether the cylinder has never been assigned, or flagged as holding, anything else.
pub spec fn is_only_for(entry: Entry, refrigerant: Refrigerant) -> Bool {
  (entry.assigned is none or entry.assigned == refrigerant)
    and every name in entry.flags { refrigerants.parse(name) == refrigerant }
}

// What's wrong with a cylinder, going by its label and by what the register says that it holds.
pub fn label_refusal(job: Record, label: Label, registered: Entry) -> Refusal? {
  // A cylinder that's known, or said, to hold anything else is flagged.
  claim if not is_only_for(registered, job.refrigerant) { result is some(:holds_other(_)) }
  claim if label.contents is some(name) and refrigerants.parse(name) != job.refrigerant {
    result is some(:holds_other(_))
  }

  // Nothing but that or an earlier flag gets it refused.
  claim (result is none)
    == (is_only_for(registered, job.refrigerant)
      and (if label.contents is some(name) { refrigerants.parse(name) == job.refrigerant })
      and every flag in job.flagged { flag.id != label.id })

  if registered.other_contents(job.refrigerant) is some(name) { return :holds_other(name) }
  if label.other_contents(job.refrigerant) is some(name) { return :holds_other(name) }

  // This job's own flags stand even if the register has been removed since.
  flag = try job.flagged.first_where(kept => kept.id == label.id)
  :holds_other(flag.holds)
}

// How a label has changed, if it has, for the job with this number. `jobs` is the whole logbook.
pub fn change_in(jobs: [Page], number: Size, label: Label) -> Change? {
  proved require number <= jobs.size

  // A change is this label's, so no other label's scan can confirm it.
  claim if result is some(Change { correction, .. }) {
    (correction.id, correction.tare, correction.water_capacity)
      == (label.id, label.tare, label.water_capacity)
  }

  // It has changed if it differs from its cylinder's latest fill.
  claim changed_from(jobs[..number], label) is none or result is not none

  // It also has if any job has corrected it, and no job has filled that cylinder since.
  claim every page in jobs {
    every other in page.corrections {
      if other.id == label.id
          and (other.tare != label.tare or other.water_capacity != label.water_capacity)
          and other.fills >= jobs.sum(one => one.rows.count(row => row.id == label.id)) {
        result is not none
      }
    }
  }

  fills = count_fills(jobs, label.id)
  was = try (changed_from(jobs[..number], label) else corrected_to(jobs, label, fills))
  Change { correction: Correction.new(label, fills), was }
}

pub fn count_fills(jobs: [Page], id: CylinderId) -> Size {
  jobs.sum(page => page.rows.count(row => row.id == id))
}

// The latest correction that differs from this label, of those since its cylinder's last fill.
fn corrected_to(jobs: [Page], label: Label, fills: Size) -> PastRating? {
  for page in reverse jobs {
    other = page.corrections.last_where(one => {
      one.id == label.id and one.fills >= fills and one.rating() != label.rating()
    }) else continue

    return PastRating { job: page.number, rating: other.rating() }
  }

  none
}

// The cylinder's rating at its latest fill in these jobs, unless that's the same as this label's.
fn changed_from(earlier: [Page], label: Label) -> PastRating? {
  // If it has been filled, the answer goes by the last job that did so.
  claim every at, page in earlier {
    if page.rows.last_where(row => row.id == label.id) is some(row)
        and every later in at + 1..earlier.size { not has_filled(earlier[later], label) } {
      if row.tare == label.tare and row.water_capacity == label.water_capacity {
        result is none
      } else {
        rating = Rating { tare: row.tare, water_capacity: row.water_capacity }
        result == PastRating { job: page.number, rating }
      }
    }
  }

  claim result is none or any page in earlier { has_filled(page, label) }

  for page in reverse earlier {
    row = page.rows.last_where(row => row.id == label.id) else continue
    if row.rating() == label.rating() { return none }
    return PastRating { job: page.number, rating: row.rating() }
  }

  none
}

spec fn has_filled(page: Page, label: Label) -> Bool {
  any row in page.rows { row.id == label.id }
}

// What's wrong with a cylinder, going by the weight that it starts with.
pub fn weight_refusal(
  job: Record,
  cylinder: Cylinder,
  is_registered: Bool,
  margin: Margin,
) -> Refusal? {
  // A cylinder that's already at its limit is never filled.
  claim if result is none { cylinder.start - cylinder.label.tare < cylinder.allowed() }

  // Nor is one that holds over 200 g of something unknown.
  claim if result is none and not is_registered and cylinder.label.contents is none {
    cylinder.start - cylinder.label.tare <= 200
  }

  // It's refused, with both weights, just when it's over 200 g from its own latest final weight.
  claim if job.fills.last_where(fill => fill.cylinder.label.id == cylinder.label.id) is some(own)
      and not -200 <= cylinder.start - own.end <= 200 {
    result == :weight_changed(cylinder.start, own.end)
  } else {
    result is not some(:weight_changed(_, _))
  }

  // The last fill's weight rules out every cylinder but that one.
  claim if job.fills.last() is some(previous) {
    if previous.cylinder.label.id == cylinder.label.id {
      result != :not_swapped
    } else if -200 <= cylinder.start - previous.end <= 200 {
      result is not none
    }
  }

  (id, gross, held) = (cylinder.label.id, cylinder.start, cylinder.held(cylinder.start))
  if job.latest_fill(id) is some(own) and (gross - own.end).abs() > tolerance {
    return :weight_changed(gross, own.end)
  }

  if gross < cylinder.label.tare - tolerance { return :too_light(gross) }

  // The full cylinder would go on filling, up to the new one's limit.
  if job.fills.last() is some(previous)
      and previous.cylinder.label.id != id
      and (gross - previous.end).abs() <= tolerance {
    return :not_swapped
  }

  if held > tolerance and not is_registered and cylinder.label.contents is none {
    return :unknown_contents(held)
  }

  if gross >= cylinder.cutoff(margin) { :no_room(held, cylinder.allowed()) } else { none }
}
