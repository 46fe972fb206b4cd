// What the claims on `run` mean. Each of these is about the calls that the job has made so far, and
// `was` is the record that it began with.
part of job

// The inlet

spec fn has_reported_closed() -> Bool { last Pump.close_inlet returned :valve(:closed) }

spec fn has_closed_since_opening() -> Bool {
  after Pump.open_inlet returned _ { pump.close_and_wait returned true }
}

// Whether the valve has been told to close, and waited for, since the start and since it opened.
spec fn has_seen_to_inlet() -> Bool {
  pump.close_and_wait returned _
    and after Pump.open_inlet returned _ { pump.close_and_wait returned _ }
}

// The cylinder that's filled

spec fn was_just_heard(scan: Str) -> Bool {
  last Technician.listen(_) returned :scan(heard) and heard == scan
}

spec fn was_scanned_at_prompt(label: Label) -> Bool {
  last Technician.listen(wait) returned :scan(heard)
    and wait == forever
    and cylinders.parse_label(heard) == label
}

spec fn was_last_admitted(cylinder: Cylinder) -> Bool {
  last admit(_, _, admitted, _) returned _ and admitted == cylinder.label
}

// Whether its label is the last thing that was scanned, at a prompt or not.
spec fn was_last_scanned(cylinder: Cylinder) -> Bool {
  after Technician.listen(_) returned :scan(heard) {
    Technician.listen returned :scan(_) or cylinders.parse_label(heard) == cylinder.label
  }
}

spec fn was_last_weighed(cylinder: Cylinder) -> Bool {
  last Scale.weigh returned :weight(reading)
    and reading.is_steady
    and reading.gross == cylinder.start
}

spec fn is_below_limit(cylinder: Cylinder) -> Bool {
  cylinder.start - cylinder.label.tare < cylinder.allowed()
}

spec fn was_questioned(change: Change) -> Bool {
  any admit(_, _, _, _) failed Refusal.relabeled(refused) { refused == change }
}

// Its refrigerant

// Whether the register has it down for this refrigerant, and has no flag on it for another.
spec fn is_assigned(setup: Setup, cylinder: Cylinder, refrigerant: Refrigerant) -> Bool {
  last register.assign(folder, id, _) returned entry
    and identical(folder, setup.folder)
    and id == cylinder.label.id
    and entry.assigned == refrigerant
    and entry.assigned == cylinder.refrigerant
    and admission.is_only_for(entry, cylinder.refrigerant)
}

spec fn names_no_other_refrigerant(cylinder: Cylinder) -> Bool {
  if cylinder.label.contents is some(name) { refrigerants.parse(name) == cylinder.refrigerant }
}

spec fn is_unflagged(cylinder: Cylinder) -> Bool {
  every Record.flag(_, id, _) returned _ { id != cylinder.label.id }
}

// Whether it's empty, or else its label or the register said what it holds.
spec fn has_known_contents(cylinder: Cylinder) -> Bool {
  cylinder.start - cylinder.label.tare <= 200
    or cylinder.label.contents is not none
    or (last register.look_up(_, id) returned entry
      and id == cylinder.label.id
      and (entry.assigned is not none or entry.flags.size > 0))
}

// Top-ups

// Whether it starts within 200 g of where its latest fill ended, if it has had one.
spec fn starts_where_it_ended(cylinder: Cylinder) -> Bool {
  every at, call in filling.fill.calls {
    if call.result is some((fill, _))
        and is_latest_fill(filling.fill.calls, at, cylinder.label.id) {
      -200 <= cylinder.start - fill.end <= 200
    }
  }
}

// Whether it has that fill's tare and capacity, or else its label was found to have changed.
spec fn keeps_rating_unless_changed(cylinder: Cylinder) -> Bool {
  every at, call in filling.fill.calls {
    if call.result is some((fill, _))
        and is_latest_fill(filling.fill.calls, at, cylinder.label.id) {
      cylinder.label == Label { ..fill.cylinder.label, contents: cylinder.label.contents }
        or last admission.change_in returned some(_)
    }
  }
}

// Whether that call filled this cylinder, and no later one has.
spec fn is_latest_fill(calls: [CallOf<filling.fill>], at: Int, id: CylinderId) -> Bool {
  is_fill_of(calls, at, id)
    and every later in at + 1..calls.size { not is_fill_of(calls, later, id) }
}

spec fn is_fill_of(calls: [CallOf<filling.fill>], at: Int, id: CylinderId) -> Bool {
  calls.get(at)?.result is some((fill, _)) and fill.cylinder.label.id == id
}

// Whether its limit is counted from no more than any weight that it has started with.
spec fn counts_from_lowest_start(cylinder: Cylinder) -> Bool {
  every filling.fill(_, earlier, _) returned _ {
    earlier.label.id != cylinder.label.id or cylinder.lowest_start() <= earlier.start
  }
}

// Whether the same goes for each cylinder's latest fill among these.
spec fn has_lowest_starts(fills: [Fill]) -> Bool {
  every filling.fill(_, earlier, _) returned _ {
    latest_of(fills, earlier.label.id) is some(latest)
      and latest.cylinder.lowest_start() <= earlier.start
  }
}

spec fn keeps_lowest_start(fills: [Fill], cylinder: Cylinder) -> Bool {
  if latest_of(fills, cylinder.label.id) is some(latest) {
    cylinder.lowest_start() <= latest.cylinder.lowest_start()
  }
}

spec fn latest_of(fills: [Fill], id: CylinderId) -> Fill? {
  fills.last_where(fill => fill.cylinder.label.id == id)
}

// Overfills

// Whether every cylinder so far was weighed with its inlet closed, and was within its limit.
spec fn has_filled_safely() -> Bool {
  every filling.fill(_, _, _) returned earlier {
    earlier.0.is_confirmed and not filling.is_over_limit(earlier.0)
  }
}

// Whether a cylinder that the job has filled has been refused as full, and was over its limit.
spec fn has_found_overfill() -> Bool {
  any admission.weight_refusal(job, cylinder, _, _) returned some(:no_room(_, _)) {
    job.latest_fill(cylinder.label.id) is not none
      and cylinder.start - min(cylinder.label.tare, cylinder.lowest_start()) > cylinder.allowed()
  }
}

// The record and the logbook

spec fn fill_count(was: Record) -> Int { was.fills.size + filling.fill.calls.size }

spec fn has_each_fill(was: Record, job: Record) -> Bool {
  are_listed(filling.fill.calls, was.fills.size, job.fills)
}

// Whether the fills from `first` on begin with what these calls returned.
spec fn are_listed(calls: [CallOf<filling.fill>], first: Int, fills: [Fill]) -> Bool {
  every at, call in calls {
    call.result is some((fill, _)) and fills.get(first + at) == fill
  }
}

proof fn adds_fill(
  earlier: [CallOf<filling.fill>],
  calls: [CallOf<filling.fill>],
  first: Int,
  fills: [Fill],
  fill: Fill,
) {
  require first >= 0 and fills.size == first + earlier.size and are_listed(earlier, first, fills)
  require calls.size == earlier.size + 1 and earlier.is_prefix_of(calls)
  require calls[earlier.size].result is some((one, _)) and one == fill
  claim are_listed(calls, first, fills + [fill])
}

proof fn finds_latest_fill(
  calls: [CallOf<filling.fill>],
  first: Int,
  fills: [Fill],
  id: CylinderId,
) {
  require first >= 0 and fills.size == first + calls.size and are_listed(calls, first, fills)
  claim every at, call in calls {
    if call.result is some((fill, _)) and is_latest_fill(calls, at, id) {
      latest_of(fills, id) == fill
    }
  }
}

// Whether the cylinder has been saved in the logbook, after this many earlier fills.
spec fn has_saved_after(fills: Int, cylinder: Cylinder) -> Bool {
  last logbook.update(_, page) returned _
    and page.rows.size == fills + 1
    and record.names(page.rows[page.rows.size - 1], cylinder)
}

spec fn is_own_page(setup: Setup, folder: Path, page: Page) -> Bool {
  identical(folder, setup.folder) and logbook.start returned page.number
}

// Whether the page has each fill so far, with its final weight.
spec fn shows_each_fill(was: Record, page: Page) -> Bool {
  every at, call in filling.fill.calls {
    call.result is some((fill, _))
      and page.rows.get(was.fills.size + at) is some(row)
      and record.shows(row, fill)
  }
}

spec fn has_saved_only_fills(was: Record) -> Bool {
  last logbook.update(_, page) returned _ and page.rows.size == fill_count(was)
}

spec fn has_logbook_failed() -> Bool { logbook.update failed _ or logbook.read_with failed _ }
