// Remembers, from one job to the next, which refrigerant each cylinder was assigned, and what it
// has been flagged as holding.
import io
import json { Json }
import ./cylinders { CylinderId }
import ./refrigerants { Refrigerant }
import ./storage { File, Unusable }

data Register {
  cylinders: Map<CylinderId, Refrigerant>,
  flags: Map<CylinderId, List<Text>> = Map(),  // Names, since a label can have one we don't know.
}

Register is Json { is_saved = true }

// All that the register has on one cylinder.
pub data Entry { assigned: Refrigerant? = none, flags: List<Text> = [] }

pub fn Entry.is_blank(self) -> Bool { @assigned is none and @flags.is_empty() }

// Something that the cylinder holds besides this refrigerant.
pub fn Entry.other_contents(self, refrigerant: Refrigerant) -> Text? {
  if @assigned is some(held) and held != refrigerant { return held.number }
  @flags.first_where(name => refrigerants.parse(name) != refrigerant)
}

fn Register.entry(self, id: CylinderId) -> Entry {
  Entry { assigned: @cylinders.get(id), flags: @flags.get(id) else [] }
}

// Makes the register's folder if it's new, and checks that what's there can be read.
pub fn prepare(folder: Path) {
  io.make_folders(folder) catch e { fail Unusable { file: :register, reason: "{e}" } }
  _ = load(folder)
}

pub fn look_up(folder: Path, id: CylinderId) -> Entry { load(folder).entry(id) }

pub fn other_contents(folder: Path, id: CylinderId, refrigerant: Refrigerant) -> Text? {
  load(folder).entry(id).other_contents(refrigerant)
}

// Assigns the refrigerant unless the cylinder holds another, and returns the entry that it now has.
pub fn assign(folder: Path, id: CylinderId, refrigerant: Refrigerant) -> Entry {
  // No assignment or flag is ever changed or dropped.
  claim before save(_, now) { last load returned was and keeps_everything(was, now) }

  // The register is locked before it's read, and is saved where it was read from.
  claim before load(from) { io.lock returned _ and identical(from, folder) }
  claim before save(to, _) { identical(to, folder) }

  // The answer has all the cylinder's flags, and the refrigerant that it had, if any.
  claim if succeeds {
    last load returned was
      and result.flags == (was.flags.get(id) else [])
      and if was.cylinders.has(id) { result.assigned == was.cylinders.get(id) }
  }

  // If it had none, it gets the one that was asked for, unless a flag names another.
  claim if succeeds {
    is_free = every name in result.flags { refrigerants.parse(name) == refrigerant }
    last load returned was
      and (was.cylinders.has(id) or result.assigned == if is_free { refrigerant } else { none })
  }

  // The answer has been saved.
  claim if succeeds {
    any save(_, now) returned _ { now.cylinders.get(id) == result.assigned }
  }

  _lock = storage.lock(folder, :register)
  var register = load(folder)
  if register.entry(id).other_contents(refrigerant) is none { register.cylinders[id] = refrigerant }

  // Saved even if nothing has changed, since the job that made the entry may have died before it
  // reached the disk.
  save(folder, register)
  register.entry(id)
}

// Notes that the cylinder holds this, besides whatever else it's down for.
pub fn flag(folder: Path, id: CylinderId, holds: Str) {
  claim before save(_, now) { last load returned was and keeps_everything(was, now) }
  claim before load(from) { io.lock returned _ and identical(from, folder) }
  claim before save(to, _) { identical(to, folder) }

  // It returns only once the flag has been saved.
  claim if succeeds {
    any save(_, now) returned _ { now.flags.get(id) is some(names) and names.has(holds) }
  }

  _lock = storage.lock(folder, :register)
  var register = load(folder)
  register.flags.get_or_insert(id, []).push_unique(holds)
  save(folder, register)
}

spec fn keeps_everything(was: Register, now: Register) -> Bool {
  (every id, refrigerant in was.cylinders { now.cylinders.get(id) == refrigerant })
    and every id, names in was.flags {
      now.flags.get(id) is some(kept) and every name in names { kept.has(name) }
    }
}

fn load(folder: Path) -> Register {
  // Only a missing file counts as an empty register.
  claim before io.read(path, _) { identical(path, File.register.path(folder)) }
  claim if succeeds { storage.is_missing_or_says(result) }

  storage.load<Register>(folder, :register) else Register { cylinders: Map() }
}

fn save(folder: Path, register: Register) {
  claim before io.save(path, _, durable) { identical(path, File.register.path(folder)) and durable }
  claim if succeeds { io.save returned _ }

  storage.save(folder, :register, "{json.pretty(json.encode(register))}\n")
}
