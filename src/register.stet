// Remembers, from one job to the next, which refrigerant each cylinder was assigned.
import io
import json { Json }
import ./cylinders { CylinderId }
import ./refrigerants { Refrigerant }

data Register { cylinders: Map<CylinderId, Refrigerant> }
Register is Json { is_saved = true }

// The register can't be read or saved, so nothing is known about any cylinder.
pub data Unusable { reason: Text }

// Makes the register's folder if it's new, and checks that what's there can be read.
pub fn prepare(folder: Path) {
  io.make_folders(folder) catch e { fail Unusable { reason: "{e}" } }
  _ = load(folder)
}

pub fn look_up(folder: Path, id: CylinderId) -> Refrigerant? { load(folder).cylinders.get(id) }

// Assigns the refrigerant unless the cylinder has one already, and returns the one that it now has.
pub fn assign(folder: Path, id: CylinderId, refrigerant: Refrigerant) -> Refrigerant {
  // No assignment is ever changed or dropped.
  claim before save(_, now) { last load returned was and keeps_assignments(was, now) }

  // The register is locked before it's read, and is saved where it was read from.
  claim before load(from) { io.lock returned _ and identical(from, folder) }
  claim before save(to, _) { identical(to, folder) }

  // The answer is the refrigerant that the cylinder had, or else the one that was asked for.
  claim if succeeds {
    last load returned was and result == (was.cylinders.get(id) else refrigerant)
  }

  // The answer has been saved.
  claim if succeeds {
    any save(_, now) returned _ { now.cylinders.get(id) == result }
  }

  // Another job may be assigning the same cylinder.
  _lock = io.lock("{folder}/", 10s) catch e { fail Unusable { reason: "{e}" } }
  var register = load(folder)
  assigned = register.cylinders.get(id) else refrigerant
  register.cylinders[id] = assigned

  // Saved even if nothing has changed, since the job that made the entry may have died before it
  // reached the disk.
  save(folder, register)
  assigned
}

spec fn keeps_assignments(was: Register, now: Register) -> Bool {
  every id, refrigerant in was.cylinders { now.cylinders.get(id) == refrigerant }
}

fn file_in(folder: Path) -> Path { "{folder}/cylinders.json" }

fn load(folder: Path) -> Register {
  // Only a missing file counts as an empty register. Otherwise it's all that the file says.
  claim before io.read(path, _) { identical(path, file_in(folder)) }
  claim if succeeds {
    io.read failed io.Error { reason: :missing, .. } or any io.read(_, _) returned saved {
      any json.decode_saved<Register>(source) returned decoded {
        source == saved and identical(decoded, result)
      }
    }
  }

  saved = io.read(file_in(folder)) catch e {
    if e.reason is :missing { return Register { cylinders: Map() } }
    fail Unusable { reason: "{e}" }
  }

  json.decode_saved<Register>(saved) catch e {
    fail Unusable { reason: "{file_in(folder)} is damaged: {e}" }
  }
}

fn save(folder: Path, register: Register) {
  // It returns only once the file has been replaced in a way that survives a power cut.
  claim before io.save(path, _, durable) { identical(path, file_in(folder)) and durable }
  claim if succeeds { io.save returned _ }

  io.save(file_in(folder), "{json.pretty(json.encode(register))}\n") catch e {
    fail Unusable { reason: "{e}" }
  }
}
