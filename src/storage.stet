// The folder that has the cylinder register and the logbook. Each is a JSON file that's only ever
// replaced whole, so it can be read without a lock.
import io
import json { Json }

pub table File | title: Str {
  register     | "cylinder register"
  logbook      | "logbook"
}

pub fn File.path(self, folder: Path) -> Path {
  match self {
    :register => "{folder}/cylinders.json"
    :logbook => "{folder}/logbook.json"
  }
}

// The file can't be read or saved.
pub data Unusable { file: File, reason: Text }

pub fn Unusable.explanation(self) -> Text { "{@file.title} can't be used: {@reason}" }

// Keeps out other jobs while this one changes the file. There's one lock for the whole folder, so a
// job that holds it for one file can't take it for the other.
pub fn lock(folder: Path, file: File) -> io.Lock {
  io.lock("{folder}/", 10s) catch e { fail Unusable { file, reason: "{e}" } }
}

// Whether the file was found to be missing, or else this is all that it says.
pub spec fn is_missing_or_says<T: Json + Owned>(contents: T) -> Bool {
  io.read failed io.Error { reason: :missing, .. } or any io.read(_, _) returned saved {
    any json.decode_saved<T>(source) returned decoded {
      source == saved and identical(decoded, contents)
    }
  }
}

// Returns none if the file is missing. Anything else that's short of a whole file is a failure.
pub fn load<T: Json + Owned>(folder: Path, file: File) -> T? {
  saved = io.read(file.path(folder)) catch e {
    if e.reason is :missing { return none }
    fail Unusable { file, reason: "{e}" }
  }

  json.decode_saved<T>(saved) catch e {
    fail Unusable { file, reason: "{file.path(folder)} is damaged: {e}" }
  }
}

// Returns only once the file has been replaced in a way that survives a power cut.
pub fn save(folder: Path, file: File, text: Str) {
  io.save(file.path(folder), text) catch e { fail Unusable { file, reason: "{e}" } }
}
