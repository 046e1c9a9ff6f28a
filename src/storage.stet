// Keeps her progress in a folder between runs.
import io
import json
import settings
import ./progress { Progress }

pub data InUse {}

pub fn default_folder() -> Path fails settings.Invalid {
  settings.path("XDG_DATA_HOME/kana")
    else settings.path("LOCALAPPDATA/kana")
    else settings.path("HOME/.local/share/kana")
    else fail settings.invalid("HOME", "it isn't set, so name a folder with --data")
}

// Hold this for the whole run. Two drills on one folder would save over each other's progress.
pub program_only fn lock(folder: Path) -> io.Lock {
  io.make_folders(folder)
  io.lock("{folder}/", 0s) catch io.Error { reason: :busy, .. } { fail InUse {} }
}

pub fn file_in(folder: Path) -> Path { "{folder}/progress.json" }

// A damaged file is a failure and not a fresh start, since the next save would erase it.
pub fn load(folder: Path) -> Progress {
  claim if succeeds {
    io.read returned _ or io.read failed io.Error { reason: :missing, .. }
  }

  claim if succeeds { json.decode_saved<Progress> never failed }

  saved = io.read(file_in(folder)) catch io.Error { reason: :missing, .. } { return Progress.new() }
  json.decode_saved<Progress>(saved)
}

pub fn save(folder: Path, progress: Progress) {
  claim if succeeds {
    any io.save(_, saved, _) returned _ { saved == json.encode(progress).bytes }
  }

  io.save(file_in(folder), json.encode(progress))
}
