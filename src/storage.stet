// Keeps her progress in a folder between runs.
import file_changes { Snapshot }
import io
import json
import settings
import ./links
import ./progress { Progress }
import ./schedule { Day }

pub data InUse {}
pub data Changed {}
pub data LinksOut {}

pub Changed is Shown {
  fn text(self) -> LogLine { "it was changed outside this drill, so quit and start again" }
}

pub LinksOut is Shown {
  fn text(self) -> LogLine {
    "your progress file is a link out of its folder, so name the real folder with --data"
  }
}

pub fn default_folder() -> Path fails settings.Invalid {
  settings.path("XDG_DATA_HOME/kana")
    else settings.path("LOCALAPPDATA/kana")
    else settings.path("HOME/.local/share/kana")
    else fail settings.invalid("HOME", "it isn't set, so name a folder with --data")
}

// Hold this for the whole run. Two drills on one folder would save over each other's progress.
pub program_only fn lock(folder: Path) -> io.Lock {
  io.make_folders(folder)
  io.lock("{folder}/", 0s) catch io.Error { reason: :busy, .. } { fail InUse {} }
}

pub fn file_in(folder: Path) -> Path { "{folder}/progress.json" }

// How a save went. One can fail after its new file is in place, so `unconfirmed` has what the file
// may hold. That lasts until a later save gets as far as writing.
type Outcome = saved | failed | unconfirmed(List<u8>)

// All that the drill knows about what's been saved. The lock stays with a folder that's moved, and
// doesn't keep out a restored backup, so a drill remembers what its file held, and replaces nothing
// else.
pub type ProgressFile {
  folder: Path,
  // What this drill last read or saved.
  seen: List<u8>?,
  // Her progress as of the latest save, or else as it was loaded.
  pub readonly last_tried: Progress,
  outcome: Outcome = :saved,
}

pub fn ProgressFile.has_failed(self) -> Bool { @outcome is not :saved }

spec fn ProgressFile.unconfirmed(self) -> [u8]? {
  if @outcome is :unconfirmed(contents) { contents } else { none }
}

// A damaged file is a failure and not a fresh start, since the next save would erase it.
pub fn load(folder: Path, today: Day) -> (ProgressFile, Progress) {
  claim if succeeds {
    result.0.unconfirmed() is none
      and if result.0.seen is some(seen) {
        any io.read(_, _) returned contents { contents == seen }
      } else {
        io.read failed io.Error { reason: :missing, .. }
      }
  }

  claim if succeeds { json.decode_saved<Progress> never failed }

  if links.leads_out(file_in(folder), folder) { fail LinksOut {} }
  saved = io.read(file_in(folder)) catch io.Error { reason: :missing, .. } {
    return (ProgressFile { folder, seen: none, last_tried: Progress.new() }, Progress.new())
  }

  // Scheduling an older file's signs doesn't count as a change, so it waits for her first one.
  var progress = json.decode_saved<Progress>(saved)
  progress.schedule_older_signs(today)
  (ProgressFile { folder, seen: saved, last_tried: progress }, progress)
}

// Tries once for each change, however often it's called.
pub fn ProgressFile.save_if_changed(edit self, progress: Progress) {
  if progress != @last_tried { @save(progress) }
}

// This also tries again after a failure. With nothing to save, it doesn't look at the file.
pub fn ProgressFile.save_if_unsaved(edit self, progress: Progress) {
  if progress != @last_tried or @has_failed() { @save(progress) }
}

fn ProgressFile.save(edit self, progress: Progress) {
  claim @last_tried == progress and @has_failed() == fails
  claim if succeeds {
    any Snapshot.replace_if_unchanged(_, _, saved, _) returned _ {
      saved == json.encode(progress).bytes
    }
  }

  // It never replaces what it hasn't seen, and a refusal doesn't make it count as seen.
  claim before Snapshot.replace_if_unchanged(found, _, _, _) {
    found.bytes is none or found.bytes == old @seen or found.bytes == old @unconfirmed()
  }

  claim if succeeds {
    @seen == json.encode(progress).bytes and @unconfirmed() is none
  } else {
    (@seen == old @seen or @seen == old @unconfirmed())
      and (@unconfirmed() == old @unconfirmed() or @unconfirmed() == json.encode(progress).bytes)
  }

  // It counts as failed until the last line.
  @last_tried = progress
  if @outcome is :saved { @outcome = :failed }

  path = file_in(@folder)
  if links.leads_out(path, @folder) { fail LinksOut {} }

  // Reading a pipe would never end.
  if io.stat(path) is some(stat) and stat.kind != :file { fail Changed {} }
  found = file_changes.snapshot(path)
  if found.bytes is some(held) {
    if held != @seen and @outcome != :unconfirmed(held) { fail Changed {} }
    @seen = held
  }

  contents = json.encode(progress).into_bytes()
  @outcome = :unconfirmed(contents)
  found.replace_if_unchanged(path, contents) catch io.Error { reason: :changed, .. } {
    fail Changed {}
  }

  (@seen, @outcome) = (contents, :saved)
}
