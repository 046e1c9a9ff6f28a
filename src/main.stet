// kana [--words FILE] [--data FOLDER] [--today YYYY-MM-DD]
//
// A drill for reading hiragana, which fills the terminal.
import cli
import io
import json
import screen_io { ScreenIo }
import system
import terminal
import time { Date }
import zone { Zone }
import extra/term_ui as ui
import ./app { App }
import ./calendar { Calendar }
import ./drill { Drill }
import ./progress { Progress }
import ./review
import ./schedule { Day }
import ./storage { ProgressFile }
import ./view
import ./word_list { WordList }

// Teaches you to read hiragana, a word at a time.
data Options {
  words: cli.File?,   // practice this list, which has a word and its meaning on each line
  folder: cli.File?,  // keep your progress here, and not under your home folder
  today: Date?,       // take this as today's date
}

Options is cli.Cli {
  words as "--words FILE", folder as "--data FOLDER", today as "--today YYYY-MM-DD"
}

// How long the program has to finish after a signal such as SIGTERM.
const time_to_stop = 5s

type Failure { message: LogLine }

// The saved progress is replaced only by a drill that has locked the folder and then read it, and
// nothing else writes a file.
claim before storage.load(folder, _) { storage.lock(folder) returned _ }
claim before ProgressFile.save(_, _) { storage.load returned _ }
claim never uses files except [files.read, storage.lock, ProgressFile.save]

type State { app: App, file: ProgressFile }

// The view runs several times for each key, but this saves once for each change. The drill goes on
// after a failure, and the next change tries again.
fn autosave(edit state: State) {
  claim identical(state.app.drill, old state.app.drill)
  claim if old state.app.drill.progress == old state.file.last_tried {
    identical(state, old state)
  } else {
    state.file.has_failed()
      or any ProgressFile.save(_, saved) returned _ { saved == state.app.drill.progress }
  }

  state.file.save_if_changed(state.app.drill.progress) catch e {
    state.app.notice = "Your progress isn't saved: {e}"
  }
}

fn save_at_end(edit state: State) {
  state.file.save_if_unsaved(state.app.drill.progress) catch e {
    fail Failure { message: "your latest progress isn't saved: {e}" }
  }
}

// Takes over the terminal, runs the view until it ends, and then puts the terminal back.
fn run_on_screen(calendar: Calendar, edit state: State) -> ui.Ending {
  (ending, received) = terminal.full_screen(time_to_stop, screen => with ScreenIo = screen.io() {
    // Without the mouse, she can select a word and copy it.
    options = ui.Options { uses_mouse: false }
    ui.run(edit state, options, (edit draft, edit provider) => with ui.View = edit provider {
      autosave(edit draft)
      view.show(edit draft.app, calendar.today())
    })
  }) catch e {
    fail Failure { message: "can't use the terminal: {e}" }
  }

  // If a signal stopped the program, it exits by that signal once main has returned.
  if received is some(signal) { Signals.exit_with_signal(signal) }
  ending
}

fn choose_list(file: cli.File?) -> WordList {
  path = file?.path() else return word_list.built_in
  text = io.read_text(path) catch e { fail Failure { message: "can't read the words: {e}" } }
  list = word_list.parse(text)
  if list.words.is_empty() {
    report = "{path.display()} has no words in hiragana. {list.describe_skipped()}"
    fail Failure { message: system.unquoted_line(report.trim()) }
  }

  list
}

fn choose_folder(named: cli.File?) -> Path {
  named?.path() else (storage.default_folder() catch e { fail Failure { message: "{e}" } })
}

fn lock_folder(folder: Path) -> io.Lock {
  storage.lock(folder) catch e {
    fail Failure {
      message: match e {
        storage.InUse(_) => "another drill is using your progress, so quit that one first"
        io.Error(reason) => "can't keep your progress: {reason}"
      },
    }
  }
}

fn load_progress(folder: Path, today: Day) -> (ProgressFile, Progress) {
  storage.load(folder, today) catch e {
    fail Failure {
      message: match e {
        storage.LinksOut(reason) => "{reason}"
        json.Error(reason) => "{storage.file_in(folder).display()} is damaged: {reason}"
        io.Error(reason) => "can't read your progress: {reason}"
      },
    }
  }
}

// Also returns a notice, which is empty if all is well.
fn choose_calendar(today: Date?) -> (Calendar, Text) {
  if today is some(date) { return (:fixed(date), "") }
  home = zone.local(system.time_zone()) catch _ {
    return (:local(Zone.new_utc()), "Your time zone isn't known, so days go by UTC. ")
  }

  (:local(home), "")
}

fn print_parting_line(drill: Drill, today: Day) {
  if review.parting_line(drill.words.value, drill.progress, today) is some(line) {
    Console.print(line)
  }
}

fn run(options: Options) -> ui.Ending {
  list = choose_list(options.words)
  folder = choose_folder(options.folder)
  (calendar, zone_notice) = choose_calendar(options.today)
  notice = zone_notice + list.describe_skipped()

  _lock = lock_folder(folder)
  today = calendar.today()
  (file, progress) = load_progress(folder, today)
  drill = Drill.new(list.words, progress, today, Random.below(1 << 62))

  var state = State { app: App { drill, notice }, file }
  ending = run_on_screen(calendar, edit state)
  save_at_end(edit state)
  if ending is :quit { print_parting_line(state.app.drill, calendar.today()) }
  ending
}

pub fn main() -> u8 {
  options = cli.read<Options>("kana") catch e { return cli.report(e) }
  ending = run(options) catch failure { return io.report(1, "kana: {failure.message}") }
  match ending {
    :quit => 0
    :interrupted => 130  // as a shell reports Ctrl-C
  }
}
