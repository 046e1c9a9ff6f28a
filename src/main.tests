// These tests run the real main on a fake terminal. Time is simulated, so waiting takes no time.
import sockets { FakeSignals }
import system { FakeDisk, FakeEnv, FakeLog, FakeStdin, FakeStdout }
import unix { FakeTerminal }
import ./fixtures { played }
import ./kana { Kana }
import ./word

with Env = FakeEnv { vars: Map(), arguments: ["--data", "mine"] },
  Fs, Disk, FileInfo, FileControl = FakeDisk.new(),
  Log = FakeLog.new(),
  Signals = FakeSignals.new(),
  Stdin = FakeStdin { input: [], stays_open: true },
  Stdout, Console = FakeStdout.new(),
  Terminal = FakeTerminal.new()

test "Esc quits, and the terminal is put back" {
  // If the Esc were lost, the program would rightly keep running.
  run_as_written()
  Stdin.after(2s, "\x1b")
  expect main() == 0 and Terminal.mode is :normal
  expect Stdout.out.contains("New sign")
}

test "Ctrl-C isn't a success" {
  run_as_written()
  Stdin.after(1s, "\x03")
  expect main() == 130
}

test "the terminal is put back after SIGTERM" {
  run_as_written()  // If the signal were lost, the program would rightly keep running.
  Signals.after(1s, :term)
  _ = main()
  expect Terminal.mode is :normal and Signals.exit_signal == :term
}

test "it says so if there's no terminal" {
  Terminal.attached = false
  expect main() == 1 and Log.lines.any(line => line.contains("can't use the terminal"))
}

fn saved_progress() -> Progress { json.decode_saved<Progress>(Fs.files["mine/progress.json"]) }

fn saved_signs() -> Text { word.glyphs(saved_progress().readings.keys()) }

// Presses Enter once a second, so the last comes after `count` seconds.
fn leave_lessons(count: Int) {
  for second in 1..=count { Stdin.after(1s * second, "\r") }
}

test "however it's stopped, the next run carries on" {
  run_as_written()
  leave_lessons(2)
  match each("escape", "interrupt", "hang up") {
    "escape" => Stdin.after(3s, "\x1b")
    "interrupt" => Stdin.after(2s, "\x03")
    else => Signals.after(3s, :hup)
  }

  _ = main()
  expect saved_signs() == "はい"
  Stdin.after(1s, "\r")
  Stdin.after(2s, "\x1b")
  expect main() == 0 and saved_signs() == "はいえ"
}

test "a full disk is reported on the screen, and again at the end" {
  run_as_written()
  Fs.free_bytes = 0
  Stdin.after(1s, "\r")
  Stdin.after(2s, "\x1b")
  expect main() == 1 and Stdout.out.contains("Your progress isn't saved")
  expect Log.lines.any(line => line.contains("your latest progress isn't saved"))
}

test "a damaged file is left alone" {
  run_as_written()
  damaged = each(
    "",
    "shopping list",
    `{"readings":{"ア":[]}}`,
    `{"newer":1}`,
    `{"readings":{"あ":[]},"schedule":{"slots":{"あ":{"gap":3,"due":0}}}}`,
  )
  Fs.files["mine/progress.json"] = copy damaged.bytes
  expect main() == 1 and Fs.files["mine/progress.json"] == damaged
  expect Log.lines.any(line => line.contains("is damaged"))
}

fn use_list(contents: [u8]) {
  Fs.files["list.txt"] = copy contents
  Env.arguments = ["--data", "mine", "--words", "list.txt"]
}

test "an imported list sets the order, and its skipped lines are reported" {
  run_as_written()
  use_list("ぬの cloth\nネコ cat\nの of\n")
  leave_lessons(2)
  Stdin.after(3s, "\x1b")
  expect main() == 0 and saved_signs() == "のぬ"
  expect Stdout.out.contains("Skipped 1 line. Line 2: ネ isn't one of the signs taught here.")
}

test "signs that she met in one list count in another" {
  run_as_written()
  leave_lessons(2)
  Stdin.after(2s, "\x03")
  _ = main()
  use_list("はい yes")
  Stdin.after(1s, "hai\r")
  Stdin.after(2s, "\x1b")
  expect main() == 0 and saved_progress().streak(:ha) == 1
}

test "a list that can't be used is refused, with the reason" {
  run_as_written()
  (contents, reason): (List<u8>, Str) = each(
    (copy "".bytes, "list.txt has no words in hiragana."),
    (copy "cat\n".bytes, "Line 1: c isn't one of the signs"),
    ([0x82, 0xcb], "UTF-8"),
  )
  use_list(contents)
  expect main() == 1 and Log.lines.any(line => line.contains(reason))
}

// The sign's gap and due day, as they're saved.
fn saved_slot(sign: Kana) -> Text {
  slot = saved_progress().schedule.slots[sign]
  "{slot.gap} {Date.from_day_number(slot.due)}"
}

// Runs the program, types the keys and quits.
fn visit(keys: Str, after: Duration = 1s) {
  Stdin.after(after, keys)
  Stdin.after(after + 1s, "\x1b")
  expect main() == 0
}

// The clock starts just after 09:00 UTC on 2027-03-01.
test "today is the date in her time zone" {
  run_as_written()
  (rule, slot) = each(("UTC", "1 2027-03-02"), ("HST10", "1 2027-03-01"))
  Env.vars["TZ"] = rule
  visit("\r")
  expect saved_slot(:ha) == slot
}

test "an unknown time zone brings a notice, and days go by UTC" {
  run_as_written()
  Env.vars["TZ"] = "Atlantis/Harbor"
  visit("\r")
  expect Stdout.out.contains("days go by UTC") and saved_slot(:ha) == "1 2027-03-02"
}

test "a lesson that's left after midnight counts for the new day" {
  run_as_written()
  Env.vars["TZ"] = "JST-9"
  Stdin.after(5h, "\r")
  visit("\r", after: 6h)
  expect saved_slot(:ha) == "1 2027-03-02" and saved_slot(:i) == "1 2027-03-03"
}

test "--today fixes the date" {
  run_as_written()
  Env.arguments += ["--today", "2028-02-28"]
  visit("\r", after: 48h)
  expect saved_slot(:ha) == "1 2028-02-29"
}

const older_file = `{"readings":{"こ":["right"],"ね":[{"mistaken_for":"れ"}],"あ":["skipped"]}}`

test "a bad date is refused, with her progress untouched" {
  run_as_written()
  Fs.files["mine/progress.json"] = copy older_file.bytes
  Env.arguments += ["--today", each("2027-02-30", "2027-3-1", "2027-03-01x", "today", "")]
  expect main() == 2 and Fs.files["mine/progress.json"] == older_file
}

test "an older file loses nothing, and its signs have gap 1 and are due today" {
  run_as_written()
  Fs.files["mine/progress.json"] = copy older_file.bytes
  use_list("ねこ")
  visit("neko\r")
  expect saved_slot(:ne) == "2 2027-03-03" and saved_slot(:a) == "1 2027-03-01"
  expect Fs.files["mine/progress.json"].contains(
    `{"こ":["right","right"],"ね":[{"mistaken_for":"れ"},"right"],"あ":["skipped"]}`
  )
}

const leave_full_screen = "\x1b[?1049l"

fn last_screen() -> Text {
  played(Stdout.out.utf8_lossy().cut_text(leave_full_screen).0)
}

fn left_on_terminal() -> Text {
  played(Stdout.out.utf8_lossy().split_text(leave_full_screen).last() else "")
}

test "Esc leaves a line about the review, once a word is readable" {
  run_as_written()
  use_list("ねこ\nいぬ\nうみ")
  visit("\r")
  expect left_on_terminal() == ""
  leave_lessons(4)
  visit("\r", after: 5s)
  expect left_on_terminal() == "Next review: 6 signs on 2027-03-02."

  Stdin.after(1s, "\x03")
  expect main() == 130 and left_on_terminal() == ""

  // It's the next day by the time that she quits.
  visit("x", after: 24h)
  expect left_on_terminal() == "Still to review: 6 signs."
}

test "an answer at midnight in her zone begins the review" {
  run_as_written()
  Env.vars["TZ"] = "JST-9"
  use_list("じ\nぢ")  // The same answer suits either word.
  (wait, line) =
    each((5h + 58m, "Next review: 2 signs on 2027-03-02."), (6h, "Still to review: 1 sign."))
  leave_lessons(2)
  Stdin.after(2s, "ji")
  visit("\r", after: wait)
  expect last_screen().contains("Review: 1 sign left") == (wait == 6h)
  expect left_on_terminal() == line
}

test "the calendar's last day has a next review" {
  run_as_written()
  use_list("あ")
  Env.arguments += ["--today", "9999-12-31"]
  visit("\r")
  expect left_on_terminal() == "Next review: 1 sign on 10000-01-01."
}

test "one Enter too many doesn't skip the next lesson, and isn't kept for later" {
  run_as_written()
  if each(false, true) { Env.arguments += ["--today", "2027-03-01"] }
  Stdin.after(1s, "\r")
  Stdin.after(1s + each(0s, 100ms), "\r")
  (later, lesson, signs) = each(("x", "い is i.", "は"), ("\r", "え is e.", "はい"))
  visit(later, after: 2s)
  expect last_screen().contains(lesson) and saved_signs() == signs
}

test "Esc at the chart doesn't end the program" {
  run_as_written()
  use_list("ねこ")
  leave_lessons(2)
  Stdin.after(3s, "ne\t")
  Stdin.after(4s, "\x1b")
  visit("k", after: 5s)
  expect last_screen().contains(" nek_")
}

test "without --data, progress is kept under the first of three folders that's set" {
  run_as_written()
  (first, path) = each(
    (0, "XDG_DATA_HOME/kana/progress.json"),
    (1, "LOCALAPPDATA/kana/progress.json"),
    (2, "HOME/.local/share/kana/progress.json"),
  )
  names: [Str] = ["XDG_DATA_HOME", "LOCALAPPDATA", "HOME"]
  for name in names[first..] { Env.vars[name] = name }
  Env.arguments = []
  visit("\r")
  expect Fs.files.keys().join(" ") == path
}

test "with none of them set, it asks for --data" {
  Env.arguments = []
  expect main() == 1 and Log.lines == ["kana: HOME: it isn't set, so name a folder with --data"]
}

test "a missing list is refused before any folder is made" {
  run_as_written()
  Env.arguments += ["--words", "nowhere.txt"]
  expect main() == 1 and not io.exists("mine")
  expect Log.lines == [`kana: can't read the words: "nowhere.txt": no such file or folder`]
}

test "the first run in README.md goes as it's shown" {
  run_as_written()
  use_list("ねこ cat\n")
  Env.arguments += ["--today", "2027-03-01"]
  steps: [(Str, Str)] = [
    ("", "こ is ko."),
    ("\r", "ね is ne."),
    ("\r", "ね こ"),
    ("reko\r", "They look alike: ね ends in a loop, and れ flicks outward."),
    ("\rneko\r", "✓"),
    ("\t", "ね ne"),
    ("\t", "ね こ"),
  ]

  // Only a run's last screen can be read, so Ctrl-C stops one after each of the earlier steps.
  last = each(0..steps.size)
  is_whole_run = last == steps.size - 1
  for at in 1..=last { Stdin.after(1s * at, steps[at].0) }
  Stdin.after(10s, if is_whole_run { "\x1b" } else { "\x03" })
  expect main() == if is_whole_run { 0 } else { 130 }
  expect last_screen().contains(steps[last].1)
  if is_whole_run {
    expect left_on_terminal() == "Next review: 2 signs on 2027-03-02."
  }
}
