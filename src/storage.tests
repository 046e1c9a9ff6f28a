// These tests run whole processes on a simulated machine.
import file_details
import server/scenarios {
  HostProcess, becomes_true, main_host, power_loss, read_file, remove_file, run_command,
  set_disk_fault, start_command, wait, write_file,
}
import ./fixtures { played }
import ./kana { Kana }
import ./main

fn screen(process: HostProcess) -> Text { played(process.terminal_output()) }

// Types the keys, and waits for the screen to show the text. At a lesson, she takes a second first.
fn press(process: HostProcess, keys: Str, expected: Str) {
  if screen(process).contains("New sign") { wait(1s) }
  process.type_text(keys)
  expect becomes_true(5s, () => screen(process).contains(expected))
}

// Looks at the lesson for a second, and leaves it.
fn leave_lesson(process: HostProcess) {
  wait(1s)
  process.type_text("\r")
  wait(100ms)
}

// Asks for each sign with +, in case she's at a word, and leaves its lesson.
fn ask_for_signs(process: HostProcess, count: Int) {
  for _ in 0..count {
    press(process, "+", "New sign")
    leave_lesson(process)
  }
}

fn start_drill() -> HostProcess {
  process = start_command("--data mine", has_terminal: true)
  press(process, "", "Read Kana")
  process
}

test "a second drill is refused while the first runs, and spoils nothing" with scenarios {
  scenarios.run(main.main, autostart: false, () => {
    first = start_drill()
    press(first, "\r", "1 sign,")
    second = run_command("--data mine", has_terminal: true)
    expect second.exit_code == 1
    press(first, "\r", "2 signs,")
    first.signal(:kill)
    _ = first.wait_for_exit(1s)
    press(start_drill(), "", "2 signs,")
  })
}

test "what the screen has shown survives a power cut" with scenarios {
  scenarios.run(main.main, autostart: false, () => {
    drill = start_drill()
    press(drill, "\r", "1 sign,")
    press(drill, "\r", "2 signs,")
    power_loss()
    press(start_drill(), "", "2 signs,")
  })
}

test "whatever fails during a save, the old progress or the new is there" with scenarios {
  scenarios.run(main.main, autostart: false, () => {
    first = start_drill()
    press(first, "\r", "1 sign,")
    wait(1s)
    simulate(() => {
      first.type_text("\r")
      wait(1s)
    })

    first.signal(:kill)
    _ = first.wait_for_exit(1m)
    shown = screen(start_drill())
    expect shown.contains("1 sign,") or shown.contains("2 signs,")
  })
}

// Goes through the lessons for こ and ね, and stops at the word.
fn start_on_one_word() -> HostProcess {
  write_file("list.txt", "ねこ cat")
  process = start_command("--data mine --words list.txt", has_terminal: true)
  press(process, "", "Read Kana")
  while screen(process).contains("New sign") { leave_lesson(process) }
  press(process, "", "Type how")
  process
}

// How the file ends on the first day. Day 20879 is 2027-03-02.
const first_schedule =
  `"schedule":{"slots":{"こ":{"gap":1,"due":20879},"ね":{"gap":1,"due":20879}}}}`

fn saved() -> Text { read_file("mine/progress.json") else "" }

test "every answer that the screen has shown survives, and the next run adds to it" with scenarios {
  scenarios.run(main.main, autostart: false, () => {
    first = start_on_one_word()
    press(first, "neko\r", "✓")
    press(first, "reko\r", "you typed")
    if each(false, true) { press(first, "\r", "Type how") }
    if each(false, true) { power_loss() } else { first.signal(each(:kill, :term, :hup)) }
    _ = first.wait_for_exit(1m)

    press(start_on_one_word(), "ne?\r", "you typed")
    expect saved()
      == `{"readings":{"こ":["right","right","skipped"],`
        + `"ね":["right",{"mistaken_for":"れ"},"right"]},`
        + first_schedule
  })
}

test "a review's answer survives any stop, and a restart doesn't grow the gap again"
    with scenarios {
  scenarios.run(main.main, autostart: false, () => {
    write_file("mine/progress.json", `{"readings":{"こ":[],"ね":[]}}`)
    write_file("list.txt", "ねこ cat")
    for (before, after) in [("Review: 2 signs left", "Review done"), ("Type how", "✓")] {
      drill = start_command("--data mine --words list.txt", has_terminal: true)
      press(drill, "", before)
      press(drill, "neko\r", after)
      if each(false, true) { power_loss() } else { drill.signal(each(:kill, :term, :hup)) }
      _ = drill.wait_for_exit(1m)
      expect saved().ends_with(`{"こ":{"gap":2,"due":20880},"ね":{"gap":2,"due":20880}}}}`)
    }
  })
}

test "a save that failed is made good by the next answer, or on stopping" with scenarios {
  scenarios.run(main.main, autostart: false, () => {
    drill = start_on_one_word()
    set_disk_fault(:full)
    press(drill, "reko\r", "isn't saved")
    expect saved() == `{"readings":{"こ":[],"ね":[]},` + first_schedule

    set_disk_fault(:ok)
    match each("answer", "escape", "interrupt", "hang up") {
      "answer" => press(drill, "\rneko\r", "✓")
      "escape" => drill.type_text("\x1b")
      "interrupt" => drill.type_text("\x03")
      else => drill.signal(:hup)
    }

    wait(10s)
    power_loss()
    expect saved().contains(`"ね":[{"mistaken_for":"れ"}`)
  })
}

const changed_reason = "it was changed outside this drill, so quit and start again"

fn says_it_was_changed(process: HostProcess) -> Bool {
  screen(process).words().list().join(" ").contains("Your progress isn't saved: {changed_reason}")
}

fn expect_to_quit_unsaved(process: HostProcess) {
  process.type_text("\x1b")
  expect process.wait_for_exit(5s) == 1
  output = process.terminal_output() + process.stderr()
  expect output.contains("kana: your latest progress isn't saved: {changed_reason}")
  expect not output.contains("Next review")
}

test "a drill that's left open doesn't erase another's progress on the same path" with scenarios {
  scenarios.run(main.main, autostart: false, () => {
    first = start_drill()
    ask_for_signs(first, 1)
    if each(false, true) { io.rename("mine", "old") } else { io.remove_tree("mine") }

    second = start_drill()
    ask_for_signs(second, 6)
    second.type_text("\x1b")
    expect second.wait_for_exit(5s) == 0
    newer = saved()

    ask_for_signs(first, 1)
    expect says_it_was_changed(first) and screen(first).contains("え is e.")
    expect_to_quit_unsaved(first)
    expect saved() == newer
    press(start_drill(), "", "6 signs,")
  })
}

test "a file that's put in place during a run is left alone" with scenarios {
  scenarios.run(main.main, autostart: false, () => {
    drill = start_on_one_word()
    backup = `{"readings":{` + Kana.all.map(sign => "\"{sign}\":[]").join(",") + "}}"
    other = if each(false, true) { backup } else { "oops" }
    write_file("mine/progress.json", other)
    press(drill, "neko\r", "✓")
    expect says_it_was_changed(drill)
    expect_to_quit_unsaved(drill)
    expect saved() == other
  })
}

test "so is a pipe or a folder, and the drill goes on" with scenarios {
  scenarios.run(main.main, autostart: false, () => {
    drill = start_on_one_word()
    path: Path = "mine/progress.json"
    io.remove(path)
    if each(false, true) { io.make_folders(path) } else { file_details.make_pipe(path, 0o600) }
    press(drill, "neko\r", "✓")
    expect says_it_was_changed(drill)
  })
}

test "quitting with nothing left to save doesn't look at the file" with scenarios {
  scenarios.run(main.main, autostart: false, () => {
    drill = start_on_one_word()
    press(drill, "neko\r", "✓")
    write_file("mine/progress.json", "oops")
    drill.type_text("\x1b")
    expect drill.wait_for_exit(5s) == 0 and drill.stderr() == "" and saved() == "oops"
    expect screen(drill).trim() == "Next review: 2 signs on 2027-03-02."
  })
}

test "an exact copy of the file, or none, is saved over with no notice" with scenarios {
  scenarios.run(main.main, autostart: false, () => {
    drill = start_on_one_word()
    own = saved()
    remove_file("mine/progress.json")
    if each(false, true) { write_file("mine/progress.json", own) }
    press(drill, "neko\r", "✓")
    expect not screen(drill).contains("isn't saved") and saved().contains(`"ね":["right"]`)
  })
}

test "a save that fails at any point isn't later taken for a change from outside" with scenarios {
  scenarios.run(main.main, autostart: false, () => {
    drill = start_on_one_word()
    for turn in 0..2 {
      set_disk_fault(:error_after(each(0..3)), optional: true)
      practice(drill, turn)
    }

    set_disk_fault(:ok)
    practice(drill, 2)
    expect not screen(drill).contains("isn't saved")
    expect saved().contains(`"こ":["right","right","right"]`)
  })
}

test "a folder that's moved away and then back is saved to again" with scenarios {
  scenarios.run(main.main, autostart: false, () => {
    drill = start_on_one_word()
    io.rename("mine", "old")
    press(drill, "neko\r", "no such file or folder")
    io.rename("old", "mine")
    press(drill, "ne?\r", "you typed")
    expect saved().contains(`"こ":["right","skipped"]`)
  })
}

test "the time that a slow save keeps a lesson off the screen doesn't count as seeing it"
    with scenarios {
  scenarios.run(main.main, autostart: false, () => {
    drill = start_drill()
    wait(1s)
    set_disk_fault(:slow(1s))
    drill.type_text("\r")
    wait(700ms)
    drill.type_text("\r")
    while screen(drill).contains("は is ha.") { wait(50ms) }
    wait(300ms)
    drill.type_text("\r")
    wait(10s)
    expect screen(drill).contains("い is i.")
  })
}

test "a link that's made during a run is saved through, unless it leads out of the folder"
    with scenarios {
  scenarios.run(main.main, autostart: false, () => {
    drill = start_on_one_word()
    io.rename("mine/progress.json", "mine/real.json")
    file_details.make_symlink("real.json", "mine/progress.json")
    press(drill, "neko\r", "✓")
    latest = read_file("mine/real.json") else ""
    expect latest.contains(`"ね":["right"]`)

    io.rename("mine/real.json", "out.json")
    file_details.make_symlink("../out.json", "mine/real.json")
    press(drill, "neko\r", "isn't saved: your progress file is a link out of its folder")
    expect read_file("out.json") == latest
  })
}

// A number picks one of the open drills, or one of the files that there have been.
type Event =
  | start
  | practice(u8)
  | quit(u8)
  | hang_up(u8)
  | restore(u8)
  | remove_file
  | replace_folder

type Events = List<Event> where it.size <= 20

// `seen` is what the drill last read or saved.
data OpenDrill { process: HostProcess, seen: Text?, is_unsaved: Bool = false }

fn open_drill() -> OpenDrill {
  process = start_command("--data mine --words list.txt", has_terminal: true)
  wait(1s)
  OpenDrill { process, seen: read_file("mine/progress.json") }
}

// Makes a change to her progress, whatever the screen shows.
fn practice(process: HostProcess, turn: Int) {
  if screen(process).contains("New sign") { return leave_lesson(process) }
  process.type_text(if turn % 2 == 0 { "\rneko\r" } else { "\rreko\r" })
  wait(1s)
}

test "whatever befalls the file, a drill saves just when it's missing or as that drill last saw it" (
  events: Events,
) with scenarios {
  scenarios.run(main.main, autostart: false, () => {
    write_file("list.txt", "ねこ")
    var drills = List<OpenDrill>(), files: List<Text> = ["", `{"readings":{"あ":[]}}`]
    opening: List<Event> = [:start, :replace_folder, :start]
    for turn, event in opening + events {
      before = read_file("mine/progress.json")
      if before is some(file) { _ = files.push_unique(file) }
      drills.retain(drill => drill.process.exit_code() is none)
      match event {
        :start => drills.push(open_drill())
        :restore(pick) => write_file("mine/progress.json", files[pick % files.size])
        :remove_file => io.remove("mine/progress.json")
        :replace_folder => {
          io.rename("mine", "./old-{turn}")
          io.make_folders("mine")
        }
        :practice(pick) | :quit(pick) | :hang_up(pick) => {
          if drills.is_empty() { continue }
          edit drill = drills[pick % drills.size]
          may_save = before is none or before == drill.seen
          if event is :practice(_) {
            practice(drill.process, turn)
            drill.is_unsaved = true
            expect says_it_was_changed(drill.process) == not may_save
          } else if event is :quit(_) {
            drill.process.type_text("\x1b")
            expect drill.process.wait_for_exit(5s)
              == if drill.is_unsaved and not may_save { 1 } else { 0 }
          } else {
            drill.process.signal(:hup)
            expect drill.process.wait_for_exit(1m) is not none
          }

          after = read_file("mine/progress.json")
          expect (after != before) == (drill.is_unsaved and may_save)
          if after != before { (drill.seen, drill.is_unsaved) = (after, false) }
        }
      }
    }
  })
}
