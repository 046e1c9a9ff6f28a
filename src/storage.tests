// These tests run whole processes on a simulated machine.
import extra/tui
import server/scenarios {
  HostProcess, becomes_true, power_loss, read_file, run_command, set_disk_fault, start_command,
  wait, write_file,
}
import ./main

fn screen(process: HostProcess) -> Text {
  var pane = tui.Pane.new(80, 24, 0)
  _ = pane.push(process.terminal_output().bytes)
  pane.frame(0).text()
}

// Types the keys, and waits for the screen to show the text.
fn press(process: HostProcess, keys: Str, expected: Str) {
  process.type_text(keys)
  expect becomes_true(5s, () => screen(process).contains(expected))
}

fn start_drill() -> HostProcess {
  process = start_command("--data mine", has_terminal: true)
  press(process, "", "Read Kana")
  process
}

test "a second drill is refused while the first runs, and spoils nothing" with scenarios {
  scenarios.run(main.main, autostart: false, () => {
    first = start_drill()
    press(first, "\r", "1 sign,")
    second = run_command("--data mine", has_terminal: true)
    expect second.exit_code == 1
    press(first, "\r", "2 signs,")
    first.signal(:kill)
    _ = first.wait_for_exit(1s)
    press(start_drill(), "", "2 signs,")
  })
}

test "what the screen has shown survives a power cut" with scenarios {
  scenarios.run(main.main, autostart: false, () => {
    press(start_drill(), "\r\r", "2 signs,")
    power_loss()
    press(start_drill(), "", "2 signs,")
  })
}

test "whatever fails during a save, the old progress or the new is there" with scenarios {
  scenarios.run(main.main, autostart: false, () => {
    first = start_drill()
    press(first, "\r", "1 sign,")
    simulate(() => {
      first.type_text("\r")
      wait(1s)
    })

    first.signal(:kill)
    _ = first.wait_for_exit(1m)
    shown = screen(start_drill())
    expect shown.contains("1 sign,") or shown.contains("2 signs,")
  })
}

// Goes through the lessons for こ and ね, and stops at the word.
fn start_on_one_word() -> HostProcess {
  write_file("list.txt", "ねこ cat")
  process = start_command("--data mine --words list.txt", has_terminal: true)
  press(process, "", "Read Kana")
  press(process, "\r\r", "Type how")
  process
}

// How the file ends on the first day. Day 20879 is 2027-03-02.
const first_schedule =
  `"schedule":{"slots":{"こ":{"gap":1,"due":20879},"ね":{"gap":1,"due":20879}}}}`

fn saved() -> Text { read_file("mine/progress.json") else "" }

test "every answer that the screen has shown survives, and the next run adds to it" with scenarios {
  scenarios.run(main.main, autostart: false, () => {
    first = start_on_one_word()
    press(first, "neko\r", "✓")
    press(first, "reko\r", "you typed")
    if each(false, true) { press(first, "\r", "Type how") }
    if each(false, true) { power_loss() } else { first.signal(each(:kill, :term, :hup)) }
    _ = first.wait_for_exit(1m)

    press(start_on_one_word(), "ne?\r", "you typed")
    expect saved()
      == `{"readings":{"こ":["right","right","skipped"],`
        + `"ね":["right",{"mistaken_for":"れ"},"right"]},`
        + first_schedule
  })
}

test "a review's answer survives any stop, and a restart doesn't grow the gap again"
    with scenarios {
  scenarios.run(main.main, autostart: false, () => {
    write_file("mine/progress.json", `{"readings":{"こ":[],"ね":[]}}`)
    write_file("list.txt", "ねこ cat")
    for (before, after) in [("Review: 2 signs left", "Review done"), ("Type how", "✓")] {
      drill = start_command("--data mine --words list.txt", has_terminal: true)
      press(drill, "", before)
      press(drill, "neko\r", after)
      if each(false, true) { power_loss() } else { drill.signal(each(:kill, :term, :hup)) }
      _ = drill.wait_for_exit(1m)
      expect saved().ends_with(`{"こ":{"gap":2,"due":20880},"ね":{"gap":2,"due":20880}}}}`)
    }
  })
}

test "a save that failed is made good by the next answer, or on stopping" with scenarios {
  scenarios.run(main.main, autostart: false, () => {
    drill = start_on_one_word()
    set_disk_fault(:full)
    press(drill, "reko\r", "isn't saved")
    expect saved() == `{"readings":{"こ":[],"ね":[]},` + first_schedule

    set_disk_fault(:ok)
    match each("answer", "escape", "interrupt", "hang up") {
      "answer" => press(drill, "\rneko\r", "✓")
      "escape" => drill.type_text("\x1b")
      "interrupt" => drill.type_text("\x03")
      else => drill.signal(:hup)
    }

    wait(10s)
    power_loss()
    expect saved().contains(`"ね":[{"mistaken_for":"れ"}`)
  })
}
