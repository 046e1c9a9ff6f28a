// These tests run whole processes on a simulated machine.
import extra/tui
import server/scenarios { HostProcess, becomes_true, power_loss, run_command, start_command, wait }
import ./main

fn screen(process: HostProcess) -> Text {
  var pane = tui.Pane.new(80, 24, 0)
  _ = pane.push(process.terminal_output().bytes)
  pane.frame(0).text()
}

// Types the keys, and waits for the screen to show the text.
fn press(process: HostProcess, keys: Str, expected: Str) {
  process.type_text(keys)
  expect becomes_true(5s, () => screen(process).contains(expected))
}

fn start_drill() -> HostProcess {
  process = start_command("--data mine", has_terminal: true)
  press(process, "", "Read Kana")
  process
}

test "a second drill is refused while the first runs, and spoils nothing" with scenarios {
  scenarios.run(main.main, autostart: false, () => {
    first = start_drill()
    press(first, "\r", "1 sign,")
    second = run_command("--data mine", has_terminal: true)
    expect second.exit_code == 1
    press(first, "\r", "2 signs,")
    first.signal(:kill)
    _ = first.wait_for_exit(1s)
    press(start_drill(), "", "2 signs,")
  })
}

test "what the screen has shown survives a power cut" with scenarios {
  scenarios.run(main.main, autostart: false, () => {
    press(start_drill(), "\r\r", "2 signs,")
    power_loss()
    press(start_drill(), "", "2 signs,")
  })
}

test "whatever fails during a save, the old progress or the new is there" with scenarios {
  scenarios.run(main.main, autostart: false, () => {
    first = start_drill()
    press(first, "\r", "1 sign,")
    simulate(() => {
      first.type_text("\r")
      wait(1s)
    })

    first.signal(:kill)
    _ = first.wait_for_exit(1m)
    shown = screen(start_drill())
    expect shown.contains("1 sign,") or shown.contains("2 signs,")
  })
}
