// Plays the built program, PROGRAM, on a terminal of its own: README.md's first house, then every
// house of the first village, by following the last hint, and the fullest slate on its last street.
// Then, in hard mode, the last street of the village with the largest number.
import exec
import net
import tasks
import extra/tui

// Plays the program's output on `screen`, which is a terminal emulator, until that shows `text`.
fn wait_for(terminal: net.Conn, edit screen: tui.Pane, text: Str) {
  while not screen.frame(0).text().contains(text) {
    output = tasks.limit_waits(20s, () => terminal.next()) catch _ { none }
    _ = screen.push(output else panic("it didn't show {text}, but {screen.frame(0).text()}"))
  }
}

fn press(terminal: net.Conn, edit screen: tui.Pane, keys: Str, expected: Str) {
  terminal.add(keys.bytes)
  wait_for(terminal, edit screen, expected)
}

// The hint lists the name's forms, and the modern one is the last word before its instruction.
fn hinted_name(screen: tui.Pane) -> Text {
  text = screen.frame(0).text()
  panel = text.lines().filter_map(line => line.split_text("│").get(1)).join(" ")
  panel.cut_text("Type the last").0.words().last() else panic("there's no hint")
}

// Adds six of the longest lines to the seven of the notebook, and then finds the missing change.
fn fill_slate(terminal: net.Conn, edit screen: tui.Pane) {
  line = "a, e, i, o, u, b, d, g, l, m, n become e, i, o, u, a, d, g, b, m, n, l"
  press(terminal, edit screen, "=", "28 of 33 examples fit")
  press(terminal, edit screen, "a{line}\r".repeat(6) + "a", "You can have up to 6 lines")
  wait_for(terminal, edit screen, "13.* {line}")
  press(terminal, edit screen, "xxxxxxal becomes n before a consonant\r", "32 of 33 examples fit")
  press(terminal, edit screen, "uuuuu", "33 of 33 examples fit")
  press(terminal, edit screen, "\x1b", "Enter go to the houses")
}

// Runs the command, hands its terminal to `play`, and then leaves. `bookmark` is what it should
// print.
fn session<E>(command: exec.Command, bookmark: Str, play: fn(net.Conn, edit tui.Pane) fails E) {
  options = exec.Start {
    input: :terminal,
    output: :terminal,
    rows: 24,
    columns: 80,
    input_permit: exec.any_input(),
  }

  :started(child) = exec.start(command, options) else panic("it didn't start")
  terminal = Exec.stream(child, :input) else panic("it has no terminal")
  var screen = tui.Pane.new(80, 24, 0)
  play(terminal, edit screen)
  press(terminal, edit screen, "\x1b", "Leave the village?")
  press(terminal, edit screen, "y", bookmark)

  // Read to the end, since it can't end while the terminal's buffer is full.
  while tasks.limit_waits(10s, () => terminal.next()) is not none {}
  if not exec.wait_for_end(child) is :exited(0) { panic("it didn't end cleanly") }
}

fn claim_houses(terminal: net.Conn, edit screen: tui.Pane, houses: Int) {
  for _ in 0..houses {
    press(terminal, edit screen, "\r", "Enter call")
    press(terminal, edit screen, "???", "Type the last of these.")
    press(terminal, edit screen, "{hinted_name(screen)}\r", "Enter go on")
  }
}

fn follow_the_readme(terminal: net.Conn, edit screen: tui.Pane) {
  wait_for(terminal, edit screen, "The drought")
  press(terminal, edit screen, "\r\r", "║  kiska  ║")
  wait_for(terminal, edit screen, "kuyur  → kuyur  sheep    kekaim → kekaim stone")
  press(terminal, edit screen, "cisca\r", "Look again at kekaim → kekaim")
  press(terminal, edit screen, "\x7f\x7fka\r", "ciska ✓")
  press(terminal, edit screen, "=ak becomes c before i\r", "5 of 5 examples fit")
  press(terminal, edit screen, "\x1b", "Enter go on")
}

fn main() {
  program = Env.get("PROGRAM") else panic("PROGRAM isn't set")
  session("{program}", "--village 1 --street 1", (terminal, edit screen) => {
    follow_the_readme(terminal, edit screen)
  })

  session("{program}", "--village 2 --street 1", (terminal, edit screen) => {
    wait_for(terminal, edit screen, "The drought")
    for depth, houses in [3, 4, 4, 4, 3, 3] {
      press(terminal, edit screen, "\r", "Enter go to the houses")
      if depth == 5 { fill_slate(terminal, edit screen) }
      claim_houses(terminal, edit screen, houses)
    }

    press(terminal, edit screen, "\r", "Everyone is home")
  })

  last_street: exec.Command = "{program} --hard --village 9223372036854775807 --street 6"
  session(last_street, "--village 1 --street 1 --hard", (terminal, edit screen) => {
    wait_for(terminal, edit screen, "Village 9223372036854775807 · street 6 of 6 · hard")
    claim_houses(terminal, edit screen, 3)
    press(terminal, edit screen, "\r", "Everyone is home")
    press(terminal, edit screen, "\r", "Village 1 · street 1 of 6 · hard")
  })

  help = exec.output("{program} --help", timeout: 20s)
  if not help.contains("--hard       leave out each street's last example") {
    panic("it said {help}")
  }
}
