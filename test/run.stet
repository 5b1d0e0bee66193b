// Types into the built program, PROGRAM, on a terminal of its own, and checks what it saves.
import exec
import io
import net
import settings
import tasks
import extra/tui

// Plays the program's output on `screen`, which is a terminal emulator, until that shows `text`.
fn wait_for(terminal: net.Conn, edit screen: tui.Pane, text: Str) {
  while not screen.frame(0).text().contains(text) {
    output = tasks.limit_waits(30s, () => terminal.next()) catch _ { none }
    _ = screen.push(output else panic("it didn't show {text}, but {screen.frame(0).text()}"))
  }
}

fn main() {
  io.save("old.json", `{"trial": "It ends in 14 days, {name}."}`)
  io.save("new.json", `{"trial": "It ends in 30 days, {name}."}`)
  io.save("fr.json", `{"trial": "Il finit dans 14 jours, {name}."}`)

  program = settings.program("PROGRAM") else panic("PROGRAM isn't set")
  options = exec.Start {
    input: :terminal,
    output: :terminal,
    rows: 24,
    columns: 80,
    input_permit: exec.any_input(),
  }

  started = exec.start("{program} old.json new.json fr.json out.json", options)
  :started(child) = started else panic("it didn't start")
  terminal = Exec.stream(child, :input) else panic("it has no terminal")
  var screen = tui.Pane.new(80, 24, 0)
  wait_for(terminal, edit screen, "5 words waiting")
  terminal.add("1\r".bytes)
  wait_for(terminal, edit screen, "Nothing is waiting")
  terminal.add("q".bytes)

  // Read to the end, since it can't end while the terminal's buffer is full.
  while tasks.limit_waits(30s, () => terminal.next()) is not none {}
  if not exec.wait_for_end(child) is :exited(0) { panic("it didn't end cleanly") }
  if not io.read_text("out.json").contains("dans 30 jours") { panic("it didn't save the approval") }
}
