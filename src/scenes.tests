// Helpers for the scenes, which are tests that run the real main on a simulated machine.
import json
import extra/tui
import server/scenarios {
  CommandResult, HostProcess, becomes_true, read_file, run_command, start_command, write_file,
}
import ./main
import ./message { Translation }
import ./samples
import ./saved

pub const arguments = "old.json new.json fr.json out.json"

// Runs a scene on a machine that has these catalogs.
pub fn with_files(old_sources: Str, new_sources: Str, existing: Str, scene: fn()) {
  scenarios.run(main.main, autostart: false, () => {
    write_file("old.json", old_sources)
    write_file("new.json", new_sources)
    write_file("fr.json", existing)
    scene()
  })
}

pub fn with_sample_files(scene: fn()) {
  with_files(samples.old_json, samples.new_json, samples.french_json, scene)
}

pub fn screen(process: HostProcess) -> Text {
  var pane = tui.Pane.new(80, 24, 0)
  _ = pane.push(process.terminal_output().bytes)
  pane.frame(0).text()
}

// Types the keys, and waits for the screen to show the text.
pub fn press(process: HostProcess, keys: Str, expected: Str) {
  process.type_text(keys)
  expect becomes_true(5s, () => screen(process).contains(expected))
}

// Opens the review in a terminal, and waits for the screen to show the text.
pub fn start(expected: Str, options: Str = "") -> HostProcess {
  process = start_command("{arguments} {options}", has_terminal: true)
  press(process, "", expected)
  process
}

pub fn quit(process: HostProcess) {
  process.type_text("q")
  expect process.wait_for_exit(5s) == 0
}

pub fn expect_shown(process: HostProcess, texts: [Str]) {
  expect texts.filter(text => not screen(process).contains(text)) == []
}

// The translations that the saved review has for this id.
pub fn saved_translations(id: Str) -> List<Translation> {
  saved.decode(read_file("out.json") else panic("it wasn't saved")).messages[id].translations
}

// Exports, and expects this file, apart from its layout.
pub fn expect_export(expected: Str, options: Str = "") -> CommandResult {
  result = run_command("{arguments} {options} --export fr.new.json")
  expect result.exit_code == 0
  expect read_file("fr.new.json") == json.pretty(expected) + "\n"
  result
}

// Expects an export to `target` to be refused for this reason, and to leave that file as it was.
pub fn expect_refused(target: Str, reason: Str) {
  before = read_file(target)
  result = run_command("{arguments} --export {target}")
  expect result.exit_code == 1 and result.stderr.contains(reason) and result.stdout == ""
  expect read_file(target) == before
}
