// These tests run the real main on a simulated machine.
import extra/tui
import server/scenarios {
  CommandResult, HostProcess, becomes_true, run_command, start_command, write_file,
}
import ./samples

const arguments = "old.json new.json fr.json"

// Runs a scene on a machine that has the sample's files.
fn with_sample_files(scene: fn()) {
  scenarios.run(main, autostart: false, () => {
    write_file("old.json", samples.old_json)
    write_file("new.json", samples.new_json)
    write_file("fr.json", samples.french_json)
    scene()
  })
}

fn screen(process: HostProcess) -> Text {
  var pane = tui.Pane.new(80, 24, 0)
  _ = pane.push(process.terminal_output().bytes)
  pane.frame(0).text()
}

// Types the keys, and waits for the screen to show the text.
fn press(process: HostProcess, keys: Str, expected: Str) {
  process.type_text(keys)
  expect becomes_true(5s, () => screen(process).contains(expected))
}

fn start(expected: Str) -> HostProcess {
  process = start_command(arguments, has_terminal: true)
  press(process, "", expected)
  process
}

test "q quits, and Ctrl-C isn't a success" with scenarios {
  (key, exit_code) = each(("q", 0), ("\x03", 130))
  with_sample_files(() => {
    process = start("14 words waiting")
    process.type_text(key)
    expect process.wait_for_exit(5s) == exit_code
  })
}

test "a file that's missing or damaged is named" with scenarios {
  with_sample_files(() => {
    expect run_command("old.json typo.json fr.json") == CommandResult {
      exit_code: 1,
      stderr: "restale: can't read \"typo.json\": no such file or folder\n",
    }

    write_file("fr.json", `{"save": 1}`)
    damaged = run_command(arguments)
    expect damaged.exit_code == 1 and damaged.stderr.contains("fr.json")
  })
}

test "it says so if there's no terminal" with scenarios {
  with_sample_files(() => {
    result = run_command(arguments)
    expect result.exit_code == 1 and result.stderr.contains("can't use the terminal")
  })
}
