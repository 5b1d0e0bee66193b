// The command line, and the files and terminals that the program refuses.
import server/scenarios {
  CommandResult, HostProcess, becomes_true, main_host, power_loss, read_file, remove_file,
  run_command, set_disk_fault, start_command, wait, write_file,
}
import ./samples
import ./scenes {
  arguments, expect_export, expect_refused, expect_shown, press, quit, screen, start, with_files,
  with_sample_files,
}

test "an output that isn't a saved review is left alone" with scenarios {
  with_sample_files(() => {
    result = run_command("old.json new.json fr.json fr.json")
    expect result.exit_code == 1 and result.stderr.contains("isn't a saved review")
    expect read_file("fr.json") == samples.french_json
  })
}

test "a file that's missing or damaged is named" with scenarios {
  with_sample_files(() => {
    expect run_command("old.json typo.json fr.json out.json") == CommandResult {
      exit_code: 1,
      stderr: "restale: can't read \"typo.json\": no such file or folder\n",
    }

    write_file("fr.json", `{"save": 1}`)
    damaged = run_command(arguments)
    expect damaged.exit_code == 1 and damaged.stderr.contains("fr.json")
  })
}

test "a file that gives an id twice, or a number for a text, is named with the id" with scenarios {
  name = each("old.json", "new.json", "fr.json")
  (contents, reason) = each(
    (`{"a.b":"x","a":{"b":"y"}}`, "it gives a.b twice"),
    (`{"menu":{"size":3}}`, "it has a number, a boolean or null for menu.size"),
  )
  with_sample_files(() => {
    write_file(name, contents)
    expect run_command(arguments) == CommandResult {
      exit_code: 1,
      stderr: "restale: {name} isn't a JSON object of ids and texts: {reason}\n",
    }
  })
}

test "it says so if there's no terminal" with scenarios {
  with_sample_files(() => {
    result = run_command(arguments)
    expect result.exit_code == 1 and result.stderr.contains("can't use the terminal")
  })
}

test "an unknown form, or a list without other, is a wrong command line" with scenarios {
  with_sample_files(() => {
    result = run_command("{arguments} --plurals {each("one,few", "un,other")}")
    expect result.exit_code == 2 and result.stderr.contains("--plurals")
  })
}
