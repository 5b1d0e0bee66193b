// When the review is saved, and what happens when she leaves.
import server/scenarios {
  HostProcess, becomes_true, power_loss, read_file, remove_file, set_disk_fault, wait, write_file,
}
import unix
import ./message { Translation }
import ./samples
import ./saved { Saved }
import ./scenes {
  expect_export, press, quit, saved_translations, screen, start, with_files, with_sample_files,
}

fn saved_count() -> Int? { saved.decode(try read_file("out.json")).words_waiting }

// Runs a scene once her approval of "Ouvrir" has been saved. It also gets the review as it was
// before that.
fn after_saving_ouvrir(scene: fn(HostProcess, Text)) {
  with_files(`{"a":"Save"}`, `{"a":"Save","b":"Open"}`, `{"a":"Enregistrer"}`, () => {
    process = start("1 word waiting")
    press(process, "s", "Saved")
    earlier = read_file("out.json") else panic("it wasn't saved")
    press(process, "eOuvrir\r", "Approved b")
    wait(2s)
    scene(process, earlier)
  })
}

// Saving.

test "a review is saved and resumed, and the files that were loaded don't change" with scenarios {
  with_sample_files(() => {
    first = start("14 words waiting")
    press(first, "1\rd", "8 words waiting")
    press(first, "s", "Saved out.json. 8 words waiting in 3 messages.")
    quit(first)
    expect saved_count() == 8

    second = start("colour (stale)")
    press(second, "k1\r", "greeting (deferred)")
    quit(second)
    expect saved_count() == 2
    expect second.terminal_output().contains("Saved out.json. 2 words waiting in 1 message.")
    expect read_file("old.json") == samples.old_json and read_file("new.json") == samples.new_json
    expect read_file("fr.json") == samples.french_json
  })
}

test "a look that changes nothing is saved only if she asks" with scenarios {
  with_sample_files(() => {
    quit(start("14 words waiting"))
    expect saved_count() is none
    press(start("14 words waiting"), "s", "Saved")
    expect saved_count() == 14
  })
}

test "keeping an existing translation saves it as hers, until she undoes that" with scenarios {
  existing = Translation { source: "Save", text: "Enregistrer", is_from_existing: true }
  with_files(`{"a":"Save"}`, `{"a":"Save"}`, `{"a":"Enregistrer"}`, () => {
    process = start("a (approved)")
    press(process, "ks", "Saved")
    expect saved_translations("a")
      == [existing, Translation { ..existing, is_from_existing: false }]
    press(process, "u", "Took back the decision on a.")
    quit(process)
    expect saved_translations("a") == [existing]
  })
}

test "a decision, or its undoing, outlasts a power cut a moment later" with scenarios {
  with_sample_files(() => {
    process = start("14 words waiting")
    press(process, "1\r", "8 words waiting")
    expect becomes_true(2s, () => saved_count() == 8)
    press(process, "u", "14 words waiting")
    wait(2s)
    power_loss()
    expect saved_count() == 14
  })
}

test "a save that she asked for is tried again, even if she has decided nothing" with scenarios {
  with_sample_files(() => {
    process = start("14 words waiting")
    set_disk_fault(:full)
    press(process, "sq", "Not saved")
    set_disk_fault(:ok)
    expect becomes_true(5s, () => saved_count() == 14)
    quit(process)
  })
}

test "of two sessions that save at once, one is told, and its approvals are printed"
    with scenarios {
  with_sample_files(() => {
    sessions = [start("14 words waiting"), start("14 words waiting")]
    for number, session in sessions { session.type_text("e version{number}\rs") }
    expect becomes_true(5s, () => sessions.any(session => screen(session).contains("Not saved")))
    refused = if screen(sessions[0]).contains("Not saved") { 0 } else { 1 }

    quit(sessions[1 - refused])
    sessions[refused].type_text("\x03")
    expect sessions[refused].wait_for_exit(5s) == 1
    expect sessions[refused].terminal_output().contains("jours. version{refused}\"")
    expect read_file("out.json") is some(file) and file.contains("version{1 - refused}")
  })
}

// Leaving.

test "her decisions are saved at Ctrl-C or a signal" with scenarios {
  signal: unix.SignalKind? = each(none, :term, :hup)
  with_sample_files(() => {
    process = start("14 words waiting")
    press(process, "1\r", "8 words waiting")
    if signal is some(kind) { process.signal(kind) } else { process.type_text("\x03") }
    expect process.wait_for_exit(5s) is some(code) and code > 128
    expect saved_count() == 8
  })
}

test "if she has decided nothing, leaving says so, even after a save" with scenarios {
  asks_to_save = each(false, true)
  with_files(`{}`, `{"a":"Save"}`, `{"a":"Enregistrer"}`, () => {
    process = start("a (stale)")
    if asks_to_save { press(process, "s", "Saved") }
    quit(process)
    expect screen(process).trim() == "No changes. 1 word waiting in 1 message."
    expect (read_file("out.json") is not none) == asks_to_save
  })
}

test "a save that she asked for, and that failed, is made and reported on leaving" with scenarios {
  with_sample_files(() => {
    process = start("14 words waiting")
    set_disk_fault(:full)
    press(process, "s", "Not saved")
    set_disk_fault(:ok)
    process.type_text("\x03")
    expect process.wait_for_exit(5s) == 130 and saved_count() == 14
    expect screen(process).trim() == "Saved out.json. 14 words waiting in 4 messages."
  })
}

test "q doesn't leave while the disk is failing, and saving recovers with it" with scenarios {
  fault: scenarios.DiskFault = each(:full, :error, :error_after(1))
  with_sample_files(() => {
    process = start("14 words waiting")
    set_disk_fault(fault)
    press(process, "1\rq", "Not saved")
    press(process, "dk", "5 words waiting")
    set_disk_fault(:ok)
    expect becomes_true(5s, () => not screen(process).contains("Not saved"))
    quit(process)
    expect saved_count() == 5
  })
}

test "q leaves on a full disk if the file already has her work" with scenarios {
  after_saving_ouvrir((process, _) => {
    set_disk_fault(:full, optional: true)
    quit(process)
    expect screen(process).contains("Saved out.json")
  })
}

test "if an earlier review is put back, q stays and Ctrl-C prints her approvals" with scenarios {
  tries_q = each(true, false)
  after_saving_ouvrir((process, earlier) => {
    write_file("out.json", earlier)
    if tries_q { press(process, "q", "Not saved") }
    process.type_text("\x03")
    expect process.wait_for_exit(5s) == 1 and screen(process).contains(`"text": "Ouvrir"`)
    expect read_file("out.json") == earlier
  })
}

test "a review that was removed is written again at q" with scenarios {
  after_saving_ouvrir((process, _) => {
    remove_file("out.json")
    quit(process)
    _ = expect_export(`{"a":"Enregistrer","b":"Ouvrir"}`)
  })
}

table Work            | keys: Str    | has_saved: Bool | has_approval: Bool {
  looks               | "\x1b[B"     | false           | false
  saves               | "s"          | true            | false
  approves            | "eOuvrir\r"  | true            | true
  approves_and_saves  | "eOuvrir\rs" | true            | true
  approves_and_undoes | "eOuvrir\ru" | true            | false
}

type Mishap = nothing | removed | replaced(Text)

test "however she leaves, the file has her work, or else she's told and it's printed"
    with scenarios {
  work = each(Work.all)
  mishap: Mishap = each(:nothing, :removed, :replaced(Saved.empty().encode()), :replaced(""))
  (keys, signal): (Str, unix.SignalKind?) =
    each(("q", none), ("\x03", none), ("", :term), ("", :hup))
  with_files(`{"a":"Save"}`, `{"a":"Save","b":"Open"}`, `{"a":"Enregistrer"}`, () => {
    process = start("1 word waiting")
    process.type_text(work.keys)
    wait(2s)
    her_work = read_file("out.json")
    expect (her_work is not none) == work.has_saved
    expect (her_work?.contains("Ouvrir") == true) == work.has_approval
    if mishap is :removed and work.has_saved { remove_file("out.json") }
    if mishap is :replaced(contents) { write_file("out.json", contents) }

    is_refused = work.has_saved and mishap is :replaced(_)
    if signal is some(kind) { process.signal(kind) } else { process.type_text(keys) }
    if is_refused and keys == "q" {
      press(process, "", "Not saved")
      expect not screen(process).contains("Saved")
      process.type_text("\x03")
    }

    code = process.wait_for_exit(5s) else panic("it didn't leave")
    if signal is none {
      expect code == if is_refused { 1 } else if keys == "q" { 0 } else { 130 }
    }

    expect read_file("out.json") == if mishap is :replaced(contents) { contents } else { her_work }
    expect screen(process).contains("Ouvrir") == (is_refused and work.has_approval)
    if is_refused or not work.has_saved { expect not screen(process).contains("Saved") }
  })
}
