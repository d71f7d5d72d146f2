// When a file is written, and what happens if the disk, an editor or another run gets in the way.
import server/scenarios {
  CommandResult, becomes_true, main_host, read_file, run_command, start_command, write_file,
}
import ../main { good_summary, with_tool }
import ./helpers { mended, moved, pair, twins, twins_question }

test "a file with nothing to change isn't written" with scenarios {
  with_tool(() => {
    before = main_host().edit_disk(disk => disk.changes_tried)
    expect run_command("--fix good.po") == CommandResult { stdout: good_summary }
    expect main_host().edit_disk(disk => disk.changes_tried) == before
  })
}

test "a damaged catalog isn't written, and the other files go on" with scenarios {
  damaged = "#, c-format\n" + pair("%d files in %s", "In %s: %d Dateien") + "\nmsgid \"Open\n"
  with_tool(() => {
    write_file("de.po", damaged)
    write_file("fr.po", "#, c-format\n" + pair("%d files in %s", "Dans %s : %d fichiers"))
    expect run_command("--fix de.po fr.po") == CommandResult {
      exit_code: 2,
      stdout: "fr.po:3: fixed: \"Dans %2$s : %1$d fichiers\"\n\nfr.po: 1 passed, 0 failed\n",
      stderr: "placeholders: de.po:5: this string has no closing quote\n",
    }

    expect read_file("de.po") == damaged
    expect read_file("fr.po")
      == "#, c-format\n" + pair("%d files in %s", "Dans %2$s : %1$d fichiers")
  })
}

test "a file that can't be saved gets no report, and the other files go on" with scenarios {
  with_tool(() => {
    write_file("de.po", moved)
    main_host().edit_disk(disk => { disk.free_bytes = 0 })
    expect run_command("--fix de.po good.po") == CommandResult {
      exit_code: 2,
      stdout: good_summary,
      stderr: "placeholders: de.po: the disk is full; nothing was saved\n",
    }

    expect read_file("de.po") == moved
  })
}

const mended_output = "de.po:2: fixed: \"%2$s: %1$d\"\n\nde.po: 1 passed, 0 failed\n"

test "whichever step of a save fails, it's reported as fixed just if it was changed"
    with scenarios {
  step = each(0..=20)
  with_tool(() => {
    write_file("de.po", moved)
    main_host().edit_disk(disk => { disk.failing_changes = [step] })
    outcome = run_command("--fix de.po")
    if read_file("de.po") == moved {
      expect outcome.exit_code == 2 and outcome.stdout == ""
      expect outcome.stderr.ends_with("; nothing was saved\n")
    } else {
      expect read_file("de.po") == mended
      expect outcome.exit_code == 0 and outcome.stdout == mended_output
    }

    if step == 20 { expect outcome.stderr == "" }  // So no step was left out.
  })
}

test "if a failed save can't be undone either, she's told" with scenarios {
  with_tool(() => {
    write_file("de.po", moved)
    main_host().edit_disk(disk => { disk.syncs_before_failure = 1 })
    expect run_command("--fix de.po") == CommandResult {
      exit_code: 2,
      stderr: "placeholders: de.po: the system reported an error; it may hold the new numbers anyway\n",
    }

    expect read_file("de.po") == mended
  })
}

test "a file is saved whole or not at all" with scenarios {
  with_tool(() => {
    write_file("de.po", moved + moved)

    // A second run may find nothing to write. If the power then fails, she has her old file back.
    scenarios.check_all_or_nothing("--fix de.po", second_run_lasts: false)
  })
}

test "of two runs at once, one saves the file and the other gives way" with scenarios {
  with_tool(() => {
    write_file("de.po", moved)
    scenarios.check_concurrent("--fix de.po", "--fix de.po", busy: ["changed"])
  })
}

test "a file that she edits or removes while she's asked is left as it is" with scenarios {
  (answer, is_removed) = (each("2 1\n", "\n"), each(false, true))
  edited: Text? = if is_removed { none } else { twins + pair("%d", "%s") }
  with_tool(() => {
    write_file("de.po", twins)
    process = start_command("--ask de.po good.po")
    expect becomes_true(1s, () => process.stdout() == twins_question("de.po:2"))
    if edited is some(text) { write_file("de.po", text) } else { scenarios.remove_file("de.po") }

    process.type_text(answer)
    expect process.wait_for_exit(1m) == 2
    expect process.stdout() == twins_question("de.po:2") + "\n" + good_summary
    expect process.stderr()
      == "placeholders: de.po: it has changed since it was read; nothing was saved\n"
    expect read_file("de.po") == edited
  })
}

test "nothing is saved if she can't see the question" with scenarios {
  with_tool(() => {
    write_file("de.po", moved + twins)
    process = start_command("--ask de.po", piped_input: "2 1\n")
    process.close_output()
    expect process.wait_for_exit(1m) == 3
    expect read_file("de.po") == moved + twins
  })
}
