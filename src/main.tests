// These tests run the real main on a simulated machine.
import server/scenarios { becomes_true, run_command, start_command }

fn with_game(scene: fn()) { scenarios.run(main, autostart: false, scene) }

fn transcript(input: [u8], seed: Int = 1) -> Text {
  ran = run_command("--seed {seed}", input: input)
  expect ran.exit_code == 0 and ran.stderr == ""
  ran.stdout
}

const readme: [u8] = embed "../README.md"

test "the example in README.md runs as it's shown" with scenarios {
  text = try readme.utf8()
  (refrain, opening) = ("Hi ri ri o", "Morag has a sweetheart, O")
  expect ["tmp/main --seed 3\n", "`{refrain}`", "`{opening}`"].all(step => text.contains(step))

  (shown, _) = (try text.cut_text("```text\n").1).cut_text("```")
  with_game(() => {
    expect transcript("{refrain}\n{opening}\n", 3).contains("{screen.opening_prompt}\n\n{shown}")
  })
}

test "a verse is followed by the refrain, just as it was typed" with scenarios {
  with_game(() => {
    expect transcript("Hì RI,  o-ho!\nThump the cloth along\n")
      .contains("  Mairi   Thump the cloth along\n  All         Hì RI,  o-ho!\n")
  })
}

test "a miscounted line is explained, and not sung" with scenarios {
  with_game(() => {
    printed = transcript("Hi ro\nThump the cloth along\nOver the sea\n")
    expect printed.contains("That's 4 beats, and the song has 5.\n  over(2) the(1) sea(1)\n")
    expect not printed.contains("Mairi   Over the sea")
  })
}

test "a refrain is asked for again until it has a syllable and names no neighbor" with scenarios {
  with_game(() => {
    ask = "\n{screen.refrain_prompt}\n"
    expect transcript("...\nHi ro, Una\n\nHi ro\n", 7).contains(
      "{ask}A refrain needs at least one syllable to sing.\n"
        + "{ask}Una would never hear the end of it. Keep it nonsense.\n"
        + "{ask}{ask}\n{screen.opening_prompt}\n"
    )
  })
}

test "escape codes and broken text are never printed back" with scenarios {
  with_game(() => {
    printed = transcript(concat(["Hi ", [u8(27)], "[2J ro\n", [u8(255)], "\n"]))
    expect printed.count(screen.unprintable) == 2 and not printed.contains("[2J")
  })
}

test "the game ends when someone leaves, or when the input does" with scenarios {
  with_game(() => {
    expect transcript("Hi ro\nUna is a hag\nUna is a fool\nOne line too many\n")
      .ends_with("the song is over, with a gap at the table.\n")
    expect transcript("").ends_with("{screen.refrain_prompt}\n{screen.broken_off}\n")
  })
}

test "each prompt is printed before its answer is read" with scenarios {
  with_game(() => {
    process = start_command("")
    expect becomes_true(1s, () => process.stdout().ends_with("{screen.refrain_prompt}\n"))
    process.type_text("Hi ro\n")
    expect becomes_true(1s, () => process.stdout().ends_with("{screen.opening_prompt}\n"))
    process.close_input()
    expect process.wait_for_exit(1s) == 0
  })
}

test "commands are obeyed, and never sung" with scenarios {
  with_game(() => {
    printed = transcript("/pass\n/what\nHi ro\n/WHO\nThump the cloth along\n/pass\n/quit\nUna\n")
    expect printed.contains(screen.not_begun) and printed.contains(screen.help)
    expect printed.count("Morag is bold") == 2
    expect printed.contains("\n  Morag   ") and not printed.contains("Mairi   /")
    expect printed.ends_with("beats:\n{screen.broken_off}\n") and not printed.contains("That's 2")
  })
}

test "a bad seed is refused" with scenarios {
  with_game(() => { expect run_command("--seed wool").exit_code == 2 })
}
