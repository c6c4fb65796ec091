// These tests run the real main on a simulated machine.
import server/scenarios { becomes_true, run_command, start_command }
import ./narration
import ./players

// Returns all that a game prints, having checked that it ends cleanly.
fn transcript(lines: [Text]) -> Text {
  run = run_command("", input: lines.map(line => "{line}\n").join(""))
  expect run.exit_code == 0 and run.stderr == ""
  run.stdout
}

fn with_game(scene: fn()) { scenarios.run(main, autostart: false, scene) }

test "a stand-in is introduced, understood, banned and struck" with scenarios {
  with_game(() => {
    shown = transcript([
      "My heart is like a potato.",
      "I send you potatoes, and more potatoes.",
      "Are the Potatoes safe?",
    ])

    expect shown.contains("\"potato\" now means LOVE.")
    expect shown.contains("That is: I send you LOVE, and more LOVE.")
    expect shown.contains("bans \"potato\".")
    expect shown.contains("without their jackets")
    expect shown.contains("Are the ████████ safe?")
    expect shown.ends_with("post.\n")
  })
}

test "the player is told why a letter came to nothing" with scenarios {
  with_game(() => {
    expect transcript(["I send you eggs."]).contains("at face value")
    expect transcript(["My love is an egg."]).contains("With a blot in its sentence, \"egg\"")
    expect transcript(["How do you do?"]).contains("Returned")
    expect transcript(["Eggs. Kiss, kiss, kiss."]).contains("to the fire")
  })
}

test "a whole game fits the screen, and reads nothing after its end" with scenarios {
  var game = Game()
  letters = players.play_out(edit game, each(players.Style.all))
  ending = game.ending() else panic("the game was played out")
  with_game(() => {
    shown = transcript(letters + ["One more turnip."])
    expect shown.lines().all(line => line.char_count() <= 78)
    expect shown.replace("\n", " ").contains(narration.closing(ending).join("  "))
    expect shown.ends_with("THE END\n")
    if ending == :engaged { expect not shown.contains("Too few words") }
  })
}

test "commands show the code and the diary, and send nothing" with scenarios {
  with_game(() => {
    shown = transcript([
      "/diary", "I hugged a hen.", "/code", "", "/help", "/hen", "diary", "/quit", "Eggs.",
    ])
    expect shown.contains("nothing to record")
    expect shown.contains("  EMBRACE  hen?\n")
    expect shown.contains("How to go about it")
    expect shown.contains("That isn't a command.")
    expect shown.count("diary: Monday") == 2
    expect shown.count("as it leaves her hands") == 1
    expect shown.lines().all(line => line.char_count() <= 78)
  })
}

test "each letter is answered before the next is typed" with scenarios {
  with_game(() => {
    process = start_command("")
    expect becomes_true(1s, () => process.stdout().ends_with("Your letter:\n"))
    process.type_text("You are like a turnip.\n")
    expect becomes_true(1s, () => process.stdout().contains("Yours respectably"))
    process.close_input()
    expect process.wait_for_exit(1s) == 0
  })
}

test "any bytes at all can be typed" (input: List<u8>) with scenarios {
  with_game(() => {
    expect run_command("", input: concat(["hen ", input])).exit_code == 0
  })
}

test "the command takes no arguments" with scenarios {
  with_game(() => {
    expect run_command("--help").stdout.contains("usage")
    expect run_command("--chaperone").exit_code == 2
  })
}

test "the opening and the help tell of /swap" with scenarios {
  with_game(() => {
    expect transcript([]).count("/swap OLD NEW") == 1
    expect transcript(["/help"]).count("/swap OLD NEW") > 1
    expect transcript(["/hen"]).count("/swap") == 1
  })
}
