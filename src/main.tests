// These tests run the real main on a simulated machine.
import server/scenarios { becomes_true, run_command, start_command }
import ./helpers { answer }
import ./narration
import ./players
import ./subjects { Subject }

// Returns all that a game prints, having checked that it ends cleanly.
fn transcript(lines: [Text]) -> Text {
  run = run_command("", input: lines.map(line => "{line}\n").join(""))
  expect run.exit_code == 0 and run.stderr == ""
  run.stdout
}

fn with_game(scene: fn()) { scenarios.run(main, autostart: false, scene) }

test "a stand-in is introduced, understood, banned and struck" with scenarios {
  with_game(() => {
    shown = transcript([
      "My heart is like a potato.",
      "I send you potatoes, and more potatoes.",
      "Are the Potatoes safe?",
    ])

    expect shown.contains("\"potato\" now means LOVE.")
    expect shown.contains("That is: I send you LOVE, and more LOVE.")
    expect shown.contains("bans \"potato\".")
    expect shown.contains("without their jackets")
    expect shown.contains("Are the ████████ safe?")
    expect shown.ends_with("post.\n")
  })
}

test "the player is told why a letter came to nothing" with scenarios {
  with_game(() => {
    expect transcript(["I send you eggs."]).contains("at face value")
    expect transcript(["My love is an egg."]).contains("With a blot in its sentence, \"egg\"")
    expect transcript(["How do you do?"]).contains("Returned")
    expect transcript(["Eggs. Kiss, kiss, kiss."]).contains("to the fire")
  })
}

test "a whole game fits the screen, and reads nothing after its end" with scenarios {
  var game = Game()
  letters = players.play_out(edit game, each(players.Style.all))
  ending = game.ending() else panic("the game was played out")
  with_game(() => {
    shown = transcript(letters + ["One more turnip."])
    expect shown.lines().all(line => line.char_count() <= 78)
    expect shown.replace("\n", " ").contains(narration.closing(ending).join("  "))
    expect shown.ends_with("THE END\n")
    if ending == :engaged { expect not shown.contains("Too few words") }
  })
}

test "commands show the code and the diary, and send nothing" with scenarios {
  with_game(() => {
    shown = transcript([
      "/diary", "I hugged a hen.", "/code", "", "/help", "/hen", "diary", "/quit", "Eggs.",
    ])
    expect shown.contains("nothing to record")
    expect shown.contains("  EMBRACE  hen?\n")
    expect shown.contains("How to go about it")
    expect shown.contains("That isn't a command.")
    expect shown.count("diary: Monday") == 2
    expect shown.count("as it leaves her hands") == 1
    expect shown.lines().all(line => line.char_count() <= 78)
  })
}

test "each letter is answered before the next is typed" with scenarios {
  with_game(() => {
    process = start_command("")
    expect becomes_true(1s, () => process.stdout().ends_with("Your letter:\n"))
    process.type_text("You are like a turnip.\n")
    expect becomes_true(1s, () => process.stdout().contains("Yours respectably"))
    process.close_input()
    expect process.wait_for_exit(1s) == 0
  })
}

test "any bytes at all can be typed" (input: List<u8>) with scenarios {
  with_game(() => {
    expect run_command("", input: concat(["hen ", input])).exit_code == 0
  })
}

test "the command takes no arguments" with scenarios {
  with_game(() => {
    expect run_command("--help").stdout.contains("usage")
    expect run_command("--chaperone").exit_code == 2
  })
}

test "greeting Evelyn by a pet name spoils no other word" {
  var game = Game()
  _ = game.play("You are like a turnip.")
  shown = answer(edit game, "Dear turnip, the hens are well.")
  expect game.post.code.meaning_of(:hen) is none
  expect shown.contains("That is: Dear DARLING, {narration.granted(:pet_name)}")
  expect shown.cut_text("Evelyn's reply").1 is some(reply) and reply.contains(`bans "turnip".`)
  expect shown.contains("goose hen egg")
}

test "a letter can go on to a second introduction, though its first doesn't speak yet" {
  var game = Game()
  shown = answer(edit game, "You are like a turnip. My turnip, I put the spoon to my lips.")
  expect game.post.code.meaning_of(:spoon) == :kiss and game.courtship.granted == 0
  expect shown.contains(`to my lips. * Between you two, "turnip" now means DARLING.`)
  expect shown.contains(`"spoon" now means KISS.`)
}

test "the opening and the help tell of /swap" with scenarios {
  with_game(() => {
    expect transcript([]).count("/swap OLD NEW") == 1
    expect transcript(["/help"]).count("/swap OLD NEW") > 1
    expect transcript(["/hen"]).count("/swap") == 1
  })
}

test "a word of my own is a subject, and the one that it replaced isn't" {
  var game = Game()
  swapped = answer(edit game, "/swap parsnip rose")
  expect swapped.starts_with(
    `"rose" (roses) takes the place of "parsnip". ── Left to mention: 24 of 24`
  )
  expect swapped.contains("Vegetables turnip rose cabbage potato The weather")
  expect swapped.ends_with("or call it dear Your letter:")
  expect answer(edit game, "/diary").contains("nothing to record")

  introduced = answer(edit game, "You are like a rose.")
  expect introduced.contains(`"rose" now means DARLING.`) and introduced.contains("never a rose")

  used = answer(edit game, "How are my ROSES?")
  expect used.contains("That is: How are my DARLINGS? {narration.granted(:pet_name)}")
  expect used.contains("turnip rose?? cabbage")
  expect answer(edit game, "/code").contains("DARLING rose??")

  returned = answer(edit game, "I boiled a parsnip.")
  expect returned.contains("Returned") and returned.contains("/swap")
}

test "a plural is guessed, and can be put right" {
  var game = Game()
  for (typed, shown) in [
    ("/SWAP spoon Daisy", `"daisy" (daisies) takes the place of "spoon".`),
    ("/swap kettles peach", `"peach" (peaches) takes the place of "kettle".`),
    ("/swap hen turkey", `"turkey" (turkeys) takes the place of "hen".`),
    ("/swap potato tomato", `"tomato" (tomatos) takes the place of "potato".`),
    ("/swap tomato tomato tomatoes", `"tomato" (tomatoes) takes the place of "tomato".`),
  ] {
    expect answer(edit game, typed).starts_with(shown)
  }

  expect answer(edit game, "I held the tomatoes.").contains(`"tomato" now means EMBRACE.`)
  expect answer(edit game, "swap egg duck").contains("I have little to report about eggs")
}

test "a word of mine is banned and struck, and its relative's suspicion passes to a new word" {
  var game = Game()
  _ = answer(edit game, "/swap hen mouse mice")
  banned = answer(edit game, "Mouse, mouse, mouse, mouse, mouse, mouse.")
  expect banned.contains(`bans "mouse".`) and banned.contains("goose █████ egg")
  expect banned.contains("I have little to report about ████,")

  diary = answer(edit game, "/diary")
  expect diary.contains("The poulterer has one in his window")
  for word in ["mouse", "mice", "brooding"] { expect not diary.contains(word) }

  expect answer(edit game, "The mouse, the MICE, the mouses, the mousetrap and the hen.")
    .contains("The █████, the ████, the ██████, the mousetrap and the hen.")

  expect game.post.aunt.suspicion_of(:cabbage) == 3
  expect answer(edit game, "/swap mouse duck").starts_with("It's too late")
  expect answer(edit game, "/swap egg mice").starts_with("That word is spoken for.")
  expect answer(edit game, "/swap cabbage leek").starts_with(`"leek" (leeks) takes`)
  expect answer(edit game, "A leek and a leek.").contains("parsnip leek?? potato")
  expect game.post.aunt.suspicion_of(:cabbage) == 11
}

fn expect_refusal(edit game: Game, lines: [Text], message: Str) {
  before = game
  for typed in lines {
    expect (typed, answer(edit game, typed)) == (typed, "{message} Your letter:")
  }

  expect game == before
}

test "a refusal says why, without the prompt" {
  var game = Game()
  expect_refusal(
    edit game,
    ["/swap", "/swap hen", "/swap hen ox", "/swap hen café", "/swap hen cauliflower"],
    "Type /swap OLD NEW, or /swap OLD NEW PLURAL. NEW must be 3 to 10 letters from a to z, and PLURAL 3 to 12.",
  )
  expect_refusal(edit game, ["/swap rose kiss"], "That isn't on the list.")
  expect_refusal(
    edit game,
    ["/swap hen kiss", "/swap hen dove loves"],
    "Aunt Honoria will not hear of it.",
  )

  taken = "egg geese gate rib pillow soup held the like thou diary"
  expect_refusal(
    edit game,
    taken.words().map(word => "/swap hen {word}"),
    "That word is spoken for.",
  )

  _ = game.play("I boiled a parsnip.")
  expect_refusal(edit game, ["/swap parsnip kiss"], "It's too late to change that one.")
}

test "half of \"o'clock\" or of \"haven't\" is spoken for, but a longer word isn't" {
  var game = Game()
  expect_refusal(
    edit game,
    ["clock", "can", "don", "haven", "won", "watch clock"].map(new => "/swap hen {new}"),
    "That word is spoken for.",
  )
  expect answer(edit game, "/swap hen candle").starts_with(`"candle" (candles) takes the place`)
}

test "an original comes back with its own plural" {
  var game = Game()
  _ = answer(edit game, "/swap goose duck")
  expect answer(edit game, each("/swap ducks goose", "/swap duck goose ganders"))
    .starts_with(`"goose" (geese) takes the place of "duck".`)
}

test "Evelyn's welcome keeps clear of my word" {
  var game = Game()
  _ = answer(edit game, "/swap parsnip thing")
  reply = game.play("You are like a turnip.").reply else panic("Evelyn didn't reply")
  expect game.post.code.meaning_of(:turnip) == :darling
  expect reply.inspection.page.text()
    == "If I am to be your turnip, then you must be mine. It is only fair. Yours respectably, Evelyn."
}

test "the prompt after a swap has the warning that too few words are left" {
  var game = Game()
  _ = game.play(Subject.all.first_items(19).map(each => "I held the {each.name}.").join(" "))
  expect answer(edit game, "/swap hen duck").ends_with("left for an engagement. Your letter:")
}

// test/run.sh plays these through the built program.
const winning_letters: Str = embed "../test/winning_letters.txt"

test "the winning game goes the same way with an onion for the turnip" {
  var plain = Game(), game = Game(), orders = List<Text>()
  _ = answer(edit game, "/swap turnip onion")
  for at, typed in winning_letters.lines() {
    _ = plain.play(typed)
    shown = answer(edit game, typed.replace("turnip", "onion"))
    expect game.courtship == plain.courtship and game.post.aunt == plain.post.aunt
    if at == 0 {
      expect shown.contains("never an onion") and shown.contains("never a DARLING")
      expect shown.contains("To order from Tubb's: onions,")
    }

    if game.post.aunt.has_banned(:turnip) {
      orders.append(game.diary.entries[at].paragraphs.filter(text => text.starts_with("To order")))
    }
  }

  expect game.ending() == :engaged and not orders.is_empty()
  for words in ["onions", "turnips", "the round ones"] {
    expect not orders.join(" ").contains(words)
  }
}
