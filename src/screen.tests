// The proofs stop at a Round. These check that the screen shows just what's in one.
import sim
import ./chaperone { Chaperone }
import ./helpers { answer, on_one_line, wearing_out }
import ./players

// All that's between this heading and the next, on one line.
fn Screen.section(self, title: Str) -> Text? {
  start = try @lines.find_where(line => line.starts_with("── {title}"))
  rest = @lines[start + 1..]
  on_one_line(rest[..rest.find_where(line => line.starts_with("── ")) else rest.size].join(" "))
}

fn account_of(delivery: Delivery, remark: Text? = none, postscript: Letter? = none) -> Text {
  var text = delivery.inspection.page.text()
  if postscript is some(added) { text.add(" {added.text()}") }
  if delivery.gloss is some(gloss) { text.add(" That is: {gloss}") }
  text.add(match delivery.inspection.verdict {
    :passed => ""
    :returned => " * Returned: it mentions nothing on Aunt Honoria's list of subjects. To trade a subject for a word of your own, type /swap OLD NEW."
    :burned => " * Aunt Honoria carries this one to the fire with the tongs."
  })

  for new in delivery.learned {
    text.add(
      " * Between you two, \"{new.subject.name}\" now means {new.meaning.name.upper_ascii()}."
    )
  }

  if remark is some(note) { text.add(" * {note}") }
  for ban in delivery.inspection.findings.bans {
    text.add(" * Aunt Honoria blushes, and bans \"{ban.subject.name}\"")
    text.add(
      if ban.through is some(other) { ", for being too near \"{other.name}\"." } else { "." }
    )
  }

  text
}

fn table_of(aunt: Chaperone) -> Text {
  var text = ""
  for at, subject in Subject.all {
    if at % 4 == 0 { text.add("{subject.topic.title} ") }
    marks = aunt.suspicion_of(subject) / 5
    text.add(
      if marks < 3 { subject.name + "?".repeat(marks) } else { "█".repeat(subject.name.size) }
    )
    text.add(" ")
  }

  on_one_line(text)
}

fn draw_letter() -> Text {
  phrases: List<Text> = ["you are like", "my heart", "I miss", "lips", "kiss", ".", ".", ".", "3"]
  List
    .filled_by(Sim.below(20), _ => {
      subject = sim.one_of(Subject.all)
      sim.one_of(phrases + ["a {subject.name}", "{subject.name}'s", subject.plural.upper_ascii()])
    })
    .join(" ")
}

type Rounds = Int where 1 <= it <= 20

test "each letter is shown as it was delivered, and each subject as it stands" (rounds: Rounds) {
  var game = Game()
  for _ in 0..rounds {
    round = game.play(draw_letter())
    var screen = Screen()
    screen.round(round, game)

    var mine = account_of(round.sent, disappointment(round.sent, game.post))
    if round.granted is some(wish) { mine.add(" {narration.granted(wish)}") }
    expect screen.section("Your letter") == on_one_line(mine)
    expect screen.section("Evelyn's reply")
      == round.reply.map(reply => on_one_line(account_of(reply, postscript: round.postscript)))

    if game.ending() is not none { break }
    left = Subject.all.count(subject => game.post.aunt.suspicion_of(subject) < 15)
    prompt = if game.courtship.wish() is some(wish) {
      "Evelyn hopes {wish.hope}"
    } else {
      "You are engaged."
    }

    expect screen.section("Left to mention: {left} of 24") is some(shown)
      and shown.starts_with("{table_of(game.post.aunt)} {prompt}")
  }
}

fn remark_on(typed: Str) -> Text? {
  var game = Game()
  _ = game.play("You are a hen.")
  sent = game.play(typed).sent
  disappointment(sent, game.post)
}

test remark_on {
  "An egg."                   => "Evelyn takes this at face value."
  "A hen. Kiss an egg."       => "With a blot in its sentence, \"egg\" is left meaning only itself."
  "A hen."                    => none
  "Kiss a hen. An egg."       => none
  "I miss an egg."            => none
  "An egg. Kiss, kiss, kiss." => none
}

test "the code lists a meaning's own stand-ins, until they're banned" {
  var game = Game()
  _ = game.play("You are a hen. You are a spoon. I held a cloud.")
  _ = game.play("Hen, hen, hen, hen.")
  var screen = Screen()
  screen.code(game.post)
  expect screen.lines.filter(line => not line.contains("needs a word"))[2..]
    == ["  DARLING  spoon?", "  EMBRACE  cloud?"]
}

const warning = "Too few words are left for an engagement."

// A letter that makes each of the first subjects mean EMBRACE.
fn holding(count: Size) -> Text {
  Subject.all.first_items(count).map(subject => "I held the {subject.name}.").join(" ")
}

fn code_shown(game: Game) -> Text {
  var screen = Screen()
  screen.code(game.post)
  screen.section("Between you two") else panic("the code has no heading")
}

test "with every subject taken, the screen doesn't ask for a word" {
  var game = Game()
  shown = answer(edit game, holding(24))
  expect shown.ends_with("send: DARLING no word is left for it {warning} Your letter:")
  expect not shown.contains("needs a word")

  expect code_shown(game).replace("?", "")
    == [
      "DARLING no word is left for it",
      "LONGING no word is left for it",
      "LOVE no word is left for it",
      "KISS no word is left for it",
      "EMBRACE {Subject.all.map(subject => "{subject.name}").join(", ")}",
      "TRYST no word is left for it",
      "WEDDING no word is left for it",
    ].join(" ")
}

test "the warning comes when five subjects are free for six meanings" {
  var game = Game()
  advice = "DARLING needs a word: compare Evelyn to something, or call it dear"
  expect answer(edit game, holding(18)).ends_with("{advice} Your letter:")
  expect answer(edit game, "I held the hassock.").ends_with("{advice} {warning} Your letter:")
}

test "a wish can still be granted after the warning" {
  var game = Game()
  for typed in [holding(19), "You are like a hen.", "How is my hen?"] {
    expect answer(edit game, typed).contains(warning)
  }

  expect game.courtship.granted == 1
}

// The rest is a plain model of the counts in README.md, which uses none of the game's own counting.
fn count_permitted(game: Game, meaning: Meaning?) -> Int {
  Subject.all.count(subject => {
    game.post.aunt.suspicion_of(subject) < 15 and game.post.code.meaning_of(subject) == meaning
  })
}

// The wishes are numbered from 1.
table last_wish_for(meaning: Meaning) -> Int {
  :kiss                          => 5
  :tryst or :embrace or :longing => 6
  :wedding or :love or :darling  => 7
}

fn deserves_warning(game: Game) -> Bool {
  lacking = Meaning.all.count(meaning => {
    game.courtship.granted < last_wish_for(meaning) and count_permitted(game, meaning) == 0
  })

  lacking > count_permitted(game, none)
}

fn expect_sound_advice(shown: Str, listed: [Meaning], game: Game) {
  is_any_free = count_permitted(game, none) > 0
  for meaning in Meaning.all {
    is_lacking = listed.has(meaning) and count_permitted(game, meaning) == 0
    label = meaning.name.upper_ascii()
    expect shown.contains("{label} needs a word") == (is_lacking and is_any_free)
    expect shown.contains(narration.hint(meaning)) == (is_lacking and is_any_free)
    expect shown.contains("{label} no word is left for it") == (is_lacking and not is_any_free)
  }
}

// Wastes a few subjects on one meaning, gets some banned, or writes anything at all. It's never
// blank, since a blank line isn't a letter.
fn draw_blunder() -> Text {
  some_subjects = List.filled_by(Sim.below(8), _ => sim.one_of(Subject.all))
  "Well. " + sim.one_of([
    some_subjects.map(subject => "I held the {subject.name}.").join(" "),
    wearing_out(some_subjects.first_items(2).map(subject => subject.name)),
    draw_letter(),
  ])
}

type CarefulRounds = Int where 0 <= it <= 16

test "in any game, the advice can be followed, and the warning is true and final" (
  careful_rounds: CarefulRounds,
) {
  var game = Game(), was_warned = false
  while game.ending() is none {
    is_careful = game.diary.entries.size < careful_rounds or Sim.below(3) == 0
    typed = if is_careful { players.next_letter(game, :careful) } else { draw_blunder() }
    shown = answer(edit game, typed)
    if was_warned { expect game.courtship.wish() is not none }

    is_warned = shown.contains(warning)
    expect is_warned == (deserves_warning(game) and game.ending() is none)
    if game.ending() is not none { break }
    expect is_warned or not was_warned
    was_warned = is_warned

    expect_sound_advice(shown, game.courtship.wanted(), game)
    code = code_shown(game)
    expect_sound_advice(code, Meaning.all, game)
    expect not code.contains(warning)
  }
}
