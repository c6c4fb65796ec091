import ./helpers { wearing_out }
import ./meanings { Meaning }
import ./players { play_out }
import ./subjects { Subject }
import ./verbs { Verb }

fn total_suspicion(game: Game) -> Int {
  Subject.all.sum(subject => game.post.aunt.suspicion_of(subject))
}

test "careful writing wins" {
  var game = Game()
  _ = play_out(edit game, :careful)
  expect game.ending() == :engaged
}

test "careless writing runs out of words" {
  var game = Game()
  _ = play_out(edit game, :careless)
  expect game.ending() == :unspoken
}

test "a courtship that stops after the declaration is unfinished" {
  var game = Game()
  while game.courtship.wish() != :first_kiss { _ = game.play(players.next_letter(game, :careful)) }
  _ = play_out(edit game, :careless)
  expect game.ending() == :unfinished
}

test "one letter can ruin everything, and gets no reply" {
  var game = Game()
  round = game.play(wearing_out(Subject.all.map(subject => subject.plural)))
  expect round.reply is none
  expect game.ending() == :unspoken
}

test "a wish is granted only by a stand-in that was introduced earlier, and gets through" {
  var game = Game()
  expect game.play("You are a hen. How is my hen?").granted is none
  expect game.courtship.granted == 0  // Evelyn's own use of it grants nothing.

  var burned = copy game, banned = copy game
  expect burned.play("Hen. Kiss, kiss, kiss.").granted is none
  _ = banned.play("Hen, hen, hen. Kiss, kiss, kiss.")
  expect banned.play("How is my hen?").granted is none
  expect game.play("How is my hen?").granted == :pet_name
}

test "Evelyn replaces a word that the current wish needs, and the diary notices the reply" {
  var game = Game()
  _ = game.play("You are a hen. " + wearing_out(["Hen"]))
  round = game.play("Hen?")
  expect round.reply is some(reply)
    and reply.learned.map(new => (new.subject, new.meaning)) == [(:turnip, :darling)]
  expect round.entry is some(entry)
    and entry.paragraphs[0].contains("\"sweet\" in the same sentence as turnips")
  expect game.play("My turnip!").granted == :pet_name
}

test "there's no postscript if only Evelyn, or the granting letter itself, gave the meaning" {
  var game = Game()
  _ = game.post.send(parser.parse("You shall be my sweet hen.", game.post.lexicon))
  round = game.play(each("How is my hen?", "You are like a spoon. How is my hen?"))
  expect round.granted == :pet_name and round.reply is not none and round.postscript is none
}

test "a game with postscripts goes just as one without" {
  style = each(players.Style.all)
  var game = Game(), forgetful = Game()
  while game.ending() is none {
    typed = players.next_letter(game, style)
    round = game.play(typed)
    expect (round.postscript is none) == (round.granted is none or round.reply is none)
    expect forgetful.play(typed) == Round { ..round, postscript: none }

    forgetful.keepsakes = Keepsakes()
    expect forgetful == Game { ..game, keepsakes: Keepsakes() }
  }
}

test "a returned letter gets no reply" {
  var game = Game()
  expect game.play("How do you do?").reply is none
}

test "even the same letter over and over brings the game to an end" {
  typed = each("A turnip.", "You are a hen.", "Geese. Kiss, kiss, kiss.")
  var game = Game()
  while game.ending() is none {
    before = total_suspicion(game)
    _ = game.play(typed)
    expect total_suspicion(game) > before
  }
}

type Piece =
  | one(Subject)
  | many(Subject)
  | cue(Meaning)
  | verb(Verb)
  | you_are_like
  | improper
  | full_stop

fn Piece.text(self) -> Text {
  match self {
    :one(subject) => "{subject.name}'s"
    :many(subject) => subject.plural.upper_ascii()
    :cue(meaning) => meanings.cues(meaning)
    :verb(verb) => "{verb.name} {verb.other_forms} for"
    :you_are_like => "you are like a"
    :improper => "kisses"
    :full_stop => "."
  }
}

// Looks at the text itself, so it doesn't depend on how the game finds a word.
fn shows_any(text: Str, banned: [Subject]) -> Bool {
  words = text.lower_ascii().split_in(ascii_set_where(c => not c.is_letter()))
  banned.any(subject => words.any(word => word == subject.name or word == subject.plural))
}

fn banned_in(game: Game) -> List<Subject> {
  Subject.all.filter(subject => game.post.aunt.has_banned(subject))
}

test "in any game, a banned word is never shown again, and every round brings the end nearer" (
  letters: List<List<Piece>>,
) {
  var game = Game()
  for pieces in letters {
    if game.ending() is not none { break }
    before = game
    round = game.play(pieces.map(piece => piece.text()).join(" "))
    expect not shows_any(round.sent.inspection.page.text(), banned_in(before))
    if round.sent.inspection.verdict == :returned {
      expect game == before
      continue
    }

    expect total_suspicion(game) > total_suspicion(before)
    expect round.entry is some(entry) and not shows_any(entry.paragraphs.join(" "), banned_in(game))

    reply = round.reply else continue
    just_banned = round.sent.inspection.findings.bans.map(ban => ban.subject)
    expect reply.inspection.verdict == :passed
    expect not shows_any(reply.inspection.page.text(), banned_in(before) + just_banned)

    postscript = round.postscript else continue
    expect not shows_any(postscript.text(), banned_in(before) + just_banned)
  }
}

test "Evelyn's small talk isn't taken for a figure of speech" {
  var game = Game()
  mentioned = [Subject.hen, :kettle, :cloud, :hymn]
  for subject in mentioned { _ = game.play("A {subject.name}.") }
  expect mentioned.map(subject => game.post.aunt.suspicion_of(subject)) == [5, 5, 5, 5]

  written = game.diary.entries.map(entry => entry.paragraphs.join(" ")).join(" ")
  expect not written.contains(each("comparison", "figure of speech"))
}
