// What the test files share.
import ./dialogue
import ./game { Game, Round }
import ./letter { Letter }
import ./lexicon { Lexicon }
import ./meanings { Meaning }
import ./parser
import ./subjects { Subject }

// Reads a letter as a game would in which nothing has been swapped.
pub fn parse(typed: Str) -> Letter { parser.parse(typed, Lexicon()) }

pub fn sentence_sizes(typed: Str) -> List<Int> {
  parse(typed).sentences.map(each => each.words.size)
}

// Plays a letter in a new game, as its first or `after` one other. The next five go through it.
pub fn round_of(typed: Str, after: Str? = none) -> Round {
  var game = Game()
  if after is some(earlier) { _ = game.play(earlier) }
  game.play(typed)
}

// The letter as it leaves Aunt Honoria's hands.
pub fn shown(typed: Str, after: Str? = none) -> Text {
  round_of(typed, after).sent.inspection.page.text()
}

// The stand-ins that the letter introduces.
pub fn taught(typed: Str, after: Str? = none) -> List<(Subject, Meaning)> {
  round_of(typed, after).sent.learned.map(new => (new.subject, new.meaning))
}

// The suspicion that the letter itself earns.
pub fn cost(typed: Str) -> Int {
  round_of(typed).sent.inspection.findings.charges.sum(charge => charge.points)
}

// What a letter makes its one subject mean, and what that costs.
pub fn effect(typed: Str) -> (Meaning?, Int) {
  delivery = round_of(typed).sent
  (delivery.learned.first()?.meaning, delivery.inspection.findings.charges[0].points)
}

// The day's entry, which is on Evelyn's reply too.
pub fn diary_on(typed: Str) -> Text {
  entry = round_of(typed).entry else panic("the letter was returned")
  entry.paragraphs.join(" ")
}

// A letter that gets each of these words banned. The first mention costs 2 points and each repeat
// 3, so it takes six to reach 15.
pub fn wearing_out(words: [Str]) -> Text { words.map(word => "{word}. ".repeat(6)).join("") }

// All that's printed for a typed line.
pub fn printed(edit game: Game, typed: Str) -> Text {
  screen = dialogue.respond(edit game, typed) else panic("the game was stopped")
  screen.lines.join("\n")
}

pub fn on_one_line(text: Str) -> Text { text.words().list().join(" ") }

// The same as `printed`, for a test that doesn't care where the lines break.
pub fn answer(edit game: Game, typed: Str) -> Text { on_one_line(printed(edit game, typed)) }
