// What the test files share.
import ./dialogue
import ./game { Game }
import ./letter { Letter }
import ./lexicon { Lexicon }
import ./parser

// Reads a letter as a game would in which nothing has been swapped.
pub fn parse(typed: Str) -> Letter { parser.parse(typed, Lexicon()) }

pub fn sentence_sizes(typed: Str) -> List<Int> {
  parse(typed).sentences.map(each => each.words.size)
}

// All that's printed for a typed line.
pub fn printed(edit game: Game, typed: Str) -> Text {
  screen = dialogue.respond(edit game, typed) else panic("the game was stopped")
  screen.lines.join("\n")
}

pub fn on_one_line(text: Str) -> Text { text.words().list().join(" ") }

// The same as `printed`, for a test that doesn't care where the lines break.
pub fn answer(edit game: Game, typed: Str) -> Text { on_one_line(printed(edit game, typed)) }
