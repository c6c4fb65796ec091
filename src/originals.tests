// For tests of a game in which nothing has been swapped.
import ./letter { Letter }
import ./lexicon { Lexicon }

pub fn parse(typed: Str) -> Letter { letter.parse(typed, Lexicon()) }

pub fn sentence_sizes(typed: Str) -> List<Int> {
  parse(typed).sentences.map(each => each.words.size)
}
