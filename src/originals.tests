// For tests of a game in which nothing has been swapped.
import ./letter { Letter }
import ./lexicon { Lexicon }
import ./parser

pub fn parse(typed: Str) -> Letter { parser.parse(typed, Lexicon()) }

pub fn sentence_sizes(typed: Str) -> List<Int> {
  parse(typed).sentences.map(each => each.words.size)
}
