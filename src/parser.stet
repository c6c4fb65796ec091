// Turns a typed line into a Letter. The rules that it follows are in the modules that it imports.
import ./letter { Letter, Sentence, are_whole, run_together, spelled_out }
import ./lexicon { Lexicon }
import ./punctuation { divide, without_lone_numbers }
import ./sentence_ends { find_end }
import ./tokens { Token, starts_with_letter }
import ./typing { legible }
import ./word { Word }

pub fn parse(typed: Str, lexicon: Lexicon) -> Letter {
  claim run_together(result.sentences) + result.ending == legible(typed).trim()
  claim result.has_whole_words()
  claim result.is_read_by(lexicon)

  split_sentences(legible(typed).trim(), lexicon)
}

fn split_sentences(page: Str, lexicon: Lexicon) -> Letter {
  // Nothing is lost, moved or added.
  claim run_together(result.sentences) + result.ending == page
  claim result.has_whole_words()
  claim result.is_read_by(lexicon)

  var sentences = List<Sentence>(), words = List<Word>(), rest = page
  var opening: Str = ""
  loop {
    invariant run_together(sentences) + spelled_out(words) + rest == page
    invariant every at, sentence in sentences { are_whole(sentence.words, at == 0) }
    invariant are_whole(words, sentences.is_empty())
    invariant if words.is_empty() { sentences.is_empty() } else { not starts_with_letter(rest) }

    token = Token.first(rest)
    if words.is_empty() { opening = token.gap }
    if words.last() is some(last) and find_end(words[..words.size - 1], last, token) is some(end) {
      (closing, between) = divide(token.gap, end, is_last: token.is_end())
      sentences.push(Sentence {
        opening: without_lone_numbers(opening).trim_start(),
        words: replace(edit words, []),
        closing,
      })

      opening = between
    }

    if token.is_end() { return Letter { sentences, ending: token.gap } }
    word = Word(words, token, lexicon)
    words.push(word)
    rest = token.after
  }
}
