// A letter as anyone can see it: words, in sentences. It holds no private meanings.
import unicode
import ./lexicon { Lexicon }
import ./subjects { Subject }
import ./tokens { is_run }
import ./word { Word, is_ink }

// `opening` and `closing` are its own parts of the gaps before and after it. They're kept because
// they can't be worked out again once words are struck.
pub data Sentence { opening: Text, words: List<Word>, closing: Text } where words.size > 0

pub data Letter { sentences: List<Sentence>, ending: Text }

pub spec fn Letter.is_read_by(self, lexicon: Lexicon) -> Bool {
  every sentence in @sentences {
    every word in sentence.words { word.is_read_by(lexicon) }
  }
}

// Only a letter's first word can have no gap.
pub spec fn are_whole(words: [Word], is_first_sentence: Bool) -> Bool {
  every at, word in words {
    is_run(word.gap, false)
      and is_run(word.written, true)
      and word.written != ""
      and (word.gap != "" or (is_first_sentence and at == 0))
  }
}

// No word is cut in two, joined to another or hidden in a gap.
pub spec fn Letter.has_whole_words(self) -> Bool {
  is_run(@ending, false) and every at, sentence in @sentences { are_whole(sentence.words, at == 0) }
}

pub spec fn spelled_out(words: [Word]) -> [u8] {
  words.flat_map(word => word.gap.bytes + word.written)
}

pub spec fn run_together(sentences: [Sentence]) -> [u8] {
  sentences.flat_map(each => spelled_out(each.words))
}

pub fn Letter.text(self) -> Text {
  // Each word is printed as it's written, after its gap, and nothing else is but the ending.
  claim result == run_together(@sentences) + @ending

  var text = ""
  for sentence in @sentences {
    for word in sentence.words { text.add("{word.gap}{word.written}") }
  }

  text + @ending
}

// The spaces and punctuation before a word, leaving out those that end the previous sentence.
pub fn Sentence.gap_before(self, at: Size) -> Str {
  require at < @words.size

  if at == 0 { @opening } else { @words[at].gap }
}

// The sentence by itself, with its own punctuation and numbers.
pub fn Sentence.quote(self) -> Text {
  var text = ""
  for at, word in @words {
    text.add(@gap_before(at))
    text.add(word.written)
  }

  text + @closing
}

pub spec fn Sentence.mentions(self, subject: Subject) -> Bool {
  any word in @words { word.kind == :subject(subject) }
}

pub spec fn Letter.mentions(self, subject: Subject) -> Bool {
  any sentence in @sentences { sentence.mentions(subject) }
}

// Whether the subject is printed, in any capitals. This looks at the text, and at no kind or key.
pub spec fn Letter.shows(self, subject: Subject, lexicon: Lexicon) -> Bool {
  any sentence in @sentences {
    any word in sentence.words {
      not is_ink(word.written) and lexicon.spells(subject, unicode.lowered(word.written))
    }
  }
}

// Lists every mention, in order.
pub fn Sentence.subjects(self) -> List<Subject> { @words.filter_map(word => word.subject()) }
pub fn Letter.subjects(self) -> List<Subject> { @sentences.flat_map(each => each.subjects()) }

pub fn Sentence.has_blot(self) -> Bool { @words.any(word => word.kind is :blot) }
pub fn Letter.has_blot(self) -> Bool { @sentences.any(each => each.has_blot()) }
