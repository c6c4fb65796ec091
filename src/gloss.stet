// A letter as its reader takes it, which the player sees after "That is:".
part of code

spec fn Code.speaks_in(self, sentence: Sentence) -> Bool {
  any word in sentence.words {
    word.kind is :subject(subject) and @meaning_of(subject) is not none
  }
}

// What a stand-in is taken for, in the singular or the plural as it's written.
spec fn Code.noun_for(self, word: Word) -> Str? {
  :subject(subject) = word.kind else return none
  meaning = try @meaning_of(subject)
  if word.is_plural { meaning.plural } else { meaning.singular }
}

// Whether an article can reach its noun across this gap: a space, and any opening quotes, brackets
// or marks of emphasis.
fn joins_article(gap: Str) -> Bool {
  gap.starts_with(" ")
    and gap.chars.all(c => c is ' ' | '"' | '\'' | '“' | '‘' | '«' | '(' | '[' | '*' | '_')
}

// Only a stand-in changes, and an "a" or "an" directly before it.
spec fn Code.word_as_taken(self, words: [Word], at: Int) -> [u8] {
  word = words.get(at) else return []
  if @noun_for(word) is some(noun) { return noun.bytes.map(byte => byte.upper_ascii()) }
  if word.key is "a" | "an"
      and words.get(at + 1) is some(next)
      and joins_article(next.gap)
      and @noun_for(next) is some(noun) {
    return word.written.first_chars(1) + if noun is "embrace" | "embraces" { "n" } else { "" }
  }

  word.written
}

spec fn Code.sentence_as_taken(self, letter: Letter, at: Int) -> [u8] {
  sentence = letter.sentences.get(at) else return []
  range_list(0, sentence.words.size).flat_map(position => {
    letter.gap_before(at, position) + @word_as_taken(sentence.words, position)
  }) + letter.gap_after(at)
}

// The sentences that have stand-ins, in order, and no others.
pub spec fn Code.as_taken(self, letter: Letter) -> [u8] {
  range_list(0, letter.sentences.size)
    .filter(at => @speaks_in(letter.sentences[at]))
    .map(at => @sentence_as_taken(letter, at))
    .join(" ")
}

fn Code.translate(self, word: Word) -> Str? {
  subject = try word.subject()
  meaning = try @meaning_of(subject)
  if word.is_plural { meaning.plural } else { meaning.singular }
}

fn Code.gloss_word(self, words: [Word], at: Size) -> Text {
  require at < words.size
  claim result == @word_as_taken(words, at)

  word = words[at]
  if @translate(word) is some(noun) { return noun.upper_ascii() }
  if word.key is "a" | "an"
      and words.get(at + 1) is some(next)
      and joins_article(next.gap)
      and @translate(next) is some(noun) {
    return word.written.first_chars(1) + subjects.article_for(noun)[1..]
  }

  word.written
}

fn Code.gloss_sentence(self, letter: Letter, at: Size) -> Text {
  require at < letter.sentences.size
  claim result == @sentence_as_taken(letter, at)

  words = letter.sentences[at].words
  var text = ""
  for position in 0..words.size {
    text.add(letter.gap_before(at, position))
    text.add(@gloss_word(words, position))
  }

  text + letter.gap_after(at)
}

// Spells out the sentences that have stand-ins, with each one's meaning in capitals in its place.
pub fn Code.gloss(self, letter: Letter) -> Text {
  claim result == @as_taken(letter)

  var spelled_out = List<Text>()
  for at, sentence in letter.sentences {
    invariant spelled_out
      == range_list(0, at)
        .filter(done => @speaks_in(letter.sentences[done]))
        .map(done => @sentence_as_taken(letter, done))

    if sentence.words.any(word => @translate(word) is not none) {
      spelled_out.push(@gloss_sentence(letter, at))
    }
  }

  spelled_out.join(" ")
}
