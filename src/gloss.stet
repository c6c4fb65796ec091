// A letter as its reader takes it, which the player sees after "That is:".
part of code

spec fn Code.speaks_in(self, sentence: Sentence) -> Bool {
  any word in sentence.words {
    word.kind is :subject(subject) and @meaning_of(subject) is not none
  }
}

// What a stand-in is taken for, in the singular or the plural as it's written.
spec fn Code.noun_for(self, word: Word) -> Str? {
  :subject(subject) = word.kind else return none
  meaning = try @meaning_of(subject)
  if word.is_plural { meaning.plural } else { meaning.singular }
}

// Whether an article can reach its noun across this gap: a space, and any opening quotes, brackets
// or marks of emphasis.
fn joins_article(gap: Str) -> Bool {
  gap.starts_with(" ")
    and gap.chars.all(c => c is ' ' | '"' | '\'' | '“' | '‘' | '«' | '(' | '[' | '*' | '_')
}

// Only a stand-in changes, and an "a" or "an" directly before it.
spec fn Code.word_as_taken(self, words: [Word], at: Int) -> [u8] {
  word = words.get(at) else return []
  if @noun_for(word) is some(noun) { return noun.bytes.map(byte => byte.upper_ascii()) }
  if word.key is "a" | "an"
      and words.get(at + 1) is some(next)
      and joins_article(next.gap)
      and @noun_for(next) is some(noun) {
    return word.written.first_chars(1) + if noun is "embrace" | "embraces" { "n" } else { "" }
  }

  word.written
}

spec fn Code.sentence_as_taken(self, sentence: Sentence) -> [u8] {
  words = range_list(0, sentence.words.size)
    .flat_map(at => { sentence.gap_before(at) + @word_as_taken(sentence.words, at) })

  words + sentence.closing
}

// The sentences that have stand-ins, in order, and no others.
pub spec fn Code.as_taken(self, letter: Letter) -> [u8] {
  letter.sentences.filter(each => @speaks_in(each)).map(each => @sentence_as_taken(each)).join(" ")
}

fn Code.translate(self, word: Word) -> Str? {
  subject = try word.subject()
  meaning = try @meaning_of(subject)
  if word.is_plural { meaning.plural } else { meaning.singular }
}

fn Code.gloss_word(self, words: [Word], at: Size) -> Text {
  require at < words.size
  claim result == @word_as_taken(words, at)

  word = words[at]
  if @translate(word) is some(noun) { return noun.upper_ascii() }
  if word.key is "a" | "an"
      and words.get(at + 1) is some(next)
      and joins_article(next.gap)
      and @translate(next) is some(noun) {
    return word.written.first_chars(1) + article_for(noun)[1..]
  }

  word.written
}

fn Code.gloss_sentence(self, sentence: Sentence) -> Text {
  claim result == @sentence_as_taken(sentence)

  var text = ""
  for at in 0..sentence.words.size {
    text.add(sentence.gap_before(at))
    text.add(@gloss_word(sentence.words, at))
  }

  text + sentence.closing
}

// Spells out the sentences that have stand-ins, with each one's meaning in capitals in its place.
pub fn Code.gloss(self, letter: Letter) -> Text {
  claim result == @as_taken(letter)

  var spelled_out = List<Text>()
  for at, sentence in letter.sentences {
    invariant spelled_out == letter.sentences[..at]
      .filter(each => @speaks_in(each))
      .map(each => @sentence_as_taken(each))

    if sentence.words.any(word => @translate(word) is not none) {
      spelled_out.push(@gloss_sentence(sentence))
    }
  }

  spelled_out.join(" ")
}
