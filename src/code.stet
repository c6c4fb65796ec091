// The sweethearts' private code: which respectable subject stands in for what.
import ./comparison { is_comparison }
import ./letter { Letter, Sentence, Word, sweetheart_key, word_set }
import ./meanings { Meaning }
import ./subjects { Subject }

part gloss

pub data StandIn { subject: Subject, meaning: Meaning }

pub type Code {
  meanings: [Meaning?; 24] = [none; 24],  // for each Subject, by its position
}

const second_person = word_set("you your yours yourself thee thou thy {sweetheart_key}")

pub fn Code.new() -> Code { Code {} }

pub fn Code.meaning_of(self, subject: Subject) -> Meaning? { @meanings[Int(subject)] }

pub fn Code.stand_ins_for(self, meaning: Meaning) -> List<Subject> {
  Subject.all.filter(subject => @meaning_of(subject) == meaning)
}

fn hint_in(word: Word) -> Meaning? {
  if word.kind is :verb(verb) { verb.meaning } else { meanings.hinted_by(word.key) }
}

// The stress falls on a sentence's last hint. Endearments are scattered too freely to outweigh any.
fn hinted_meaning(sentence: Sentence) -> Meaning? {
  hints = sentence.words.filter_map(hint_in)
  if hints.last_where(hint => hint != :darling) is some(hint) { return hint }
  if hints.is_empty() { none } else { :darling }
}

// A comparison needs no hint. It can liken a new word to an old stand-in, or to the reader.
fn Code.compared_meaning(self, sentence: Sentence) -> Meaning? {
  if not is_comparison(sentence) { return none }
  for subject in sentence.subjects() {
    if @meaning_of(subject) is some(meaning) { return meaning }
  }

  if sentence.words.any(word => second_person.has(word.key)) { :darling } else { none }
}

// A sentence can give a meaning to the first of its subjects that has none. One with a blot in it
// hasn't got through, since the blot could hide anything.
pub fn Code.introduction(self, sentence: Sentence) -> StandIn? {
  claim if result is some(new) { sentence.mentions(new.subject) and not sentence.has_blot() }

  if sentence.has_blot() { return none }
  mentioned = sentence.subjects()
  subject = try mentioned.first_where(each => @meaning_of(each) is none)
  StandIn { subject, meaning: try (hinted_meaning(sentence) else @compared_meaning(sentence)) }
}

// Whether `after` is what a reader who knew `before` knows from reading `page`.
pub spec fn has_learned(before: Code, after: Code, page: [Sentence]) -> Bool {
  keeps_meanings(before, after)
    and (every subject: Subject {
      if before.meaning_of(subject) is none and after.meaning_of(subject) is some(meaning) {
        any sentence in page {
          before.introduction(sentence) == StandIn { subject, meaning }
        }
      }
    })
    and every sentence in page {
      if before.introduction(sentence) is some(new) { after.meaning_of(new.subject) is not none }
    }
}

pub spec fn keeps_meanings(before: Code, after: Code) -> Bool {
  every subject: Subject {
    if before.meaning_of(subject) is some(meaning) { after.meaning_of(subject) == meaning }
  }
}

// Returns the stand-ins that the letter introduces.
pub fn Code.learn(edit self, letter: Letter) -> List<StandIn> {
  claim has_learned(old self, self, letter.sentences)

  // The whole letter is read by the code that it arrived to.
  before = self
  var learned = List<StandIn>()
  for sentence in letter.sentences {
    stand_in = before.introduction(sentence) else continue
    if @meaning_of(stand_in.subject) is not none { continue }
    @meanings[Int(stand_in.subject)] = stand_in.meaning
    learned.push(stand_in)
  }

  learned
}

// What a letter says, with the first stand-in that it uses for each thing.
pub fn Code.said_by(self, letter: Letter) -> List<StandIn> {
  claim every said in result {
    letter.mentions(said.subject) and @meaning_of(said.subject) == said.meaning
  }

  claim every subject: Subject {
    if letter.mentions(subject) and @meaning_of(subject) is some(meaning) {
      any said in result { said.meaning == meaning }
    }
  }

  var found = List<StandIn>()
  mentioned = letter.subjects()
  for at, subject in mentioned {
    invariant every earlier in mentioned[..at] {
      if @meaning_of(earlier) is some(meant) {
        any said in found { said.meaning == meant }
      }
    }

    meaning = @meaning_of(subject) else continue
    if not found.any(each => each.meaning == meaning) { found.push(StandIn { subject, meaning }) }
  }

  found
}
