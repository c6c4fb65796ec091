// The sweethearts' private code: which respectable subject stands in for what.
import ./comparison { is_comparison }
import ./greetings { sweetheart_key }
import ./letter { Letter, Sentence }
import ./meanings { Meaning }
import ./noun { article_for }
import ./subjects { Subject }
import ./word { Word }
import ./word_lists { word_set }

part gloss, learning_rules

pub data StandIn { subject: Subject, meaning: Meaning }

// A new stand-in, and the position in its letter of the sentence that gave it its meaning.
pub data Lesson { subject: Subject, meaning: Meaning, at: Size }

pub type Code {
  meanings: [Meaning?; 24] = [none; 24],  // for each Subject, by its position
}

const second_person = word_set("you your yours yourself thee thou thy {sweetheart_key}")

pub fn looks_for(key: Str) -> Bool { second_person.has(key) }

pub fn Code.new() -> Code { Code {} }

pub fn Code.meaning_of(self, subject: Subject) -> Meaning? { @meanings[Int(subject)] }

pub fn Code.stand_ins_for(self, meaning: Meaning) -> List<Subject> {
  Subject.all.filter(subject => @meaning_of(subject) == meaning)
}

fn hint_in(word: Word) -> Meaning? {
  if word.kind is :verb(verb) { verb.meaning } else { meanings.hinted_by(word.key) }
}

// The stress falls on a sentence's last hint. Endearments are scattered too freely to outweigh any.
fn hinted_meaning(sentence: Sentence) -> Meaning? {
  claim (result is not none) == has_hint(sentence)
  claim every meaning: Meaning { (result == meaning) == hints_at(sentence, meaning) }

  var endearment: Meaning? = none
  for word in reverse sentence.words {
    hint = hint_in(word) else continue
    if hint != :darling { return hint }
    endearment = hint
  }

  endearment
}

// A comparison needs no hint. It can liken a new word to an old stand-in, or to the reader.
fn Code.compared_meaning(self, sentence: Sentence) -> Meaning? {
  claim every meaning: Meaning { (result == meaning) == @likens_to(sentence, meaning) }

  if not is_comparison(sentence) { return none }
  for word in sentence.words {
    if word.kind is :subject(subject) and @meaning_of(subject) is some(meaning) { return meaning }
  }

  if sentence.words.any(word => second_person.has(word.key)) { :darling } else { none }
}

fn Code.first_new_subject(self, sentence: Sentence) -> Subject? {
  claim every subject: Subject { (result == subject) == @is_first_new(sentence, subject) }

  for word in sentence.words {
    if word.kind is :subject(subject) and @meaning_of(subject) is none { return subject }
  }

  none
}

// A sentence can give a meaning to the first of its subjects that has none. One with a blot in it
// hasn't got through, since the blot could hide anything.
pub fn Code.introduction(self, sentence: Sentence) -> StandIn? {
  claim if result is some(new) { sentence.mentions(new.subject) and not sentence.has_blot() }
  claim every subject: Subject {
    every meaning: Meaning {
      (result == StandIn { subject, meaning }) == @introduces(sentence, subject, meaning)
    }
  }

  if sentence.has_blot() { return none }
  subject = try @first_new_subject(sentence)
  StandIn { subject, meaning: try (hinted_meaning(sentence) else @compared_meaning(sentence)) }
}

// Returns the stand-ins that the letter introduces, in order. Each sentence is read with the
// meanings that the earlier ones have given.
pub fn Code.learn(edit self, letter: Letter) -> List<Lesson> {
  claim has_learned(old self, self, letter.sentences)
  claim are_new(result, old self, self)
  claim (old self).finds_lessons(result, letter.sentences)

  spec before = self
  var learned = List<Lesson>()
  for at, sentence in letter.sentences {
    invariant has_learned(before, self, letter.sentences[..at])
    invariant every new in learned {
      new.at < at and before.gives(letter.sentences, new.at, new.subject, new.meaning)
    }

    invariant every done in 0..at {
      every subject: Subject {
        every meaning: Meaning {
          if before.gives(letter.sentences, done, subject, meaning) {
            any new in learned { new.at == done and new.meaning == meaning }
          }
        }
      }
    }

    prove before.after_page(letter.sentences[..at + 1]) == @after_sentence(sentence)
    stand_in = @introduction(sentence) else continue
    @meanings[Int(stand_in.subject)] = stand_in.meaning
    learned.push(Lesson { subject: stand_in.subject, meaning: stand_in.meaning, at })
  }

  learned
}

// What a letter says, with the first stand-in that it uses for each thing.
pub fn Code.said_by(self, letter: Letter) -> List<StandIn> {
  claim every said in result {
    letter.mentions(said.subject) and @meaning_of(said.subject) == said.meaning
  }

  claim every subject: Subject {
    if letter.mentions(subject) and @meaning_of(subject) is some(meaning) {
      any said in result { said.meaning == meaning }
    }
  }

  var found = List<StandIn>()
  mentioned = letter.subjects()
  for at, subject in mentioned {
    invariant every earlier in mentioned[..at] {
      if @meaning_of(earlier) is some(meant) {
        any said in found { said.meaning == meant }
      }
    }

    meaning = @meaning_of(subject) else continue
    if not found.any(each => each.meaning == meaning) { found.push(StandIn { subject, meaning }) }
  }

  found
}
