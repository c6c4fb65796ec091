// How each subject is spelled in one game.
import ./noun { Noun, is_spelling }
import ./subjects { Subject }

pub type Lexicon {
  swapped_in: [Noun?; 24] = [none; 24],  // for each Subject, by its position
  owners: Map<Text, Subject> = Map(),    // for every spelling that was ever swapped in
}
  // A subject owns its spellings, so no two subjects share one.
  claim every subject: Subject {
    every word: Text {
      if @spells(subject, word) { @owner(word) == subject }
    }
  }

pub fn Lexicon.new() -> Lexicon { Lexicon {} }

pub fn Lexicon.singular(self, subject: Subject) -> Str {
  if @swapped_in[Int(subject)] is some(noun) { noun.singular } else { subject.name }
}

pub fn Lexicon.plural(self, subject: Subject) -> Str {
  if @swapped_in[Int(subject)] is some(noun) { noun.plural } else { subject.plural }
}

pub fn Lexicon.is_original(self, subject: Subject) -> Bool { @singular(subject) == subject.name }

pub spec fn Lexicon.spells(self, subject: Subject, word: [u8]) -> Bool {
  word == @singular(subject) or word == @plural(subject) or word == @singular(subject).bytes + "s"
}

// The subject that has this spelling in a new game.
fn original_owner(word: Str) -> Subject? {
  // Each subject is known by its singular and its plurals, and by no other word.
  claim every subject: Subject { (result == subject) == subject.is_spelled(word) }

  for subject in Subject.all {
    // The first letter rules out most subjects quickly.
    if word.get(0) != subject.name.get(0) { continue }
    if is_spelling(word, subject.name, subject.plural) { return subject }
  }

  none
}

// The subject that has this spelling, or has had it in this game.
pub fn Lexicon.owner(self, word: Str) -> Subject? { original_owner(word) else @owners.get(word) }

// Takes a word in lower case.
pub fn Lexicon.named(self, word: Str) -> Subject? {
  // Each subject is known by the spellings that it has now, and by no other word.
  claim every subject: Subject { (result == subject) == @spells(subject, word) }

  subject = try @owner(word)
  if is_spelling(word, @singular(subject), @plural(subject)) { subject } else { none }
}

// Whether no other subject has ever had any of the noun's spellings.
pub fn Lexicon.can_respell(self, subject: Subject, noun: Noun) -> Bool {
  noun.spellings().all(word => @owner(word) is none or @owner(word) == subject)
}

// Whether `after` has the noun for this subject, and every other subject as it was. No spelling
// changes its owner, so none can pass to a second subject.
pub spec fn is_respelled(before: Lexicon, after: Lexicon, subject: Subject, noun: Noun) -> Bool {
  after.singular(subject) == noun.singular
    and after.plural(subject) == noun.plural
    and (every other: Subject {
      if other != subject {
        after.singular(other) == before.singular(other)
          and after.plural(other) == before.plural(other)
      }
    })
    and every word: Text {
      if before.owner(word) is some(owner) { after.owner(word) == owner }
    }
}

pub fn Lexicon.respell(edit self, subject: Subject, noun: Noun) {
  proved require @can_respell(subject, noun)
  claim is_respelled(old self, self, subject, noun)

  for word in noun.spellings() { @owners[word] = subject }
  @swapped_in[Int(subject)] = noun
}
