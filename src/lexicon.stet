// How each subject is spelled in one game.
import ./noun { Noun }
import ./subjects { Subject }

pub type Lexicon {
  swapped_in: [Noun?; 24] = [none; 24],  // for each Subject, by its position
  owners: Map<Text, Subject> = Map(),    // for every spelling that was ever swapped in
}

pub fn Lexicon.new() -> Lexicon { Lexicon {} }

pub fn Lexicon.singular(self, subject: Subject) -> Str {
  if @swapped_in[Int(subject)] is some(noun) { noun.singular } else { subject.name }
}

pub fn Lexicon.plural(self, subject: Subject) -> Str {
  if @swapped_in[Int(subject)] is some(noun) { noun.plural } else { subject.plural }
}

pub fn Lexicon.is_original(self, subject: Subject) -> Bool { @singular(subject) == subject.name }

pub spec fn Lexicon.spells(self, subject: Subject, word: [u8]) -> Bool {
  word == @singular(subject) or word == @plural(subject) or word == @singular(subject).bytes + "s"
}

// The subject that has this spelling, or has had it in this game.
pub fn Lexicon.owner(self, word: Str) -> Subject? { subjects.named(word) else @owners.get(word) }

// Takes a word in lower case.
pub fn Lexicon.named(self, word: Str) -> Subject? {
  subject = try @owner(word)
  is_current = word == @plural(subject) or word.strip_prefix(@singular(subject)) is some("" | "s")
  if is_current { subject } else { none }
}

// Whether no other subject has ever had any of the noun's spellings.
pub fn Lexicon.can_respell(self, subject: Subject, noun: Noun) -> Bool {
  noun.spellings().all(word => @owner(word) is none or @owner(word) == subject)
}

pub fn Lexicon.respell(edit self, subject: Subject, noun: Noun) {
  require @can_respell(subject, noun)

  for word in noun.spellings() { @owners[word] = subject }
  @swapped_in[Int(subject)] = noun
}
