// Aunt Honoria. She's given letters and nothing else, so she can't know what they mean.
import ./company { Oddity }
import ./letter { Letter, Sentence, Word }
import ./subjects { Subject }

// All of these are points of suspicion.
const per_mention = 1
const per_repeat = 1
const to_notice = 4
const to_suspect = 8
const to_ban = 12

pub type Standing = innocent | noticed | suspect | banned

pub type Chaperone {
  suspicion: [Int; 24] = [0; 24],  // for each Subject, by its position
  last_mentioned: List<Subject> = [],
}

// What she held against one subject in one letter.
pub data Charge { subject: Subject, points: Int, is_repeated: Bool, oddities: List<Oddity> }

pub data Findings { charges: List<Charge>, bans: List<Subject> }

pub fn Chaperone.new() -> Chaperone { Chaperone {} }

pub fn Chaperone.suspicion_of(self, subject: Subject) -> Int { @suspicion[Int(subject)] }

pub fn Chaperone.standing(self, subject: Subject) -> Standing {
  points = @suspicion_of(subject)
  if points >= to_ban { return :banned }
  if points >= to_suspect { return :suspect }
  if points >= to_notice { :noticed } else { :innocent }
}

pub fn Chaperone.has_banned(self, subject: Subject) -> Bool { @standing(subject) == :banned }

// The subjects that are left to mention.
pub fn Chaperone.permitted(self) -> List<Subject> {
  Subject.all.filter(subject => not @has_banned(subject))
}

fn Chaperone.objects_to(self, word: Word) -> Bool {
  match word.kind {
    :subject(subject) => @has_banned(subject)
    :improper => true
    :blot | :ordinary => false
  }
}

fn Chaperone.strike_sentence(self, sentence: Sentence) -> Sentence {
  Sentence {
    words: sentence.words.map(word => if @objects_to(word) { word.blotted() } else { word }),
  }
}

// Inks out the banned subjects and the improper words.
pub fn Chaperone.strike(self, letter: Letter) -> Letter {
  Letter { ..letter, sentences: letter.sentences.map(each => @strike_sentence(each)) }
}

fn Chaperone.charge(self, letter: Letter, subject: Subject) -> Charge? {
  mentions = letter.subjects().count(each => each == subject)
  if mentions == 0 { return none }

  repeats = mentions - 1 + (if @last_mentioned.has(subject) { 1 } else { 0 })
  var points = mentions * per_mention + repeats * per_repeat, oddities = List<Oddity>()
  for sentence in letter.sentences {
    if not sentence.subjects().has(subject) { continue }
    points += company.oddness(sentence, subject)
    oddities.append(company.oddities(sentence, subject))
  }

  Charge { subject, points, is_repeated: repeats > 0, oddities }
}

// Takes a letter that she has already struck.
pub fn Chaperone.judge(edit self, letter: Letter) -> Findings {
  charges = Subject.all.filter_map(subject => @charge(letter, subject))
  var bans = List<Subject>()
  for charge in charges {
    @suspicion[Int(charge.subject)] += charge.points
    if @has_banned(charge.subject) { bans.push(charge.subject) }
  }

  @last_mentioned = charges.map(charge => charge.subject)
  Findings { charges, bans }
}
