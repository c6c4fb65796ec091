// Aunt Honoria. She's given letters and nothing else, so she can't know what they mean.
import ./company { Oddity }
import ./letter { Letter, Sentence }
import ./subjects { Subject }
import ./word { Word }

// These are points of suspicion.
const per_mention = 2
const per_repeat = 1

const improper_words_to_burn = 3

// A subject has a standing from so many points on. Its relatives each get `spread` when it does.
pub table Standing | from: Int | spread: Int {
  innocent         | 0         | 0
  noticed          | 5         | 0
  suspect          | 10        | 1
  banned           | 15        | 2
}

pub type Chaperone {
  suspicion: [Int; 24] = [0; 24],  // for each Subject, by its position
  last_mentioned: List<Subject> = [],
}

// What she held against one subject in one letter.
pub data Charge { subject: Subject, points: Size, is_repeated: Bool, oddities: List<Oddity> }

// `through` is the related subject whose disgrace was the last straw, if one was.
pub data Ban { subject: Subject, through: Subject? }

pub data Findings { charges: List<Charge>, bans: List<Ban> }

pub type Verdict =
  | passed
  | returned  // It has no respectable subject, so she reads no further.
  | burned

// `page` is the letter as she leaves it.
pub data Inspection { page: Letter, verdict: Verdict, findings: Findings }

// Suspicion that's on its way to a subject.
data Doubt { subject: Subject, points: Size, through: Subject? }

pub fn Chaperone.new() -> Chaperone { Chaperone {} }

pub fn Chaperone.suspicion_of(self, subject: Subject) -> Int { @suspicion[Int(subject)] }

pub fn Chaperone.standing(self, subject: Subject) -> Standing {
  points = @suspicion_of(subject)
  if points >= Standing.banned.from { return :banned }
  if points >= Standing.suspect.from { return :suspect }
  if points >= Standing.noticed.from { :noticed } else { :innocent }
}

pub fn Chaperone.has_banned(self, subject: Subject) -> Bool { @standing(subject) == :banned }

// The subjects that are left to mention.
pub fn Chaperone.permitted(self) -> List<Subject> {
  Subject.all.filter(subject => not @has_banned(subject))
}

// Whether `page` is `letter` with its banned and improper words inked out, and all the rest intact.
pub spec fn is_struck(page: Letter, letter: Letter, aunt: Chaperone) -> Bool {
  page.ending == letter.ending
    and page.sentences.size == letter.sentences.size
    and every at, sentence in letter.sentences {
      is_sentence_struck(page.sentences[at], sentence, aunt)
    }
}

spec fn is_sentence_struck(shown: Sentence, sentence: Sentence, aunt: Chaperone) -> Bool {
  shown.opening == sentence.opening
    and shown.closing == sentence.closing
    and shown.words.size == sentence.words.size
    and every at, word in sentence.words {
      if word.kind is :improper or (word.kind is :subject(subject) and aunt.has_banned(subject)) {
        is_blot_for(shown.words[at], word)
      } else {
        shown.words[at] == word
      }
    }
}

spec fn is_blot_for(blot: Word, word: Word) -> Bool {
  blot.kind is :blot
    and blot.key == ""
    and blot.gap == word.gap
    and blot.written == "█".repeat(word.written.char_count())
}

pub spec fn forgets_nothing(before: Chaperone, after: Chaperone) -> Bool {
  every subject: Subject {
    after.suspicion_of(subject) >= before.suspicion_of(subject)
      and if before.has_banned(subject) { after.has_banned(subject) }
  }
}

pub spec fn suspects_more(before: Chaperone, after: Chaperone, subject: Subject) -> Bool {
  after.suspicion_of(subject) > before.suspicion_of(subject)
}

// Whether these are just the subjects that `after` has banned and `before` hasn't.
pub spec fn are_new_bans(bans: [Ban], before: Chaperone, after: Chaperone) -> Bool {
  every subject: Subject {
    announces(bans, subject) == (after.has_banned(subject) and not before.has_banned(subject))
  }
}

pub spec fn announces(bans: [Ban], subject: Subject) -> Bool {
  any ban in bans { ban.subject == subject }
}

// She stops a letter only for having no subject, or for three improper words.
pub spec fn deserves(letter: Letter, verdict: Verdict) -> Bool {
  has_subject = any subject: Subject { letter.mentions(subject) }
  improper = letter.sentences.sum(each => each.words.count(word => word.kind is :improper))
  match verdict {
    :returned => not has_subject
    :burned => has_subject and improper >= 3
    :passed => has_subject and improper < 3
  }
}

fn Chaperone.objects_to(self, word: Word) -> Bool {
  match word.kind {
    :subject(subject) => @has_banned(subject)
    :improper => true
    :verb(_) | :blot | :time | :ordinary => false
  }
}

fn Chaperone.strike_sentence(self, sentence: Sentence) -> Sentence {
  claim is_sentence_struck(result, sentence, self)

  Sentence {
    ..sentence,
    words: sentence.words.map(word => if @objects_to(word) { word.blotted() } else { word }),
  }
}

// Inks out the banned subjects and the improper words.
pub fn Chaperone.strike(self, letter: Letter) -> Letter {
  claim is_struck(result, letter, self)

  Letter { ..letter, sentences: letter.sentences.map(each => @strike_sentence(each)) }
}

fn Chaperone.charge(self, letter: Letter, subject: Subject) -> Charge? {
  claim if letter.mentions(subject) {
    result is some(charge) and charge.subject == subject and charge.points > 0
  }

  mentions = letter.subjects().count(each => each == subject)
  if mentions == 0 { return none }

  repeats = mentions - 1 + (if @last_mentioned.has(subject) { 1 } else { 0 })
  var points = mentions * per_mention + repeats * per_repeat, oddities = List<Oddity>()
  for sentence in letter.sentences {
    if not sentence.subjects().has(subject) { continue }
    points += company.oddness(sentence, subject)
    oddities.append(company.oddities(sentence, subject))
  }

  Charge { subject, points, is_repeated: repeats > 0, oddities }
}

// Each step down in a subject's standing casts doubt on its relatives, and so on in turn. That
// ends, since a subject takes each step only once.
fn Chaperone.spread(edit self, charges: [Charge]) -> List<Ban> {
  claim forgets_nothing(old self, self)
  claim are_new_bans(result, old self, self)
  claim every charge in charges {
    if charge.points > 0 { suspects_more(old self, self, charge.subject) }
  }

  claim terminates

  var doubts = Deque<Doubt>(), bans = List<Ban>()
  for charge in charges {
    doubts.push_back(Doubt { subject: charge.subject, points: charge.points, through: none })
  }

  while doubts.pop_front() is some(doubt) {
    // Suspicion has only risen, and each ban so far is on the list.
    invariant forgets_nothing(old self, self) and are_new_bans(bans, old self, self)

    // Each charge has been counted, or is still waiting.
    invariant every charge in charges {
      charge.points == 0
        or suspects_more(old self, self, charge.subject)
        or doubts.items()
          .has(Doubt { subject: charge.subject, points: charge.points, through: none })
    }

    decreases (@suspicion.sum(points => max(Standing.banned.from - points, 0)), doubts.size)

    before = @suspicion_of(doubt.subject)
    after = before + doubt.points
    @suspicion[Int(doubt.subject)] = after
    if before < Standing.banned.from <= after {
      bans.push(Ban { subject: doubt.subject, through: doubt.through })
    }

    for standing in Standing.all {
      if not (before < standing.from <= after) { continue }
      for relative in doubt.subject.relatives() {
        doubts.push_back(Doubt {
          subject: relative,
          points: standing.spread,
          through: doubt.subject,
        })
      }
    }
  }

  bans
}

// Takes a letter that she has already struck.
fn Chaperone.judge(edit self, letter: Letter) -> Findings {
  charges = Subject.all.filter_map(subject => @charge(letter, subject))
  bans = @spread(charges)
  @last_mentioned = charges.map(charge => charge.subject)
  Findings { charges, bans }
}

fn verdict_on(letter: Letter) -> Verdict {
  claim deserves(letter, result)

  if letter.subjects().is_empty() { return :returned }
  improper = letter.sentences.sum(each => each.words.count(word => word.kind is :improper))
  if improper >= improper_words_to_burn { :burned } else { :passed }
}

// A word that this letter gets banned is struck from the next letter on.
pub fn Chaperone.inspect(edit self, letter: Letter) -> Inspection {
  claim is_struck(result.page, letter, old self)
  claim forgets_nothing(old self, self)
  claim are_new_bans(result.findings.bans, old self, self)
  claim every subject: Subject {
    if result.page.mentions(subject) { suspects_more(old self, self, subject) }
  }

  claim deserves(letter, result.verdict)
  claim if result.verdict == :returned { self == old self }

  page = @strike(letter)
  verdict = verdict_on(letter)
  findings = if verdict == :returned { Findings { charges: [], bans: [] } } else { @judge(page) }
  Inspection { page, verdict, findings }
}
