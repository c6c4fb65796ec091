// The one road that every letter takes, whoever wrote it: past the chaperone, and then to its
// reader.
import ./chaperone { Chaperone, Inspection }
import ./code { Code, Lesson, StandIn }
import ./letter { Letter }
import ./lexicon { Lexicon }
import ./meanings { Meaning }
import ./noun { Noun }
import ./subjects { Subject }

pub type Post {
  pub readonly lexicon: Lexicon,
  pub readonly aunt: Chaperone,
  pub readonly code: Code,
}

pub data Delivery {
  inspection: Inspection,
  said: List<StandIn> = [],
  gloss: Text? = none,  // the letter as its reader takes it, if it says anything
  learned: List<Lesson> = [],
}

// Whether `learned` has just the sentences that got through to `code`, and gave a word a meaning.
pub spec fn Delivery.lists_lessons(self, code: Code) -> Bool {
  opaque
  if @inspection.verdict != :passed { return @learned.is_empty() }
  code.finds_lessons(@learned, @inspection.page.sentences)
}

pub fn Post.new() -> Post { Post { lexicon: Lexicon(), aunt: Chaperone(), code: Code() } }

pub fn Post.send(edit self, letter: Letter) -> Delivery {
  proved require letter.is_read_by(@lexicon)

  // A banned word is struck, and nothing innocent is. No ban is lifted.
  claim chaperone.is_struck(result.inspection.page, letter, old @aunt)
  claim every subject: Subject {
    if (old @aunt).has_banned(subject) {
      not result.inspection.page.mentions(subject)
        and not result.inspection.page.shows(subject, @lexicon)
    }
  }

  claim chaperone.forgets_nothing(old @aunt, @aunt)

  // No subject gets through for nothing, so each can be written only so often.
  claim every subject: Subject {
    if result.inspection.page.mentions(subject) {
      chaperone.suspects_more(old @aunt, @aunt, subject)
    }
  }

  // Every new ban is announced. A letter is stopped only for cause, and one that's returned is
  // free.
  claim chaperone.are_new_bans(result.inspection.findings.bans, old @aunt, @aunt)
  claim chaperone.deserves(letter, result.inspection.verdict)
  claim if result.inspection.verdict == :returned { self == old self }

  // The code grows by the introductions that get through, and in no other way.
  claim if result.inspection.verdict == :passed {
    code.has_learned(old @code, @code, result.inspection.page.sentences)
  } else {
    @code == old @code and result.said.is_empty()
  }

  // The player is told of every new stand-in, and of no other.
  claim code.are_new(result.learned, old @code, @code)
  claim result.lists_lessons(old @code)

  // No banned word gains a meaning, or says anything. Nor does one that's only now introduced.
  claim every subject: Subject {
    if (old @aunt).has_banned(subject) {
      @code.meaning_of(subject) == (old @code).meaning_of(subject)
    }
  }

  claim every said in result.said {
    (old @code).meaning_of(said.subject) == said.meaning
      and result.inspection.page.mentions(said.subject)
      and not (old @aunt).has_banned(said.subject)
  }

  // A stand-in that's been introduced is always understood, if it gets through.
  claim every subject: Subject {
    if result.inspection.verdict == :passed
        and result.inspection.page.mentions(subject)
        and (old @code).meaning_of(subject) is some(meaning) {
      any said in result.said { said.meaning == meaning }
    }
  }

  // The player is shown the struck page, as read by the code that it arrived to, just when it says
  // something.
  claim (result.gloss is none) == result.said.is_empty()
  claim if result.gloss is some(gloss) { gloss == (old @code).as_taken(result.inspection.page) }

  inspection = @aunt.inspect(letter)
  if inspection.verdict != :passed { return Delivery { inspection } }

  // A stand-in says nothing in the letter that introduces it, so this comes before the learning.
  said = @code.said_by(inspection.page)
  gloss: Text? = if said.is_empty() { none } else { @code.gloss(inspection.page) }
  learned = @code.learn(inspection.page)
  Delivery { inspection, said, gloss, learned }
}

// The chaperone and the code go by a subject's place, so neither needs to be told.
pub fn Post.respell(edit self, subject: Subject, noun: Noun) {
  proved require @lexicon.can_respell(subject, noun)

  @lexicon.respell(subject, noun)
}

// The chaperone does and thinks the same about a letter, whatever its words privately mean.
pub fn is_judged_alike(
  lexicon: Lexicon,
  aunt: Chaperone,
  letter: Letter,
  one: Code,
  other: Code,
) -> Bool {
  proved require letter.is_read_by(lexicon)
  claim result

  var first = Post { lexicon, aunt, code: one }, second = Post { lexicon, aunt, code: other }
  first.send(letter).inspection == second.send(letter).inspection and first.aunt == second.aunt
}

// The stand-ins for a meaning that can still be written.
pub fn Post.usable(self, meaning: Meaning) -> List<Subject> {
  claim result.is_empty() == every subject: Subject {
    @code.meaning_of(subject) != meaning or @aunt.has_banned(subject)
  }

  @code.stand_ins_for(meaning).filter(subject => not @aunt.has_banned(subject))
}

// The subjects that can still be given a meaning.
pub fn Post.free_subjects(self) -> List<Subject> {
  Subject.all.filter(subject => @code.meaning_of(subject) is none and not @aunt.has_banned(subject))
}
