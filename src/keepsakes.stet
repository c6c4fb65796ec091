// The player's sentences that Evelyn has by heart.
import ./chaperone { Inspection }
import ./code { Code }
import ./courtship { Wish }
import ./letter { Letter }
import ./meanings { Meaning }
import ./parser
import ./phrasebook
import ./post { Delivery, Post }
import ./subjects { Subject }

// These are plain text, since a swap can change which of their words are subjects.
pub type Keepsakes {
  sentences: [Text?; 7] = [none; 7],  // for each Meaning, by its position
}

pub fn Keepsakes.new() -> Keepsakes { Keepsakes {} }

// The player's earliest sentence that gave a word this meaning.
pub fn Keepsakes.sentence_for(self, meaning: Meaning) -> Str? { @sentences[Int(meaning)] }

// Whether a sentence arrived, and gave a word this meaning. `code` is the one that it arrived to.
spec fn gives_meaning(mine: Inspection, code: Code, at: Int, meaning: Meaning) -> Bool {
  mine.verdict == :passed
    and any subject: Subject { code.gives(mine.page.sentences, at, subject, meaning) }
}

// Whether no sentence is replaced, and each meaning that had none has the letter's first for it.
pub spec fn has_kept(before: Keepsakes, after: Keepsakes, mine: Inspection, code: Code) -> Bool {
  opaque
  every meaning: Meaning {
    if before.sentence_for(meaning) is some(sentence) {
      after.sentence_for(meaning) == sentence
    } else if after.sentence_for(meaning) is some(sentence) {
      any at in 0..mine.page.sentences.size {
        sentence == mine.page.sentences[at].quote()
          and gives_meaning(mine, code, at, meaning)
          and every earlier in 0..at { not gives_meaning(mine, code, earlier, meaning) }
      }
    } else {
      every at in 0..mine.page.sentences.size { not gives_meaning(mine, code, at, meaning) }
    }
  }
}

// Takes a letter of the player's, and never one of Evelyn's.
pub fn Keepsakes.keep(edit self, sent: Delivery) {
  claim every code: Code {
    if sent.lists_lessons(code) { has_kept(old self, self, sent.inspection, code) }
  }

  for done, new in sent.learned {
    invariant every meaning: Meaning {
      if (old self).sentence_for(meaning) is some(sentence) {
        @sentence_for(meaning) == sentence
      } else if @sentence_for(meaning) is some(sentence) {
        any first in 0..done {
          sent.learned[first].meaning == meaning
            and sent.learned[first].at < sent.inspection.page.sentences.size
            and sentence == sent.inspection.page.sentences[sent.learned[first].at].quote()
            and every earlier in 0..first { sent.learned[earlier].meaning != meaning }
        }
      } else {
        every earlier in 0..done { sent.learned[earlier].meaning != meaning }
      }
    }

    if @sentence_for(new.meaning) is none {
      @sentences[Int(new.meaning)] = sent.inspection.page.sentences[new.at].quote()
    }
  }
}

// Whether this quotes the sentence for the wish's first meaning, with just the forbidden words
// struck.
pub spec fn Keepsakes.is_quoted_in(self, postscript: Letter, wish: Wish, post: Post) -> Bool {
  opaque
  @sentence_for(wish.meanings()[0]) is some(sentence)
    and chaperone.is_struck(
      postscript,
      parser.parse(phrasebook.postscript(sentence), post.lexicon),
      post.aunt,
    )
}

// This isn't sent through the post, so it costs and teaches nothing. It's still part of a letter,
// and so loses any word that's banned by now.
pub fn Keepsakes.postscript(self, wish: Wish, post: Post) -> Letter? {
  claim if result is some(postscript) { @is_quoted_in(postscript, wish, post) }
  claim every subject: Subject {
    if result is some(postscript) and post.aunt.has_banned(subject) {
      not postscript.shows(subject, post.lexicon)
    }
  }

  sentence = try @sentence_for(wish.meanings()[0])
  post.aunt.strike(parser.parse(phrasebook.postscript(sentence), post.lexicon))
}
