// The player's sentences that Evelyn has by heart.
import ./courtship { Wish }
import ./letter { Letter }
import ./meanings { Meaning }
import ./phrasebook
import ./post { Delivery, Post }

// These are plain text, since a swap can change which of their words are subjects.
pub type Keepsakes {
  sentences: [Text?; 7] = [none; 7],  // for each Meaning, by its position
}

pub fn Keepsakes.new() -> Keepsakes { Keepsakes {} }

// The player's earliest sentence that gave a word this meaning.
pub fn Keepsakes.sentence_for(self, meaning: Meaning) -> Str? { @sentences[Int(meaning)] }

// Takes a letter of the player's, and never one of Evelyn's.
pub fn Keepsakes.keep(edit self, sent: Delivery) {
  for new in sent.learned {
    if @sentence_for(new.meaning) is none {
      @sentences[Int(new.meaning)] = sent.inspection.page.quote(new.at)
    }
  }
}

// This isn't sent through the post, so it costs and teaches nothing. It's still part of a letter,
// and so loses any word that's banned by now.
pub fn Keepsakes.postscript(self, wish: Wish, post: Post) -> Letter? {
  sentence = try @sentence_for(wish.meanings()[0])
  post.aunt.strike(letter.parse(phrasebook.postscript(sentence), post.lexicon))
}
