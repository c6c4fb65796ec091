// The player's sentences that Evelyn has by heart.
import ./meanings { Meaning }
import ./post { Delivery }

// These are plain text, since a swap can change which of their words are subjects.
pub type Keepsakes {
  sentences: [Text?; 7] = [none; 7],  // for each Meaning, by its position
}

pub fn Keepsakes.new() -> Keepsakes { Keepsakes {} }

// The player's earliest sentence that gave a word this meaning.
pub fn Keepsakes.sentence_for(self, meaning: Meaning) -> Str? { @sentences[Int(meaning)] }

// Takes a letter of the player's, and never one of Evelyn's.
pub fn Keepsakes.keep(edit self, sent: Delivery) {
  for new in sent.learned {
    if @sentence_for(new.meaning) is none {
      @sentences[Int(new.meaning)] = sent.inspection.page.quote(new.at)
    }
  }
}
