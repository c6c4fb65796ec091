// When the player may trade a subject for a word of their own.
import ./code
import ./command
import ./company
import ./comparison
import ./greetings
import ./improper_words
import ./meanings
import ./noun { Noun }
import ./post { Post }
import ./subjects { Subject }
import ./titles
import ./verbs
import ./word_lists { word_set }

pub const min_letters = 3
pub const max_singular_letters = 10
pub const max_plural_letters = 12

// An apostrophe parts words, so these would be found in "o'clock", "can't" and the like.
const half_words = word_set("clock can don haven won")

// The first of these that applies is the one that's given.
pub type Refusal = malformed | not_listed | too_late | improper | spoken_for

// `replaced` is the subject's singular before the swap.
pub data Swap { subject: Subject, replaced: Text, noun: Noun }

fn is_word(text: Str, max_letters: Int) -> Bool {
  min_letters <= text.size <= max_letters and text.bytes.all(byte => byte is 'a'..='z')
}

// Whether the word already means something to the game, or would be taken for half of another. Each
// module whose rules read words has a `looks_for`, which has to know every one of them.
fn is_reserved(key: Str) -> Bool {
  code.looks_for(key)
    or command.looks_for(key)
    or company.looks_for(key)
    or comparison.looks_for(key)
    or greetings.looks_for(key)
    or meanings.looks_for(key)
    or titles.looks_for(key)
    or verbs.looks_for(key)
    or half_words.has(key)
}

// Takes OLD, NEW and any PLURAL, in lower case.
pub fn propose(words: [Text], post: Post) -> Swap {
  noun = match words {
    [_, new] if is_word(new, max_singular_letters) => Noun(new)
    [_, new, plural]
      if is_word(new, max_singular_letters) and is_word(plural, max_plural_letters) =>
        Noun(new, plural)
    else => fail Refusal.malformed
  }

  subject = post.lexicon.named(words[0]) else fail Refusal.not_listed
  if post.aunt.standing(subject) != :innocent or post.code.meaning_of(subject) is not none {
    fail Refusal.too_late
  }

  spellings = noun.spellings()
  if spellings.any(word => improper_words.has(word)) { fail Refusal.improper }
  if not post.lexicon.can_respell(subject, noun) or spellings.any(word => is_reserved(word)) {
    fail Refusal.spoken_for
  }

  Swap { subject, replaced: post.lexicon.singular(subject), noun }
}
