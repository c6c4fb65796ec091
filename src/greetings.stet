// The two ways to call Evelyn by name. A greeting begins a sentence, and an address is inside one.
import unicode
import ./characters { is_pause, is_stop }
import ./improper_words
import ./meanings
import ./titles
import ./tokens { Token }
import ./word { Word }
import ./word_lists { word_set }

pub const sweetheart_key = "evelyn"

const greeting_words = word_set("to oh hello my own very most and")

pub fn looks_for(key: Str) -> Bool { key == sweetheart_key or greeting_words.has(key) }

// What may come before the name. An address may have titles too.
fn fits_greeting(key: Str) -> Bool {
  improper_words.has(key) or meanings.is_endearment(key) or greeting_words.has(key)
}

fn fits_address(key: Str) -> Bool { fits_greeting(key) or titles.is_title(key) }

// Finds the turnip of "dear turnip". Any subject will do, so that no private meaning can decide
// where a sentence ends.
fn is_pet_name(earlier: [Word], last: Word) -> Bool {
  last.kind is :subject(_)
    and last.gap.is_blank()
    and earlier.last() is some(word)
    and meanings.is_endearment(word.key)
}

// Finds "My dear Evelyn" and "My dear turnip", but not "My heart, Evelyn". Searching backward stops
// at the last name or subject, so a long sentence isn't read again for each one.
pub fn is_greeting(earlier: [Word], last: Word) -> Bool {
  (last.key == sweetheart_key or is_pet_name(earlier, last))
    and earlier.last_where(word => not fits_greeting(word.key)) is none
}

// Finds "Evelyn," and "Dear Miss Evelyn!", but not "Evelyn says". No pet name can take her place.
pub fn begins_address(first: Token) -> Bool {
  var token = first
  loop {
    key = unicode.lower(token.written)
    next = token.next()
    is_last = next.is_end() or (next.gap.chars.any(is_stop) and not titles.is_short(key))
    if key == sweetheart_key { return is_last or next.gap.chars.any(is_pause) }
    if is_last or not fits_address(key) { return false }
    token = next
  }
}
