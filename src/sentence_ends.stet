// Where a sentence ends.
import unicode
import ./characters { is_capitalized, is_decimal_point, is_pause, is_stop }
import ./improper_words
import ./meanings
import ./tokens { Token }
import ./word { Word }
import ./word_lists { word_set }

pub const sweetheart_key = "evelyn"

const greeting_words = word_set("to oh hello my own very most and")
const short_titles = word_set("mr mrs dr st rev")

// The words that this file reads, besides the hints and the improper ones. None can be a subject.
pub fn looks_for(key: Str) -> Bool {
  greeting_words.has(key) or short_titles.has(key) or key == sweetheart_key or key is "miss" | "for"
}

fn fits_greeting(key: Str) -> Bool {
  improper_words.has(key) or meanings.is_endearment(key) or greeting_words.has(key)
}

// Finds the turnip of "dear turnip". Any subject will do, so that no private meaning can decide
// where a sentence ends.
fn is_pet_name(earlier: [Word], last: Word) -> Bool {
  last.kind is :subject(_)
    and last.gap.is_blank()
    and earlier.last() is some(word)
    and meanings.is_endearment(word.key)
}

// Finds "My dear Evelyn" and "My dear turnip", but not "My heart, Evelyn". Searching backward stops
// at the last name or subject, so a long sentence isn't read again for each one.
fn is_greeting(earlier: [Word], last: Word) -> Bool {
  (last.key == sweetheart_key or is_pet_name(earlier, last))
    and earlier.last_where(word => not fits_greeting(word.key)) is none
}

// The "st" of "21st" is a word too, but it isn't a saint.
fn is_short_title(word: Word) -> Bool {
  is_ordinal = word.key == "st" and word.gap.bytes.last() is some('0'..='9')
  short_titles.has(word.key) and not is_ordinal
}

// Finds "Evelyn," and "Dear Miss Evelyn!", but not "Evelyn says".
fn starts_with_address(first: Token) -> Bool {
  var token = first
  loop {
    key = unicode.lower(token.written)
    next = token.next()
    is_last = next.is_end() or (next.gap.chars.any(is_stop) and not short_titles.has(key))
    if key == sweetheart_key { return is_last or next.gap.chars.any(is_pause) }
    if is_last or not (fits_greeting(key) or short_titles.has(key) or key == "miss") {
      return false
    }

    token = next
  }
}

// Whether the period that begins the gap only shortens `last`, and ends nothing.
fn is_only_shortened(last: Word, next: Token) -> Bool {
  if last.kind is not :time { return is_short_title(last) }
  if last.begins_time() or not (next.is_end() or is_capitalized(next.written)) { return true }

  // Addressing Evelyn never cuts a sentence, even with a capital.
  next.gap.chars.any(is_pause) and starts_with_address(next)
}

// Finds the stop that ends a sentence in the gap after `last`.
fn find_stop(last: Word, next: Token) -> Size? {
  for at, byte in next.gap.bytes {
    if at == 0 and byte == '.' and is_only_shortened(last, next) { continue }
    if is_stop(Char(byte)) and not is_decimal_point(next.gap, at) { return at }
  }

  none
}

// This passes over the pauses in "3,000" and "3-legged".
fn find_end_of_pause(gap: Str) -> Size? {
  for (at, c) in unicode.char_indices(gap) {
    end = at + c.utf8_size()
    is_in_number =
      gap.get(at - 1) is some('0'..='9') and (gap.get(end) is some('0'..='9') or gap[at..] == "-")
    if is_pause(c) and not is_in_number { return end }
  }

  none
}

// Finds where a sentence ends in the gap after `last`, if it does. A greeting is a sentence by
// itself, so that it colors nothing after it.
pub fn find_end(earlier: [Word], last: Word, next: Token) -> Size? {
  gap = next.gap
  stop = find_stop(last, next)
  ends_greeting = is_greeting(earlier, last) and gap.chars.any(is_pause)
  if ends_greeting and find_end_of_pause(gap[..(stop else gap.size)]) is some(end) { return end }
  if stop is some(at) { return at + 1 }
  if next.is_end() { return gap.size }

  // A greeting whose only pause is in a number leaves that number to the next sentence.
  if ends_greeting { 0 } else { none }
}
