// Cuts text into words and the gaps between them, without asking what any of them mean.
import ./characters { is_letter }

// A word is a run of letters, so "turnip's" and "turnip-like" both have a turnip in them.
pub data Token {
  gap: Str,      // the spaces, punctuation and numbers before the word
  written: Str,  // empty if the text has no more words
  after: Str,    // all the rest of the text
}

pub spec fn is_run(text: Str, of_letters: Bool) -> Bool {
  every c in text.chars { is_letter(c) == of_letters }
}

pub spec fn starts_with_letter(text: Str) -> Bool { text.chars.first() is some(c) and is_letter(c) }

// Splits off all the letters that the text starts with, or all the other characters.
inline fn split_run(text: Str, of_letters: Bool) -> (Str, Str) {
  claim text == result.0 + result.1
  claim is_run(result.0, of_letters)
  claim result.1 == "" or starts_with_letter(result.1) != of_letters

  var size = 0
  for c in text.chars {
    invariant size + _rest.size == text.size
      and text.is_boundary(size)
      and text.bytes[size..] == _rest
    invariant is_run(text[..size], of_letters)

    if is_letter(c) != of_letters { break }
    prove text.bytes[..size + c.utf8_size()]
      == text.bytes[..size] + text.bytes[size..size + c.utf8_size()]
    prove utf8_chars(text.bytes[size..size + c.utf8_size()]) == [Int(c)]
    proof utf8_chars_join(text.bytes[..size], text.bytes[size..size + c.utf8_size()])
    size += c.utf8_size()
  }

  (text[..size], text[size..])
}

pub inline fn Token.first(text: Str) -> Token {
  claim text == result.gap + result.written + result.after
  claim is_run(result.gap, false) and is_run(result.written, true)
  claim not starts_with_letter(result.after)

  (gap, from_word) = split_run(text, of_letters: false)
  (written, after) = split_run(from_word, of_letters: true)
  Token { gap, written, after }
}

pub fn Token.next(self) -> Token { Token.first(@after) }

pub fn Token.is_end(self) -> Bool { @written.is_empty() }

// The next word, or nothing if more than spaces come before it.
pub fn Token.word_beside(self) -> Str { split_run(@after.trim_start(), of_letters: true).0 }
