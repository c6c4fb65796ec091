// Cuts text into words and the gaps between them, without asking what any of them mean.
import unicode
import ./characters { is_letter }

pub spec fn is_run(text: Str, of_letters: Bool) -> Bool {
  every c in text.chars { is_letter(c) == of_letters }
}

pub spec fn starts_with_letter(text: Str) -> Bool { text.chars.first() is some(c) and is_letter(c) }

// Splits off all the letters that the text starts with, or all the other characters.
pub inline fn split_run(text: Str, of_letters: Bool) -> (Str, Str) {
  claim text == result.0 + result.1
  claim is_run(result.0, of_letters)
  claim result.1 == "" or starts_with_letter(result.1) != of_letters

  var size = 0
  for c in text.chars {
    invariant size + _rest.size == text.size
      and text.is_boundary(size)
      and text.bytes[size..] == _rest
    invariant is_run(text[..size], of_letters)

    if is_letter(c) != of_letters { break }
    prove text.bytes[..size + c.utf8_size()]
      == text.bytes[..size] + text.bytes[size..size + c.utf8_size()]
    prove utf8_chars(text.bytes[size..size + c.utf8_size()]) == [Int(c)]
    proof utf8_chars_join(text.bytes[..size], text.bytes[size..size + c.utf8_size()])
    size += c.utf8_size()
  }

  (text[..size], text[size..])
}

// This is empty unless only spaces come before the word.
pub fn leading_word(text: Str) -> Str { unicode.split_prefix_where(text.trim_start(), is_letter).0 }

pub fn is_capitalized(word: Str) -> Bool { word.chars.first() is some(c) and unicode.is_upper(c) }
