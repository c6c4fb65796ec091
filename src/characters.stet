// The kinds of character that make up words, and that part them.
import unicode

// Unicode counts some apostrophes and accents as letters, such as the one in "henʼs".
pub fn is_letter(c: Char) -> Bool { unicode.is_letter(c) and c is not '\u{2b9}'..='\u{2ff}' }

pub fn is_stop(c: Char) -> Bool { c is '.' | '!' | '?' | ';' }
pub fn is_pause(c: Char) -> Bool { c is ',' | ':' or unicode.category(c) == :dash_punctuation }

// Finds the point in "3.30" and " .5".
pub fn is_decimal_point(gap: Str, at: Size) -> Bool {
  gap.get(at) is some('.')
    and gap.get(at - 1) is some('0'..='9' | ' ')
    and gap.get(at + 1) is some('0'..='9')
}

pub fn is_capitalized(word: Str) -> Bool { word.chars.first() is some(c) and unicode.is_upper(c) }
