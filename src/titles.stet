// The titles that can come before a name: five short ones, and "Miss".
import ./characters { is_capitalized }
import ./tokens { Token }
import ./word_lists { word_set }

// Any other short title, such as "Col.", is an ordinary word.
const short_titles = word_set("mr mrs dr st rev")

const miss = "Miss"

// These two take a word in lower case.
pub fn is_short(key: Str) -> Bool { short_titles.has(key) }
pub fn is_title(key: Str) -> Bool { is_short(key) or key.equals_no_case_ascii(miss) }

pub fn looks_for(key: Str) -> Bool { is_title(key) }

// Whether a period after this word only shortens a title. The "st" of "21st" isn't a saint.
pub fn takes_period(gap_before: Str, key: Str) -> Bool {
  is_ordinal = key == "st" and gap_before.bytes.last() is some('0'..='9')
  is_short(key) and not is_ordinal
}

// Tells "Miss Pratt" from "I miss you".
pub fn is_miss(token: Token) -> Bool {
  token.written == miss and is_capitalized(token.word_beside())
}
