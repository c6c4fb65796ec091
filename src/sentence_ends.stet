// Where a sentence ends: at a stop, after a greeting, or with the letter.
import unicode
import ./characters { is_capitalized, is_decimal_point, is_pause, is_stop }
import ./greetings { begins_address, is_greeting }
import ./titles
import ./tokens { Token }
import ./word { Word }

// What ends a sentence. Every position in this file is that of a mark, in the gap after a word.
pub type End =
  | stop(Size)
  | pause(Size)  // the comma, colon or dash after a greeting
  | name         // A greeting's only pause is in a number, as in "Dear Evelyn 3,000 thanks".
  | letter       // The letter runs out, with no mark to end it.

// The first period of "p.m." ends nothing. The second may be the sentence's stop too, and a capital
// is the only sign of that. But addressing Evelyn never cuts a sentence, even with a capital.
fn goes_on_after_time(last: Word, next: Token) -> Bool {
  if last.begins_time() { return true }
  if next.is_end() { return false }
  not is_capitalized(next.written) or (next.gap.chars.any(is_pause) and begins_address(next))
}

// Whether a period directly after `last` belongs to it, and ends nothing.
fn owns_period(last: Word, next: Token) -> Bool {
  if last.kind is :time {
    goes_on_after_time(last, next)
  } else {
    titles.takes_period(last.gap, last.key)
  }
}

fn find_stop(last: Word, next: Token) -> Size? {
  for at, byte in next.gap.bytes {
    if at == 0 and byte == '.' and owns_period(last, next) { continue }
    if is_stop(Char(byte)) and not is_decimal_point(next.gap, at) { return at }
  }

  none
}

// This passes over the pauses in "3,000" and "3-legged".
fn find_pause(gap: Str) -> Size? {
  for (at, c) in unicode.char_indices(gap) {
    is_in_number = gap.get(at - 1) is some('0'..='9')
      and (gap.get(at + c.utf8_size()) is some('0'..='9') or gap[at..] == "-")
    if is_pause(c) and not is_in_number { return at }
  }

  none
}

// Finds what ends a sentence between `last` and `next`, if anything does. `earlier` is the rest of
// the sentence. A greeting is a sentence by itself, so that it colors nothing after it.
pub fn find_end(earlier: [Word], last: Word, next: Token) -> End? {
  stop = find_stop(last, next)
  ends_greeting = is_greeting(earlier, last) and next.gap.chars.any(is_pause)
  if ends_greeting and find_pause(next.gap[..(stop else next.gap.size)]) is some(at) {
    return :pause(at)
  }

  if stop is some(at) { return :stop(at) }
  if next.is_end() { return :letter }
  if ends_greeting { :name } else { none }
}
