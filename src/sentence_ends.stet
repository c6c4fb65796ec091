// Where a sentence ends.
import unicode
import ./characters { is_capitalized, is_decimal_point, is_pause, is_stop }
import ./greetings { begins_address, is_greeting }
import ./titles
import ./tokens { Token }
import ./word { Word }

// The first period of "p.m." ends nothing. The second may be the sentence's stop too, and a capital
// is the only sign of that. But addressing Evelyn never cuts a sentence, even with a capital.
fn goes_on_after_time(last: Word, next: Token) -> Bool {
  if last.begins_time() { return true }
  if next.is_end() { return false }
  not is_capitalized(next.written) or (next.gap.chars.any(is_pause) and begins_address(next))
}

// Whether a period directly after `last` belongs to it, and ends nothing.
fn owns_period(last: Word, next: Token) -> Bool {
  if last.kind is :time {
    goes_on_after_time(last, next)
  } else {
    titles.takes_period(last.gap, last.key)
  }
}

// Finds the stop that ends a sentence in the gap after `last`.
fn find_stop(last: Word, next: Token) -> Size? {
  for at, byte in next.gap.bytes {
    if at == 0 and byte == '.' and owns_period(last, next) { continue }
    if is_stop(Char(byte)) and not is_decimal_point(next.gap, at) { return at }
  }

  none
}

// This passes over the pauses in "3,000" and "3-legged".
fn find_end_of_pause(gap: Str) -> Size? {
  for (at, c) in unicode.char_indices(gap) {
    end = at + c.utf8_size()
    is_in_number =
      gap.get(at - 1) is some('0'..='9') and (gap.get(end) is some('0'..='9') or gap[at..] == "-")
    if is_pause(c) and not is_in_number { return end }
  }

  none
}

// Finds where a sentence ends in the gap after `last`, if it does. A greeting is a sentence by
// itself, so that it colors nothing after it.
pub fn find_end(earlier: [Word], last: Word, next: Token) -> Size? {
  gap = next.gap
  stop = find_stop(last, next)
  ends_greeting = is_greeting(earlier, last) and gap.chars.any(is_pause)
  if ends_greeting and find_end_of_pause(gap[..(stop else gap.size)]) is some(end) { return end }
  if stop is some(at) { return at + 1 }
  if next.is_end() { return gap.size }

  // A greeting whose only pause is in a number leaves that number to the next sentence.
  if ends_greeting { 0 } else { none }
}
