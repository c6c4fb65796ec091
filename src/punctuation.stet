// Shares out the punctuation and numbers between two sentences, so that each can be quoted alone.
import unicode
import ./characters { is_decimal_point, is_stop }
import ./sentence_ends { End }

fn is_numeral(c: Char) -> Bool { unicode.category(c) is :decimal_number | :other_number }

fn is_sign(c: Char) -> Bool {
  c is '#' | '+' | '−' | '<' or unicode.category(c) == :currency_symbol
}

fn is_opening(c: Char) -> Bool {
  unicode.category(c) is :open_punctuation | :initial_punctuation
}

fn is_closing(c: Char) -> Bool {
  unicode.category(c) is :close_punctuation | :final_punctuation
}

fn is_straight_quote(c: Char) -> Bool { c is '"' | '\'' }

// Finds the first quote or bracket that's left open.
fn find_opening(marks: Str) -> Size? {
  first_space = marks.find_or_end(' ')
  var opening: Size? = none
  for (at, c) in unicode.char_indices(marks) {
    is_after_space = marks.get(at - 1) is some(' ')
    is_before_space = marks.get(at + c.utf8_size()) is some(' ')
    if is_before_space and (is_closing(c) or is_straight_quote(c)) {
      opening = none
    } else if is_opening(c) or is_straight_quote(c) {
      // The bracket in " :(" opens nothing.
      if opening is none and (is_after_space or at < first_space) { opening = at }
    }
  }

  opening
}

// The next sentence begins with whatever it opens, or else after the last space.
fn find_start(marks: Str) -> Size? { find_opening(marks) else marks.find_last(' ') }

// A number keeps its sign, as in "£3".
fn without_sign(marks: Str) -> Str { unicode.split_suffix_where(marks, is_sign).0 }

// With no space to go by, a straight quote after a stop is taken to close, as in `"Good day."You`.
fn kept_after_stop(marks: Str, is_before_number: Bool) -> Str {
  closers = unicode.split_prefix_where(marks, c => c != ' ' and not is_opening(c)).0
  if find_start(marks[closers.size..]) is some(at) { return marks[..closers.size + at].trim_end() }
  if is_before_number { without_sign(marks) } else { marks }
}

// A greeting leads into what follows. So a straight quote is taken to open, as in `Evelyn—"You`,
// and a single period to be the point of ".5".
fn kept_after_greeting(marks: Str, is_before_number: Bool) -> Str {
  if find_start(marks) is some(at) { return marks[..at].trim_end() }
  if not is_before_number { return marks }
  without_sign(if marks.ends_with("..") { marks } else { marks.trim_suffix(".") })
}

// Divides the gap in which a sentence ends into that sentence's part, and the rest. `is_last` says
// that no word follows.
pub fn divide(gap: Str, end: End, is_last: Bool) -> (Str, Str) {
  // Nothing is lost, and nothing goes to both.
  claim gap == result.0 + result.1

  from_end = match end {
    :stop(at) | :pause(at) => gap[at..]
    :name => gap
    :letter => ""
  }

  // A number after the end is never this sentence's, so only the marks before one are in doubt.
  (marks, numbers) = unicode.split_prefix_where(from_end, c => not is_numeral(c))
  is_before_number = not numbers.is_empty()
  kept = if is_last and not is_before_number {
    marks
  } else if end is :stop(_) {
    kept_after_stop(marks, is_before_number)
  } else {
    kept_after_greeting(marks, is_before_number)
  }

  cut = gap.size - from_end.size + kept.size
  (gap[..cut], gap[cut..])
}

// Takes what comes before a sentence's first word. A number there with a stop after it has no word
// in its sentence, and is part of no other.
pub fn without_lone_numbers(gap: Str) -> Str {
  var last_stop: Size? = none, has_number = false
  for (at, c) in unicode.char_indices(gap) {
    if is_numeral(c) {
      has_number = true
    } else if has_number and is_stop(c) and not is_decimal_point(gap, at) {
      last_stop = at
      has_number = false
    }
  }

  if last_stop is some(at) { divide(gap, :stop(at), is_last: false).1 } else { gap }
}
