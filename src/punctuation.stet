// Shares out the punctuation and numbers between two sentences, so that each can be quoted alone.
import unicode
import ./characters { is_decimal_point, is_stop }

fn is_numeral(c: Char) -> Bool { unicode.category(c) is :decimal_number | :other_number }

fn is_sign(c: Char) -> Bool {
  c is '#' | '+' | '−' | '<' or unicode.category(c) == :currency_symbol
}

fn is_opening(c: Char) -> Bool {
  unicode.category(c) is :open_punctuation | :initial_punctuation
}

fn is_closing(c: Char) -> Bool {
  unicode.category(c) is :close_punctuation | :final_punctuation
}

fn is_straight_quote(c: Char) -> Bool { c is '"' | '\'' }

// Finds the first quote or bracket that's left open in the marks after a sentence's end. With no
// space to go by, a straight quote is taken to close after a stop, and to open after a greeting.
fn find_opening(marks: Str, follows_stop: Bool) -> Size? {
  first_space = marks.find_or_end(' ')
  var opening: Size? = none
  for (at, c) in unicode.char_indices(marks) {
    is_after_space = marks.get(at - 1) is some(' ')
    is_before_space = marks.get(at + c.utf8_size()) is some(' ')
    if is_before_space and (is_closing(c) or is_straight_quote(c)) {
      opening = none
    } else if is_opening(c) or (is_straight_quote(c) and (is_after_space or not follows_stop)) {
      // The bracket in " :(" opens nothing.
      if opening is none and (is_after_space or at < first_space) { opening = at }
    }
  }

  opening
}

// Leaves off what belongs to a number that follows: its sign, or after a greeting, the point of
// ".5".
fn without_sign(marks: Str, follows_stop: Bool) -> Str {
  rest = if follows_stop or marks.ends_with("..") { marks } else { marks.trim_suffix(".") }
  unicode.split_suffix_where(rest, is_sign).0
}

// Divides a gap in which a sentence has its `end` into that sentence's part, and the rest.
pub fn divide(gap: Str, end: Size, is_last: Bool) -> (Str, Str) {
  // Nothing is lost, and nothing goes to both.
  claim gap == result.0 + result.1

  (marks, numbers) = unicode.split_prefix_where(gap[end..], c => not is_numeral(c))
  if is_last and numbers.is_empty() { return (gap, "") }

  follows_stop = gap.get(end - 1) is some(byte) and is_stop(Char(byte))
  kept = if (find_opening(marks, follows_stop) else marks.find_last(' ')) is some(at) {
    marks[..at].trim_end()
  } else if numbers.is_empty() {
    marks
  } else {
    without_sign(marks, follows_stop)
  }

  cut = end + kept.size
  (gap[..cut], gap[cut..])
}

// Takes what comes before a sentence's first word. A number there with a stop after it has no word
// in its sentence, and is part of no other.
pub fn without_lone_numbers(gap: Str) -> Str {
  var last_end: Size? = none, has_number = false
  for (at, c) in unicode.char_indices(gap) {
    if is_numeral(c) {
      has_number = true
    } else if has_number and is_stop(c) and not is_decimal_point(gap, at) {
      last_end = at + 1
      has_number = false
    }
  }

  if last_end is some(end) { divide(gap, end, is_last: false).1 } else { gap }
}
