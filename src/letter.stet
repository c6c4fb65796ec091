// A letter as anyone can see it: words, in sentences. It holds no private meanings.
import unicode
import ./characters { is_decimal_point, is_pause, is_stop }
import ./improper_words
import ./lexicon { Lexicon }
import ./meanings
import ./subjects { Subject }
import ./tokens { is_capitalized, is_run, split_run, starts_with_letter }
import ./typing { legible }
import ./word { Word, is_ink }
import ./word_lists { word_set }

// `opening` and `closing` are its own parts of the gaps before and after it. They're kept because
// they can't be worked out again once words are struck.
pub data Sentence { opening: Text, words: List<Word>, closing: Text } where words.size > 0

pub data Letter { sentences: List<Sentence>, ending: Text }

pub spec fn Letter.is_read_by(self, lexicon: Lexicon) -> Bool {
  every sentence in @sentences {
    every word in sentence.words { word.is_read_by(lexicon) }
  }
}

pub const sweetheart_key = "evelyn"

const greeting_words = word_set("to oh hello my own very most and")
const short_titles = word_set("mr mrs dr st rev")

// The words that this file reads, besides the hints and the improper ones. None can be a subject.
pub fn looks_for(key: Str) -> Bool {
  greeting_words.has(key) or short_titles.has(key) or key == sweetheart_key or key is "miss" | "for"
}

fn fits_greeting(key: Str) -> Bool {
  improper_words.has(key) or meanings.is_endearment(key) or greeting_words.has(key)
}

// Finds the turnip of "dear turnip". Any subject will do, so that no private meaning can decide
// where a sentence ends.
fn is_pet_name(earlier: [Word], last: Word) -> Bool {
  last.kind is :subject(_)
    and last.gap.is_blank()
    and earlier.last() is some(word)
    and meanings.is_endearment(word.key)
}

// Finds "My dear Evelyn" and "My dear turnip", but not "My heart, Evelyn". Searching backward stops
// at the last name or subject, so a long sentence isn't read again for each one.
fn is_greeting(earlier: [Word], last: Word) -> Bool {
  (last.key == sweetheart_key or is_pet_name(earlier, last))
    and earlier.last_where(word => not fits_greeting(word.key)) is none
}

// The "st" of "21st" is a word too, but it isn't a saint.
fn is_short_title(word: Word) -> Bool {
  is_ordinal = word.key == "st" and word.gap.bytes.last() is some('0'..='9')
  short_titles.has(word.key) and not is_ordinal
}

// Finds "Evelyn," and "Dear Miss Evelyn!", but not "Evelyn says".
fn starts_with_address(text: Str) -> Bool {
  var rest = text
  loop {
    (written, after) = split_run(rest, of_letters: true)
    (gap, following) = split_run(after, of_letters: false)
    key = unicode.lower(written)
    is_last = following.is_empty() or (gap.chars.any(is_stop) and not short_titles.has(key))
    if key == sweetheart_key { return is_last or gap.chars.any(is_pause) }
    if is_last or not (fits_greeting(key) or short_titles.has(key) or key == "miss") {
      return false
    }

    rest = following
  }
}

// Whether the period that begins this gap only shortens `last`, and ends nothing.
fn is_only_shortened(last: Word, gap: Str, following: Str) -> Bool {
  if last.kind is not :time { return is_short_title(last) }
  if last.begins_time() or not (following.is_empty() or is_capitalized(following)) { return true }

  // Addressing Evelyn never cuts a sentence, even with a capital.
  gap.chars.any(is_pause) and starts_with_address(following)
}

// Finds the stop that ends a sentence in the gap after `last`. `following` starts at the next word.
fn find_stop(last: Word, gap: Str, following: Str) -> Size? {
  for at, byte in gap.bytes {
    if at == 0 and byte == '.' and is_only_shortened(last, gap, following) { continue }
    if is_stop(Char(byte)) and not is_decimal_point(gap, at) { return at }
  }

  none
}

// This passes over the pauses in "3,000" and "3-legged".
fn find_end_of_pause(gap: Str) -> Size? {
  for (at, c) in unicode.char_indices(gap) {
    end = at + c.utf8_size()
    is_in_number =
      gap.get(at - 1) is some('0'..='9') and (gap.get(end) is some('0'..='9') or gap[at..] == "-")
    if is_pause(c) and not is_in_number { return end }
  }

  none
}

// Finds where a sentence ends in the gap after `last`, if it does. A greeting is a sentence by
// itself, so that it colors nothing after it.
fn find_end(earlier: [Word], last: Word, gap: Str, following: Str) -> Size? {
  stop = find_stop(last, gap, following)
  ends_greeting = is_greeting(earlier, last) and gap.chars.any(is_pause)
  if ends_greeting and find_end_of_pause(gap[..(stop else gap.size)]) is some(end) { return end }
  if stop is some(at) { return at + 1 }
  if following.is_empty() { return gap.size }

  // A greeting whose only pause is in a number leaves that number to the next sentence.
  if ends_greeting { 0 } else { none }
}

// Only a letter's first word can have no gap.
spec fn are_whole(words: [Word], is_first_sentence: Bool) -> Bool {
  every at, word in words {
    is_run(word.gap, false)
      and is_run(word.written, true)
      and word.written != ""
      and (word.gap != "" or (is_first_sentence and at == 0))
  }
}

// No word is cut in two, joined to another or hidden in a gap.
pub spec fn Letter.has_whole_words(self) -> Bool {
  is_run(@ending, false) and every at, sentence in @sentences { are_whole(sentence.words, at == 0) }
}

// A word is a run of letters, so "turnip's" and "turnip-like" both have a turnip in them.
fn split_sentences(page: Str, lexicon: Lexicon) -> Letter {
  // Nothing is lost, moved or added.
  claim run_together(result.sentences) + result.ending == page
  claim result.has_whole_words()
  claim result.is_read_by(lexicon)

  var sentences = List<Sentence>(), words = List<Word>(), rest = page
  var opening: Str = ""
  loop {
    invariant run_together(sentences) + spelled_out(words) + rest == page
    invariant every at, sentence in sentences { are_whole(sentence.words, at == 0) }
    invariant are_whole(words, sentences.is_empty())
    invariant if words.is_empty() { sentences.is_empty() } else { not starts_with_letter(rest) }

    (gap, from_word) = split_run(rest, of_letters: false)
    (written, after) = split_run(from_word, of_letters: true)
    if words.is_empty() { opening = gap }
    if words.last() is some(last)
        and find_end(words[..words.size - 1], last, gap, from_word) is some(end) {
      (closing, between) = divide(gap, end, is_last: written.is_empty())
      sentences.push(Sentence {
        opening: without_lone_numbers(opening).trim_start(),
        words: replace(edit words, []),
        closing,
      })

      opening = between
    }

    if written.is_empty() { return Letter { sentences, ending: gap } }
    word = Word(words, gap, written, after, lexicon)
    words.push(word)
    rest = after
  }
}

pub fn parse(typed: Str, lexicon: Lexicon) -> Letter {
  claim run_together(result.sentences) + result.ending == legible(typed).trim()
  claim result.has_whole_words()
  claim result.is_read_by(lexicon)

  split_sentences(legible(typed).trim(), lexicon)
}

spec fn spelled_out(words: [Word]) -> [u8] { words.flat_map(word => word.gap.bytes + word.written) }

spec fn run_together(sentences: [Sentence]) -> [u8] {
  sentences.flat_map(each => spelled_out(each.words))
}

pub fn Letter.text(self) -> Text {
  // Each word is printed as it's written, after its gap, and nothing else is but the ending.
  claim result == run_together(@sentences) + @ending

  var text = ""
  for sentence in @sentences {
    for word in sentence.words { text.add("{word.gap}{word.written}") }
  }

  text + @ending
}

fn is_numeral(c: Char) -> Bool { unicode.category(c) is :decimal_number | :other_number }

fn is_sign(c: Char) -> Bool {
  c is '#' | '+' | '−' | '<' or unicode.category(c) == :currency_symbol
}

fn is_opening(c: Char) -> Bool {
  unicode.category(c) is :open_punctuation | :initial_punctuation
}

fn is_closing(c: Char) -> Bool {
  unicode.category(c) is :close_punctuation | :final_punctuation
}

fn is_straight_quote(c: Char) -> Bool { c is '"' | '\'' }

// Finds the first quote or bracket that's left open in the marks after a sentence's end. With no
// space to go by, a straight quote is taken to close after a stop, and to open after a greeting.
fn find_opening(marks: Str, follows_stop: Bool) -> Size? {
  first_space = marks.find_or_end(' ')
  var opening: Size? = none
  for (at, c) in unicode.char_indices(marks) {
    is_after_space = marks.get(at - 1) is some(' ')
    is_before_space = marks.get(at + c.utf8_size()) is some(' ')
    if is_before_space and (is_closing(c) or is_straight_quote(c)) {
      opening = none
    } else if is_opening(c) or (is_straight_quote(c) and (is_after_space or not follows_stop)) {
      // The bracket in " :(" opens nothing.
      if opening is none and (is_after_space or at < first_space) { opening = at }
    }
  }

  opening
}

// Leaves off what belongs to a number that follows: its sign, or after a greeting, the point of
// ".5".
fn without_sign(marks: Str, follows_stop: Bool) -> Str {
  rest = if follows_stop or marks.ends_with("..") { marks } else { marks.trim_suffix(".") }
  unicode.split_suffix_where(rest, is_sign).0
}

// Divides a gap in which a sentence has its `end` into that sentence's part, and the rest.
fn divide(gap: Str, end: Size, is_last: Bool) -> (Str, Str) {
  // Nothing is lost, and nothing goes to both.
  claim gap == result.0 + result.1

  (marks, numbers) = unicode.split_prefix_where(gap[end..], c => not is_numeral(c))
  if is_last and numbers.is_empty() { return (gap, "") }

  follows_stop = gap.get(end - 1) is some(byte) and is_stop(Char(byte))
  kept = if (find_opening(marks, follows_stop) else marks.find_last(' ')) is some(at) {
    marks[..at].trim_end()
  } else if numbers.is_empty() {
    marks
  } else {
    without_sign(marks, follows_stop)
  }

  cut = end + kept.size
  (gap[..cut], gap[cut..])
}

// Takes what comes before a sentence's first word. A number there with a stop after it has no word
// in its sentence, and is part of no other.
fn without_lone_numbers(gap: Str) -> Str {
  var last_end: Size? = none, has_number = false
  for (at, c) in unicode.char_indices(gap) {
    if is_numeral(c) {
      has_number = true
    } else if has_number and is_stop(c) and not is_decimal_point(gap, at) {
      last_end = at + 1
      has_number = false
    }
  }

  if last_end is some(end) { divide(gap, end, is_last: false).1 } else { gap }
}

// The spaces and punctuation before a word, leaving out those that end the previous sentence.
pub fn Letter.gap_before(self, at: Size, position: Size) -> Str {
  require at < @sentences.size, position < @sentences[at].words.size

  if position == 0 { @sentences[at].opening } else { @sentences[at].words[position].gap }
}

// The punctuation that ends a sentence.
pub fn Letter.gap_after(self, at: Size) -> Str {
  require at < @sentences.size

  @sentences[at].closing
}

// One sentence by itself, with its own punctuation and numbers.
pub fn Letter.quote(self, at: Size) -> Text {
  require at < @sentences.size

  var text = ""
  for position, word in @sentences[at].words {
    text.add(@gap_before(at, position))
    text.add(word.written)
  }

  text + @gap_after(at)
}

pub spec fn Sentence.mentions(self, subject: Subject) -> Bool {
  any word in @words { word.kind == :subject(subject) }
}

pub spec fn Letter.mentions(self, subject: Subject) -> Bool {
  any sentence in @sentences { sentence.mentions(subject) }
}

// Whether the subject is printed, in any capitals. This looks at the text, and at no kind or key.
pub spec fn Letter.shows(self, subject: Subject, lexicon: Lexicon) -> Bool {
  any sentence in @sentences {
    any word in sentence.words {
      not is_ink(word.written) and lexicon.spells(subject, unicode.lowered(word.written))
    }
  }
}

// Lists every mention, in order.
pub fn Sentence.subjects(self) -> List<Subject> { @words.filter_map(word => word.subject()) }
pub fn Letter.subjects(self) -> List<Subject> { @sentences.flat_map(each => each.subjects()) }

pub fn Sentence.has_blot(self) -> Bool { @words.any(word => word.kind is :blot) }
pub fn Letter.has_blot(self) -> Bool { @sentences.any(each => each.has_blot()) }
