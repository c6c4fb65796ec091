import ./helpers { cost, parse, sentence_sizes, shown, taught }
import ./subjects { Subject }

expect parse(" a\tb\u{1b}[2J\u{202e} ").text() == "a b[2J"

test "a letter reads as it was written" (typed: Text) {
  expect parse(typed).text() == legible(typed).trim()
}

// Unicode has nothing beyond these but ideographs, invisible characters and private ones.
fn visible_chars() -> List<Char> {
  List
    .filled_by(0x20000, code => code)
    .filter_map(code => Char.of(u32(code)))
    .filter(c => not (c.is_space() or c.is_unsafe_to_print() or unicode.is_default_ignorable(c)))
}

fn is_combining(c: Char) -> Bool { unicode.category(c).label.starts_with("M") }

fn fancy_chars() -> List<Char> {
  visible_chars().filter(c => unicode.nfkc("{c}") != unicode.nfc("{c}"))
}

test "no fancy character moves the edge of a word, unless it's a letter in a circle or the like" {
  for c in fancy_chars() {
    plain = unicode.nfkc("{c}")
    is_joined = is_letter(c) or is_combining(c) or (plain.size == 1 and plain[0].is_letter())
    expected: List<Subject> = if is_joined { [] } else { [:hen, :egg] }
    expect (c, parse("hen{c}egg").subjects()) == (c, expected)
  }
}

test "every fraction, power and other numeral is printed as it was typed" {
  for c in fancy_chars() {
    if unicode.category(c) == :other_number { expect parse("1{c}").text() == "1{c}" }
  }
}

test "a fancy stop is still a stop" {
  expect sentence_sizes("One{each("…", "‼", "⁉", "！", "．", "；", "\u{37e}")}two") == [1, 1]
}

test "no mark cuts a word in two, and only an accent can make it another word" {
  for mark in visible_chars().filter(is_combining) {
    typed = "h{mark}e{mark}{mark}n{mark}"
    expect (mark, sentence_sizes(typed)) == (mark, [1])
    expect (mark, parse("t{mark}hen é{mark}hen").subjects()) == (mark, [])
    if unicode.nfc(typed) == typed { expect (mark, parse(typed).subjects()) == (mark, [:hen]) }
  }
}

test "accents, other scripts and marked symbols are kept" {
  typed = each("fiancée", "Việt", "नमस्ते", "שָׁלוֹם", "a ≠ b", "1\u{20e3}")
  expect parse(each(typed, unicode.nfd(typed))).text() == unicode.nfc(typed)
}

test "nothing that can be typed comes out as her ink" {
  expect not parse(visible_chars().map(c => "{c}").join(each("", " ", "a"))).text().contains("█")
}

expect parse("A ██ hen█").text() == "A ## hen#"

test "two letters that leave her hands looking the same are read and judged the same" {
  struck = "I kiss you and put the spoon to my lips."
  forged = shown(struck)
  expect shown(forged) != shown(struck)
    or (taught(forged), cost(forged)) == (taught(struck), cost(struck))
}
