// Makes a typed line legible, before anything is read from it.
import unicode
import ./characters { is_letter, is_stop }

// These draw a line under or through the character before them, and are never taken for accents.
fn is_ruling(c: Char) -> Bool { c is '\u{331}'..='\u{336}' }

// A mark that hasn't merged with its Latin letter, as an accent does, would cut the word in two.
fn without_loose_marks(composed: Str) -> Text {
  var page = "", is_on_latin = false
  for c in composed.chars {
    is_mark = unicode.category(c) is :nonspacing_mark | :spacing_mark | :enclosing_mark
    if not is_mark { is_on_latin = unicode.script(c) == :latin }
    if not (is_mark and is_on_latin) { page.push_char(c) }
  }

  page
}

// Turns "ﬁ" into "fi", "ⓗ" into "h" and "…" into "...". It leaves "™" and "½" alone, since their
// plain forms would run into the word or the number beside them.
fn plain_form(c: Char) -> Text {
  plain = unicode.nfkc("{c}")
  reads_alike = if is_letter(c) {
    plain.chars.all(is_letter)
  } else {
    plain.chars.all(is_stop) or (plain.size == 1 and unicode.category(c) != :other_number)
  }

  if reads_alike { plain } else { "{c}" }
}

// Leaves only what shows on a page, so that no invisible character can disguise a word, and no
// control character reaches the terminal.
pub fn legible(typed: Str) -> Text {
  var page = ""
  for c in unicode.nfd(typed).chars {
    if c.is_space() {
      page.push(' ')
    } else if c == '█' {
      page.push('#')  // Only the chaperone makes blots.
    } else if not (c.is_unsafe_to_print() or unicode.is_default_ignorable(c) or is_ruling(c)) {
      page.add(plain_form(c))
    }
  }

  without_loose_marks(unicode.nfc(page))
}
