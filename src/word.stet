// One word of a letter, and what kind of word it is.
import unicode
import ./improper_words
import ./lexicon { Lexicon }
import ./subjects { Subject }
import ./tokens { Token }
import ./verbs { Verb }

pub type Kind =
  | subject(Subject)
  | verb(Verb)  // one of those that hint at something
  | improper    // never fit for a letter, such as "kiss"
  | blot        // inked out
  | time        // either letter of "a.m." or "p.m."
  | ordinary

pub type Word {
  pub readonly gap: Text,  // the spaces and punctuation that come before it
  pub readonly written: Text,
  pub readonly key: Text,  // in lower case, for looking it up
  pub readonly kind: Kind,
  pub readonly is_plural: Bool = false,  // only ever true of a subject
}
  // A word is what it looks like. A blot is only ink.
  claim if @kind is :blot {
    is_ink(@written) and @key == ""
  } else {
    @key == unicode.lowered(@written)
  }
  claim (@kind is :improper) == (improper_words.has(@key) and @kind is not :subject(_))

pub spec fn is_ink(text: Str) -> Bool { text == "█".repeat(text.size / "█".size) }

// A word is a subject, and a plural, just by its spelling.
pub spec fn Word.is_read_by(self, lexicon: Lexicon) -> Bool {
  @kind is not :blot
    and (every subject: Subject {
      (@kind == :subject(subject)) == lexicon.spells(subject, @key)
    })
    and @is_plural == (@kind is :subject(subject) and @key != lexicon.singular(subject))
}

// Whether this is the "a" of "a.m." or the "p" of "p.m.".
pub fn Word.begins_time(self) -> Bool { @kind is :time and @key != "m" }

// Tells the letters of "a.m." and "p.m." from those of "a hen" and "I'm".
fn is_in_time(earlier: [Word], key: Str, after: Str) -> Bool {
  if key is "a" | "p" { return after.first_bytes(3).equals_no_case_ascii(".m.") }
  earlier.last() is some(last) and last.begins_time()
}

// `earlier` is its sentence so far.
pub fn Word.new(earlier: [Word], token: Token, lexicon: Lexicon) -> Word {
  claim result.is_read_by(lexicon)

  key = unicode.lower(token.written)
  kind: Kind = if lexicon.named(key) is some(subject) {
    :subject(subject)
  } else if improper_words.has(key) {
    :improper
  } else if verbs.named(key) is some(verb) and verb.is_meant_by(token) {
    :verb(verb)
  } else if is_in_time(earlier, key, token.after) {
    :time
  } else {
    :ordinary
  }

  is_plural = kind is :subject(subject) and key != lexicon.singular(subject)
  Word { gap: token.gap, written: token.written, key, kind, is_plural }
}

pub fn Word.subject(self) -> Subject? {
  if @kind is :subject(subject) { subject } else { none }
}

// Nothing is left of the word but its length.
pub fn Word.blotted(self) -> Word {
  Word { gap: @gap, written: "█".repeat(@written.char_count()), key: "", kind: :blot }
}
