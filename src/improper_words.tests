// The proofs take the list as given. So its words are written out again here, and each is tried in
// a letter.
import ./helpers { round_of, shown, taught }
import ./meanings { Meaning }

fn is_struck(word: Str) -> Bool { shown(word) == "█".repeat(word.size) }

test "no meaning can be written outright" {
  meaning = each(Meaning.all)
  expect is_struck(each(meaning.singular, meaning.plural))
}

test "nor can the other improper words" {
  words = """
    loves loved loving lover lovers beloved sweetheart sweethearts kissed kissing embraced embracing
    caress caresses adore adores adored passion passions desire desires
    marry marries married marriage marriages elope elopes eloped
    """
  for word in words.words() { expect is_struck(word) }
}

const improper_verbs: List<Text> = [
  "love", "kiss", "embrace", "caress", "adore", "desire", "marry", "elope",
]

// The plain, -s, past and -ing forms. They go by English spelling, so that a gap in the game's list
// can't be copied here.
fn forms_of(verb: Str) -> List<Text> {
  if verb.strip_suffix("e") is some(stem) { return [verb, "{stem}es", "{stem}ed", "{stem}ing"] }
  if verb.strip_suffix("y") is some(stem) { return [verb, "{stem}ies", "{stem}ied", "{verb}ing"] }
  [verb, "{verb}es", "{verb}ed", "{verb}ing"]
}

test "an improper verb is struck in every form, and counts once toward a burning" {
  for form in forms_of(each(improper_verbs)) {
    for written in [form, form.upper_ascii()] {
      expect (written, is_struck(written)) == (written, true)
      expect round_of("Hens. Passion, {written}.").sent.inspection.verdict == :passed
      expect round_of("Hens. Passion, passion, {written}.").sent.inspection.verdict == :burned
    }
  }
}

test "other words from the same roots are proper" {
  words = """
    lovely lovable lovingly kissable embraceable caressingly adorable adoration adorer adoringly
    desirable desirous unmarried remarry elopement
    """
  for word in words.words() { expect shown(word) == word }
}

test "an improper verb doesn't get by in the past, or with -ing" {
  typed = "I caressed the turnip, adoring you, and we are eloping and marrying."
  expect shown(typed) == "I ████████ the turnip, ███████ you, and we are ███████ and ████████."
  expect round_of(typed).sent.inspection.verdict == :burned

  expect shown("I DESIRED the hen.") == "I ███████ the hen."
  expect shown("I am caressing the dear hen.") == "I am █████████ the dear hen."
  expect taught(each("I DESIRED the hen.", "I am caressing the dear hen.")).is_empty()
  expect shown("The adorable hen is well.") == "The adorable hen is well."
}
