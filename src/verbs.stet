// The verbs that hint at something. What one means to Evelyn, and whether the chaperone finds it
// warm, belong to the verb, so they can't differ between its forms.
import ./meanings { Meaning }
import ./titles
import ./tokens { Token }

// A case's name is its plain form.
pub table Verb | other_forms: Str                 | meaning: Meaning | is_warm: Bool {
  miss         | "misses missed missing"          | :longing         | true
  ache         | "aches ached aching"             | :longing         | true
  yearn        | "yearns yearned yearning"        | :longing         | true
  pine         | "pines pined pining"             | :longing         | true
  sigh         | "sighs sighed sighing"           | :longing         | true
  dream        | "dreams dreamed dreamt dreaming" | :longing         | true
  long         | "longs longed"                   | :longing         | true  // "Longing" is improper.
  cherish      | "cherishes cherished cherishing" | :love            | true
  peck         | "pecks pecked pecking"           | :kiss            | false
  hug          | "hugs hugged hugging"            | :embrace         | true
  clasp        | "clasps clasped clasping"        | :embrace         | true
  squeeze      | "squeezes squeezed squeezing"    | :embrace         | true
  hold         | "holds held holding"             | :embrace         | false
  wrap         | "wraps wrapped wrapping"         | :embrace         | false
  meet         | "meets met meeting"              | :tryst           | false
  vow          | "vows vowed vowing"              | :wedding         | true
}

const verbs_by_form: Map<Text, Verb> = index_forms()

fn index_forms() -> Map<Text, Verb> {
  var index = Map<Text, Verb>()
  for verb in Verb.all {
    index[verb.name] = verb
    for form in verb.other_forms.words() { index[form] = verb }
  }

  index
}

// Takes a word in lower case.
pub fn named(word: Str) -> Verb? { verbs_by_form.get(word) }

// Tells "I long for you" from "a long sermon".
const after_long = "for"

// Whether a word that's spelled like this verb is being used as it.
pub fn Verb.is_meant_by(self, token: Token) -> Bool {
  match self {
    :miss => not titles.is_miss(token)
    :long => token.word_beside().equals_no_case_ascii(after_long)
    else => true
  }
}

pub fn looks_for(key: Str) -> Bool { named(key) is not none or key == after_long }
