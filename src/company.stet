// What the chaperone thinks odd to find in the same sentence as a respectable subject.
import ./comparison { is_comparison }
import ./letter { Sentence }
import ./subjects { Subject }
import ./word { Word }
import ./word_lists { word_set }

pub type Oddity =
  | blot
  | warmth(Text)
  | comparison
  | stray(Subject)  // a subject from another topic

// These are besides the warm verbs in verbs.stet.
const warm_words = word_set("""
  heart hearts soul bosom breast devotion devoted fond fondly
  lips lip mouth cheek cheeks arms waist
  lonely sleepless midnight moonlight moonlit secret secretly alone
  altar aisle bride groom veil forever husband wife
  dear dearest sweet sweetest precious pet angel eyes smile beautiful lovely handsome
  tender tenderly tremble trembles trembling blush blushes pillow bed
  """)

// Housekeeping gives a subject an honest reason to be mentioned.
const sensible_words = word_set("""
  boil boils boiled boiling stew stewed peel peeled bake baked roast roasted soup supper breakfast
  mend mends mended mending darn darned knit knitted wash washed polish polished dust dusted scrub
  scrubbed market grocer price prices penny pence shilling shillings buy bought order ordered
  rain rains rained raining damp frost forecast church vicar sunday choir feed fed coop pantry
  """)

pub fn looks_for(key: Str) -> Bool { warm_words.has(key) or sensible_words.has(key) }

pub fn Oddity.points(self) -> Int {
  match self {
    :blot => 3
    :warmth(_) | :comparison => 2
    :stray(_) => 1
  }
}

fn is_warm(word: Word) -> Bool {
  if word.kind is :verb(verb) { verb.is_warm } else { warm_words.has(word.key) }
}

// Lists each kind at most once, the gravest first.
pub fn oddities(sentence: Sentence, subject: Subject) -> List<Oddity> {
  var found = List<Oddity>()
  if sentence.has_blot() { found.push(:blot) }
  if sentence.words.first_where(is_warm) is some(warm) { found.push(:warmth(warm.key)) }

  if is_comparison(sentence) { found.push(:comparison) }
  if sentence.subjects().first_where(other => other.topic != subject.topic) is some(other) {
    found.push(:stray(other))
  }

  found
}

// A sensible word in the sentence halves the oddness, but never quite excuses it.
pub fn oddness(sentence: Sentence, subject: Subject) -> Int {
  points = oddities(sentence, subject).sum(oddity => oddity.points())
  if sentence.words.any(word => sensible_words.has(word.key)) { points.ceil_div(2) } else { points }
}
