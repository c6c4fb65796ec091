// How Evelyn and Aunt Honoria read ordinary English, from the typed line to the diary.
import sim
import ./chaperone { Findings }
import ./code { Lesson }
import ./game { Game }
import ./helpers { answer, cost, round_of, shown, taught, wearing_out }
import ./meanings { Meaning }
import ./narration
import ./subjects { Subject }

// The day's entry, which is on Evelyn's reply too.
fn diary_on(typed: Str) -> Text {
  entry = round_of(typed).entry else panic("the letter was returned")
  entry.paragraphs.join(" ")
}

// Evelyn and Aunt Honoria both have to see a hint, and a blot, on the far side of `middle`.
fn expect_one_sentence(middle: Str) {
  hinted = "Lips {middle} spoon."
  expect taught(hinted) == [(:spoon, :kiss)]
  expect cost(hinted) == 4

  blotted = "I kiss {middle} spoon lips."
  expect taught(blotted).is_empty()
  expect cost(blotted) == 7
}

// Neither may let anything in `opening` color the sentence that follows it.
fn expect_sentence_ends(opening: Str) {
  plain = "{opening}the hens are well."
  expect taught(plain).is_empty()
  expect cost(plain) == 2

  hinted = "{opening}I held a hen."
  expect taught(hinted) == [(:hen, :embrace)]
  expect cost(hinted) == 2
}

test "addressing Evelyn doesn't spoil an introduction" {
  expect taught("My heart, Evelyn, is like a cabbage.") == [(:cabbage, :love)]
  expect taught("Your lips, Evelyn, are like muffins.") == [(:muffin, :kiss)]
  expect taught("You, Evelyn, are like a turnip.") == [(:turnip, :darling)]
  expect taught("You are, my dear Evelyn, a perfect turnip.") == [(:turnip, :darling)]
}

test "addressing Evelyn doesn't hide a blot" {
  typed = "I kiss you, Evelyn, and put the spoon to my lips."
  expect shown(typed) == "I ████ you, Evelyn, and put the spoon to my lips."
  expect taught(typed).is_empty()
}

test "two letters that leave her hands looking the same are read and judged the same" {
  struck = "I kiss you and put the spoon to my lips."
  forged = shown(struck)
  expect shown(forged) != shown(struck)
    or (taught(forged), cost(forged)) == (taught(struck), cost(struck))
}

test "a greeting introduces nothing" {
  typed = each(
    "Dear Evelyn: the hens are well.",
    "Dear Evelyn - the hens are well.",
    "To my very dear Evelyn, the hens are well.",
  )
  expect taught(typed).is_empty()
}

test "a blot in a greeting doesn't spoil what follows" {
  typed = "My darling Evelyn, you are like a turnip."
  expect shown(typed) == "My ███████ Evelyn, you are like a turnip."
  expect taught(typed) == [(:turnip, :darling)]
}

test "a subject makes a greeting only after an endearment, and the words of a greeting" {
  expect taught("My dearest turnip: I miss the cloud.") == [(:turnip, :darling), (:cloud, :longing)]
  expect taught("My umbrella, which I held all evening, is wet.") == [(:umbrella, :embrace)]
  expect taught("The dear umbrella, which I held all evening, is wet.") == [(:umbrella, :embrace)]
  expect taught("My dear umbrella, which I held all evening, is wet") == [(:umbrella, :darling)]
}

const pauses: List<Text> = [", ", ",", ": ", " - ", "-", "--", " – ", "—", " ― ", ",\" "]
const openers: List<Text> = ["to", "oh", "hello", "my", "own", "very", "most", "and"]

type WordCount = Int where 0 <= it <= 6

// Words that could all stand before Evelyn's name in a greeting. At most one is improper, so that
// the letter isn't burned.
fn draw_greeting_words(count: WordCount) -> List<Text> {
  endearments = meanings.cues(:darling).words().map(word => "{word}")
  var words = List.filled_by(count, _ => sim.one_of(openers + endearments))
  words.insert(Sim.below(count + 1), sim.one_of<Text>(["", "darling", "beloved", "kisses"]))
  words.map(word => sim.one_of([word, word.upper_ascii(), "{word},"]))
}

test "any greeting is a sentence of its own" (count: WordCount) {
  earlier = sim.one_of<Text>(["", "It is Monday. ", "Evelyn, "])
  name = sim.one_of<Text>(["Evelyn", "EVELYN", "evelyn"])
  greeting = "{draw_greeting_words(count).join(" ")} {name}{sim.one_of(pauses)}"
  expect_sentence_ends(earlier + greeting)
}

test "addressing Evelyn in the middle never cuts a sentence" (count: WordCount) {
  address = "{draw_greeting_words(count).join(" ")} Evelyn{sim.one_of(pauses)}"
  if shown(address).contains("█") {
    expect taught("You, {address} put a spoon to my lips.").is_empty()
    expect cost("You, {address} put a spoon to my lips.") == 7
  } else {
    expect_one_sentence(address)
  }
}

test "one other word, anywhere before the name, makes it no greeting" (count: WordCount) {
  var words = draw_greeting_words(count)
  words.insert(Sim.below(words.size + 1), sim.one_of<Text>(["you", "good", "I", "but"]))
  typed = "{words.join(" ")} Evelyn{sim.one_of(pauses)}a hen."
  expect round_of(typed).sent.inspection.page.sentences.size == 1
}

// A game in which the subject may be a word of mine, may have any meaning, and may be banned.
fn draw_game(subject: Subject) -> Game {
  var game = Game()
  if Sim.below(2) == 0 { _ = game.swap([subject.name, "mouse", "mice"]) }

  word = copy game.post.lexicon.singular(subject)
  if Sim.below(2) == 0 {
    _ = game.play("{word} {meanings.cues(sim.one_of(Meaning.all))}")
  }

  if Sim.below(3) == 0 { _ = game.play(wearing_out([word])) }
  game
}

// All that Evelyn and Aunt Honoria make of a letter.
fn readings(take game: Game, typed: Str) -> (List<Lesson>, Findings) {
  sent = game.play(typed).sent
  (sent.learned, sent.inspection.findings)
}

test "any greeting by a pet name is read as if it had a stop" (count: WordCount, pet: Subject) {
  game = draw_game(pet)
  lexicon = game.post.lexicon
  endearment = sim.one_of(meanings.cues(:darling).words().map(word => "{word}"))
  name = sim.one_of<Text>([lexicon.singular(pet), lexicon.plural(pet)])
  greeting = sim.one_of<Text>(["", "It is Monday. ", "Evelyn, "])
    + draw_greeting_words(count).join(" ")
    + draw_capitals(" {endearment}{sim.one_of<Text>([" ", "  ", "\u{a0}"])}{name}")
  rest = sim.one_of<Text>(["the hens are well.", "I held a hen.", "you are like a spoon."])
  expect readings(game, "{greeting}{sim.one_of(pauses)}{rest}")
    == readings(game, "{greeting}! {rest}")
}

test "no other subject before a pause cuts a sentence" {
  pause = each(pauses)
  for opening in [
    "Turnip",
    "My turnip",
    "My darling turnip",
    "Dear, turnip",
    "Dear-turnip",
    "Dear \"turnip",
    "Dear 2 turnips",
    "Dear own turnip",
    "Dear little turnip",
    "Dear rose",
    "The dear turnip",
    "You, my dear turnip",
    "Dear hen and dear turnip",
    "Dear turnip's",
    "Dear Miss Turnip",
  ] {
    page = round_of("{opening}{pause}a hen.").sent.inspection.page
    expect (opening, page.sentences.size) == (opening, 1)
  }
}

expect taught("Dear Evelyn's hen is well.") == [(:hen, :darling)]

test "greetings and comparisons go by their rules, even where those misread a letter" {
  expect taught("My kisses, Evelyn, are like muffins on your lips.") == [(:muffin, :kiss)]
  expect taught("My eyes, Evelyn, are like puddles.").is_empty()
  expect taught("Dear Miss Evelyn, the hens are well.") == [(:hen, :darling)]
  expect taught("You are, Evelyn, a turnip.").is_empty()
  expect taught("Do you, Evelyn, like turnips?") == [(:turnip, :darling)]
  expect taught("I don't like your hen.") == [(:hen, :darling)]
}

test "a title's period doesn't spoil an introduction" {
  expect taught("I held Mrs. Tubb's umbrella all evening.") == [(:umbrella, :embrace)]
  expect taught("My heart is like MR. Tubb's cabbage.") == [(:cabbage, :love)]
  expect taught("I held it first. The umbrella is wet.").is_empty()
}

test "a title's period doesn't hide a blot" {
  typed = "I kissed Mr. Tubb's dear turnip."
  expect shown(typed) == "I ██████ Mr. Tubb's dear turnip."
  expect taught(typed).is_empty()
}

const titles: List<Text> = ["mr", "mrs", "dr", "st", "rev"]

fn draw_capitals(word: Str) -> Text {
  word.chars.map(c => sim.one_of<Text>(["{c}", "{c}".upper_ascii()])).join("")
}

test "no run of titles cuts a sentence, in any capitals" (count: WordCount) {
  run = List.filled_by(count + 1, _ => {
    draw_capitals(sim.one_of(titles)) + sim.one_of<Text>([". ", ".", "., ", ". & "])
  })

  expect_one_sentence("{run.join("")}{sim.one_of<Text>(["Tubb's", "tubb", "Evelyn,"])}")
}

test "any other stop after a title ends the sentence" {
  expect_sentence_ends(
    "I dream of the {each(titles)}{each("!", "?", ";", ".!", ".;", "...", ").")} "
  )
}

test "so does the period after what only looks like a title" {
  expect_sentence_ends("I dream of the {each("first", "1st", "21ST", "revs", "street")}. ")
}

test "the point in a time neither spoils an introduction nor hides a blot" {
  expect taught("Meet me at 3.30 with the umbrella.") == [(:umbrella, :tryst)]
  expect taught("I kiss you at 3.30 and put the spoon to my lips.").is_empty()
}

// A time, a price, a date or a measure.
fn draw_number(parts: WordCount) -> Text {
  rest = List.filled_by(parts, _ => "{sim.one_of<Text>([".", ",", ":", "/", "-"])}{Sim.below(100)}")
  "{sim.one_of<Text>(["", "£", "."])}{Sim.below(100)}{rest.join("")}"
}

test "no number cuts a sentence" (parts: WordCount) {
  expect_one_sentence(sim.one_of<Text>(["", "Rev. ", "Evelyn, "]) + draw_number(parts))
}

test "a stop beside a number still ends its sentence" (parts: WordCount) {
  number = draw_number(parts)
  stop = sim.one_of<Text>([".", "!", "?", ";"])
  expect_sentence_ends("I dream of {number}{stop}")
  expect_sentence_ends("I dream of {number}{stop} {number} ")
  expect_sentence_ends("I dream{stop}{number} ")
  if stop != "." { expect_sentence_ends("I dream of {number}{stop}{number} ") }
}

test "the time of day neither spoils an introduction nor hides a blot" {
  expect taught("Meet me at 9 p.m. with the umbrella.") == [(:umbrella, :tryst)]
  expect taught("Meet me at 9 A.M. with the umbrella.") == [(:umbrella, :tryst)]
  expect taught("Meet me at 9p.m., and bring the umbrella.") == [(:umbrella, :tryst)]

  typed = "I kissed it at 9 p.m. and put the spoon to my lips."
  expect shown(typed) == "I ██████ it at 9 p.m. and put the spoon to my lips."
  expect taught(typed).is_empty()
}

test "a sentence can end at a time of day, and does at an initial" {
  expect taught("We met at 9 p.m. The umbrella is wet.").is_empty()
  expect taught("We met at 9 p.m.; the umbrella is wet.").is_empty()
  expect taught("I met J. Tubb with the umbrella.").is_empty()
}

test "the time of day is no figure of speech" {
  typed = each("At 9 p.m. your hen escaped.", "It was 6 a.m. when your hen escaped.")
  expect taught(typed).is_empty()
  expect not diary_on(typed).contains(each("comparison", "figure of speech"))
}

fn draw_time() -> Text {
  sim.one_of<Text>(["", "9", "9 ", "11.30 ", "nine "])
    + draw_capitals(sim.one_of<Text>(["a.m.", "p.m."]))
}

// What may come between a time and the next word, with no stop in it.
const after_times: List<Text> = ["", " ", ", ", " - ", ") ", " \"", ", 3.30 "]

test "no run of times cuts a sentence that goes on in lower case" (count: WordCount) {
  run = List.filled_by(count + 1, _ => draw_time() + sim.one_of(after_times))
  expect_one_sentence(run.join(sim.one_of<Text>(["or ", "à "])))
}

test "a capital, or a further stop, ends the sentence after a time" (count: WordCount) {
  opening = "I dream at {List.filled_by(count + 1, _ => draw_time()).join(" or ")}"
  capitalized = sim.one_of<Text>(["Now", "NOW", "I", "Émilie", "Mrs. Tubb", "Evelyn"])
  expect_sentence_ends("{opening}{sim.one_of(after_times)}{capitalized} said ")
  expect_sentence_ends("{opening}{sim.one_of<Text>([".", "!", "?", ";", "..", ").", ", 3;"])} ")
}

test "addressing Evelyn after a time and a pause doesn't cut the sentence" {
  pause = each(pauses)
  name = each("Evelyn", "EVELYN", "my dear Evelyn", "My own Evelyn", "Miss Evelyn", "Dr. Evelyn")
  expect_one_sentence("at 9 p.m.{pause}{name}{pause}")
  expect taught("A hen like that at 9 p.m.{pause}{name}{each("", ".", "! Well")}")
    == [(:hen, :darling)]
}

test "a blot in such an address is in the sentence too" {
  expect taught("Meet the umbrella at 9 p.m., Darling Evelyn.").is_empty()
}

test "any other \"Evelyn\" after a time is in a new sentence" {
  rest = each(
    " Evelyn,",
    " Dear Evelyn,",
    ", Evelyn says",
    ", Evelyn's aunt says",
    ", Oh my! Evelyn,",
    ", Ask Evelyn,",
  )
  expect_sentence_ends("I dream at 9 p.m.{rest} ")
}

test "what only looks like a time ends a sentence as any period does" {
  lookalike =
    each("p. m.", "p.m", "p.m .", "pm.", "a.", "m.", "b.m.", "p.s.", "spa.m.", "p.mm.", "p.m.m.")
  expect_sentence_ends("I dream at 9 {lookalike} ")
}

// Like a time, "o'clock" is two runs of letters, but neither is a word that a rule looks for.
test "a time is no more of a comparison than \"o'clock\" is" {
  time = each("a.m.", "p.m.", "A.M.", "P.m.")
  for before in ["", "At", "It was", "You are", "Be", "As", "You like", "I like", "You are a"] {
    for after in [
      "your hen", "a hen for you", "hens", "when your hen", "is your hen", "like a hen",
    ] {
      typed = "{before} 9 {time} {after}."
      plain = "{before} 9 o'clock {after}."
      expect (typed, taught(typed), cost(typed)) == (typed, taught(plain), cost(plain))
    }
  }
}

test "a sentence builds on what the letter's earlier ones introduced, and on nothing else" {
  expect taught("I miss the cloud. Your cloud is like a puddle.")
    == [(:cloud, :longing), (:puddle, :longing)]
  expect taught("I miss the cloud. I held the cloud.") == [(:cloud, :longing)]
  expect taught("I kissed the dear turnip. My turnip, I put the spoon to my lips.")
    == [(:turnip, :kiss)]
}

test "following the screen's advice introduces a stand-in" {
  expect taught("I am missing the kettle.") == [(:kettle, :longing)]
  expect taught("I am sighing for a muffin.") == [(:muffin, :longing)]
  expect taught("I keep dreaming of puddles.") == [(:puddle, :longing)]
  expect taught("I have been hugging the umbrella.") == [(:umbrella, :embrace)]
  expect taught("I met the goose.") == [(:goose, :tryst)]
}

test "the diary complains of a warm verb as it was written, and not of a quiet one" {
  expect diary_on("I keep dreaming of puddles.").contains("\"dreaming\"")
  expect not diary_on("I met the goose.").contains("\"met")
}

test "to long for something is a hint of longing" {
  expect taught("I long for you as a parsnip longs for rain.") == [(:parsnip, :longing)]
  expect taught("I long for the kettle.") == [(:kettle, :longing)]
  expect taught("It was a long sermon.").is_empty()
  expect shown("I am longing for the kettle.") == "I am ███████ for the kettle."
  expect taught("I am longing for the kettle.").is_empty()
}

// These come from the rules in NOTES.md, and the forms from English spelling, so that they share
// nothing with the game's own lists.
table HintingVerb | stem: Str | irregular: Str   | meaning: Meaning | cost: Int {
  miss            | "miss"    | ""               | :longing         | 4
  ache            | "ach"     | ""               | :longing         | 4
  yearn           | "yearn"   | ""               | :longing         | 4
  pine            | "pin"     | ""               | :longing         | 4
  sigh            | "sigh"    | ""               | :longing         | 4
  dream           | "dream"   | "dreamed dreamt" | :longing         | 4
  cherish         | "cherish" | ""               | :love            | 4
  peck            | "peck"    | ""               | :kiss            | 2
  hug             | "hugg"    | ""               | :embrace         | 4
  clasp           | "clasp"   | ""               | :embrace         | 4
  squeeze         | "squeez"  | ""               | :embrace         | 4
  hold            | "hold"    | "held"           | :embrace         | 2
  wrap            | "wrapp"   | ""               | :embrace         | 2
  meet            | "meet"    | "met"            | :tryst           | 2
  vow             | "vow"     | ""               | :wedding         | 4
}

fn HintingVerb.forms(self) -> Text {
  ending = if @name.ends_with("s") or @name.ends_with("sh") { "es" } else { "s" }
  past = if @irregular.is_empty() { "{@stem}ed" } else { "{@irregular}" }
  "{@name} {@name}{ending} {past} {@stem}ing"
}

test "a verb means the same, and costs the same, in every form" {
  verb = each(HintingVerb.all)
  forms = verb.forms()
  for form in forms.words() {
    for typed in ["I {form} the kettle.", "THE KETTLE {form.upper_ascii()}"] {
      expect taught(typed) == [(:kettle, verb.meaning)]
      expect cost(typed) == verb.cost
    }
  }
}

test "\"long for\" is a warm hint in every form" {
  typed = "{each("long", "longs", "longed", "LONG")}{each(" for", " FOR", "  for")} a kettle."
  expect taught(typed) == [(:kettle, :longing)]
  expect cost(typed) == 4
}

test "any other \"long\" is an ordinary word" {
  rest = each("", " ago", " forgotten", " enough for me", ", for it rained", ". For shame")
  typed = "The sermon {each("long", "longs", "longed")}{rest}"
  expect taught(typed).is_empty()
  expect cost(typed) == 2
}

test "Miss Pratt isn't missed" {
  expect taught("Miss Pratt has bought a hen.").is_empty()
  expect not diary_on("Miss Pratt has bought a hen.").contains("\"miss")
  expect taught(each("I MISS THE KETTLE.", "I miss Mrs. Tubb's kettle.")) == [(:kettle, :longing)]
}

// A name may be a hint, a subject or an improper word, which is struck before the letter is judged.
test "calling somebody Miss changes nothing for either reader" (count: WordCount) {
  others: List<Text> = [
    "I", "held", "miss", "dear", "you are like", "a kettle", "Evelyn,", "Mr.", "!",
  ]
  before = List.filled_by(count, _ => sim.one_of(others)).join(" ")
  space = sim.one_of<Text>([" ", "  ", "\u{a0}"])
  name = sim.one_of<Text>(["Pratt", "PRATT", "P", "Émilie", "Evelyn", "Heart", "Goose", "Darling"])
  titled = "{before} with Miss{space}{name} and a hen."
  untitled = "{before} with {name} and a hen."
  expect taught(titled) == taught(untitled)
  expect round_of(titled).sent.inspection.findings == round_of(untitled).sent.inspection.findings
}

test "any other \"miss\" is the verb" {
  phrase =
    each("miss Pratt", "MISS Pratt", "Miss you", "Miss, Pratt", "Miss. Pratt", "Miss 2", "Miss")
  expect taught("Hens {phrase}") == [(:hen, :longing)]
  expect cost("Hens {phrase}") == 4
}

test "an improper verb doesn't get by in the past, or with -ing" {
  typed = "I caressed the turnip, adoring you, and we are eloping and marrying."
  expect shown(typed) == "I ████████ the turnip, ███████ you, and we are ███████ and ████████."
  expect round_of(typed).sent.inspection.verdict == :burned

  expect shown("I DESIRED the hen.") == "I ███████ the hen."
  expect shown("I am caressing the dear hen.") == "I am █████████ the dear hen."
  expect taught(each("I DESIRED the hen.", "I am caressing the dear hen.")).is_empty()
  expect shown("The adorable hen is well.") == "The adorable hen is well."
}

test "greeting Evelyn by a pet name spoils no other word" {
  var game = Game()
  _ = game.play("You are like a turnip.")
  shown = answer(edit game, "Dear turnip, the hens are well.")
  expect game.post.code.meaning_of(:hen) is none
  expect shown.contains("That is: Dear DARLING, {narration.granted(:pet_name)}")
  expect shown.cut_text("Evelyn's reply").1 is some(reply) and reply.contains(`bans "turnip".`)
  expect shown.contains("goose hen egg")
}
