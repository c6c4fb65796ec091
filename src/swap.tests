// Swaps, in three parts: which are refused, what the player sees, and whole games against a model.
import sim
import ./game { Game }
import ./helpers { answer, wearing_out }
import ./narration
import ./parser
import ./players

// Tries a swap, and checks that it changes nothing if it's refused.
fn refusal_of(edit game: Game, typed: Str) -> Refusal? {
  before = game
  _ = game.swap(typed.words().map(word => "{word}")) catch refusal {
    expect game == before
    return refusal
  }

  none
}

fn refusal_at_first(typed: Str) -> Refusal? {
  var game = Game()
  refusal_of(edit game, typed)
}

test refusal_at_first {
  ""                            => :malformed
  "hen"                         => :malformed
  "hen duck ducks drakes"       => :malformed
  "hen ox"                      => :malformed
  "hen café"                    => :malformed
  "hen yo-yo"                   => :malformed
  "hen cauliflower"             => :malformed
  "hen cauliflower cows"        => :malformed
  "hen cow ky"                  => :malformed
  "hen cow cow's"               => :malformed
  "hen cow abcdefghijklm"       => :malformed
  "rose ox"                     => :malformed
  "rose kiss"                   => :not_listed
  "ox duck"                     => :not_listed
  "hen kiss"                    => :improper
  "hen dove loves"              => :improper
  "hen cares"                   => :improper
  "hen soup kisses"             => :improper
  "hen egg kisses"              => :spoken_for  // An original keeps its own plural.
  "hen cow kye"                 => none
  "hen abcdefghiz abcdefghijkl" => none
  "gooses goose"                => none
  "goose goose kisses"          => none
}

test "another subject's spelling is spoken for, and so is a plural that the rules read" {
  new = each("egg", "geese", "gooses", "gander geese", "rib", "rib cutlets", "cow soup")
  expect refusal_at_first("hen {new}") == :spoken_for
}

test "a command, a title, or a word of a greeting or a comparison is spoken for" {
  words = """
    help code diary quit swap mrs rev miss hello own very most and evelyn
    you your yours yourself thee thou thy
    like than resemble resembles resembled remind reminds reminded compare compares compared
    liken likens are art was were our the here there how where what which when why they would should
    """
  for word in words.words() {
    expect (word, refusal_at_first("hen {word}")) == (word, :spoken_for)
  }
}

test "so is a hint, a warm word or a housekeeping word" {
  hints = meanings.Meaning.all.map(meaning => "{meanings.cues(meaning)}")
  forms = verbs.Verb.all.map(verb => "{verb.name} {verb.other_forms}")
  words = (hints + forms + ["gate held for pillow blushes soup vicar"]).join(" ")
  for word in words.words() {
    expect (word, refusal_at_first("hen {word}")) == (word, :spoken_for)
  }
}

// In these, an apostrophe cuts a word in two. In "hen's" or "she'll", it only follows a whole one.
const contractions = """
  ain't aren't can't couldn't daren't didn't doesn't don't hadn't hasn't haven't isn't mayn't
  mightn't mustn't needn't oughtn't shan't shouldn't wasn't weren't won't wouldn't
  o'clock ma'am o'er e'er ne'er e'en
  """

// These halves aren't English words, and the game has no dictionary to refuse them by.
const non_words = """
  ain aren couldn daren didn doesn hadn hasn isn mayn mightn mustn needn oughtn shan shouldn wasn
  weren wouldn
  """

test "no English word that I can swap in makes a contraction count as a mention" {
  for contraction in contractions.words() {
    for half in contraction.split('\'') {
      if non_words.words().has(half) { continue }
      var game = Game()
      _ = refusal_of(edit game, "hen {half}")
      _ = refusal_of(edit game, "egg watch {half}")
      expect (half, parser.parse(contraction, game.post.lexicon).subjects()) == (half, [])
    }
  }
}

test "it's too late for a subject that's marked, or banned" {
  var game = Game()
  _ = game.play(each("I boiled a parsnip.", wearing_out(["Parsnip"])))
  expect refusal_of(edit game, "parsnip {each("kiss", "egg", "rose")}") == :too_late
}

// In a game, Evelyn's welcome gets a new stand-in marked too.
test "it's too late for a subject that only has a meaning" {
  var post = Post()
  _ = post.send(parser.parse("I held a hen.", post.lexicon))
  expect post.aunt.standing(:hen) == :innocent
  expect propose(["hen", "duck"], post) fails :too_late
}

test "a word can go back to its own place, and to no other" {
  var game = Game()
  expect refusal_of(edit game, "goose duck") is none
  expect refusal_of(edit game, "egg goose") == :spoken_for
  expect game.swap(["ducks", "goose"])
    == Swap { subject: :goose, replaced: "duck", noun: Noun { singular: "goose", plural: "geese" } }
  expect refusal_of(edit game, "egg duck") == :spoken_for
}

test "the new word has the old one's suspicion, and is a repeat where it would be" {
  var game = Game()
  _ = game.play("Hens. Kiss, kiss, kiss.")  // Evelyn's reply is about turnips.
  _ = game.swap(["turnip", "leek"])
  expect game.post.aunt.suspicion_of(:turnip) == 2
  expect game.play("A leek.").sent.inspection.findings.charges.map(each => each.points) == [3]
}

// ── What the player sees ──

test "a word of my own is a subject, and the one that it replaced isn't" {
  var game = Game()
  swapped = answer(edit game, "/swap parsnip rose")
  expect swapped.starts_with(
    `"rose" (roses) takes the place of "parsnip". ── Left to mention: 24 of 24`
  )
  expect swapped.contains("Vegetables turnip rose cabbage potato The weather")
  expect swapped.ends_with("or call it dear Your letter:")
  expect answer(edit game, "/diary").contains("nothing to record")

  introduced = answer(edit game, "You are like a rose.")
  expect introduced.contains(`"rose" now means DARLING.`) and introduced.contains("never a rose")

  used = answer(edit game, "How are my ROSES?")
  expect used.contains("That is: How are my DARLINGS? {narration.granted(:pet_name)}")
  expect used.contains("turnip rose?? cabbage")
  expect answer(edit game, "/code").contains("DARLING rose??")

  returned = answer(edit game, "I boiled a parsnip.")
  expect returned.contains("Returned") and returned.contains("/swap")
}

test "a plural is guessed, and can be put right" {
  var game = Game()
  for (typed, shown) in [
    ("/SWAP spoon Daisy", `"daisy" (daisies) takes the place of "spoon".`),
    ("/swap kettles peach", `"peach" (peaches) takes the place of "kettle".`),
    ("/swap hen turkey", `"turkey" (turkeys) takes the place of "hen".`),
    ("/swap potato tomato", `"tomato" (tomatos) takes the place of "potato".`),
    ("/swap tomato tomato tomatoes", `"tomato" (tomatoes) takes the place of "tomato".`),
  ] {
    expect answer(edit game, typed).starts_with(shown)
  }

  expect answer(edit game, "I held the tomatoes.").contains(`"tomato" now means EMBRACE.`)
  expect answer(edit game, "swap egg duck").contains("I have little to report about eggs")
}

test "a plural that's the same as its singular is taken for the singular" {
  var game = Game()
  for typed in ["/swap hen sheep sheep", "I held the sheep."] { _ = answer(edit game, typed) }
  expect answer(edit game, "I send you two sheep.").contains("That is: I send you two EMBRACE.")
}

test "a word's first letter decides its article" {
  var game = Game()
  _ = answer(edit game, "/swap hen unicorn")
  reply = game.play("You are like a unicorn.").reply else panic("Evelyn didn't reply")
  expect reply.inspection.page.text()
    .starts_with("I have been called many things, but never an unicorn.")
  expect reply.gloss is some(gloss) and gloss.ends_with("but never a DARLING.")
}

test "a word of mine is banned and struck, and its relative's suspicion passes to a new word" {
  var game = Game()
  _ = answer(edit game, "/swap hen mouse mice")
  banned = answer(edit game, "Mouse, mouse, mouse, mouse, mouse, mouse.")
  expect banned.contains(`bans "mouse".`) and banned.contains("goose █████ egg")
  expect banned.contains("I have little to report about ████,")

  diary = answer(edit game, "/diary")
  expect diary.contains("The poulterer has one in his window")
  for word in ["mouse", "mice", "brooding"] { expect not diary.contains(word) }

  expect answer(edit game, "The mouse, the MICE, the mouses, the mousetrap and the hen.")
    .contains("The █████, the ████, the ██████, the mousetrap and the hen.")

  expect game.post.aunt.suspicion_of(:cabbage) == 3
  expect answer(edit game, "/swap mouse duck").starts_with("It's too late")
  expect answer(edit game, "/swap egg mice").starts_with("That word is spoken for.")
  expect answer(edit game, "/swap cabbage leek").starts_with(`"leek" (leeks) takes`)
  expect answer(edit game, "A leek and a leek.").contains("parsnip leek?? potato")
  expect game.post.aunt.suspicion_of(:cabbage) == 11
}

fn expect_refusal(edit game: Game, lines: [Text], message: Str) {
  before = game
  for typed in lines {
    expect (typed, answer(edit game, typed)) == (typed, "{message} Your letter:")
  }

  expect game == before
}

test "a refusal says why, without the prompt" {
  var game = Game()
  expect_refusal(
    edit game,
    ["/swap", "/swap hen", "/swap hen ox", "/swap hen café", "/swap hen cauliflower"],
    "Type /swap OLD NEW, or /swap OLD NEW PLURAL. NEW must be 3 to 10 letters from a to z, and PLURAL 3 to 12.",
  )
  expect_refusal(edit game, ["/swap rose kiss"], "That isn't on the list.")
  expect_refusal(
    edit game,
    ["/swap hen kiss", "/swap hen dove loves"],
    "Aunt Honoria will not hear of it.",
  )

  taken = "egg geese gate rib pillow soup held the like thou diary"
  expect_refusal(
    edit game,
    taken.words().map(word => "/swap hen {word}"),
    "That word is spoken for.",
  )

  _ = game.play("I boiled a parsnip.")
  expect_refusal(edit game, ["/swap parsnip kiss"], "It's too late to change that one.")
}

test "half of \"o'clock\" or of \"haven't\" is spoken for, but a longer word isn't" {
  var game = Game()
  expect_refusal(
    edit game,
    ["clock", "can", "don", "haven", "won", "watch clock"].map(new => "/swap hen {new}"),
    "That word is spoken for.",
  )
  expect answer(edit game, "/swap hen candle").starts_with(`"candle" (candles) takes the place`)
}

test "an original comes back with its own plural" {
  var game = Game()
  _ = answer(edit game, "/swap goose duck")
  expect answer(edit game, each("/swap ducks goose", "/swap duck goose ganders"))
    .starts_with(`"goose" (geese) takes the place of "duck".`)
}

test "Evelyn's welcome keeps clear of my word" {
  var game = Game()
  _ = answer(edit game, "/swap parsnip thing")
  reply = game.play("You are like a turnip.").reply else panic("Evelyn didn't reply")
  expect game.post.code.meaning_of(:turnip) == :darling
  expect reply.inspection.page.text()
    == "If I am to be your turnip, then you must be mine. It is only fair. Yours respectably, Evelyn."
}

test "the prompt after a swap has the warning that too few words are left" {
  var game = Game()
  _ = game.play(Subject.all.first_items(19).map(each => "I held the {each.name}.").join(" "))
  expect answer(edit game, "/swap hen duck").ends_with("left for an engagement. Your letter:")
}

// test/run.sh plays these through the built program.
const winning_letters: Str = embed "../test/winning_letters.txt"

test "the winning game goes the same way with an onion for the turnip" {
  var plain = Game(), game = Game(), orders = List<Text>()
  _ = answer(edit game, "/swap turnip onion")
  for at, typed in winning_letters.lines() {
    _ = plain.play(typed)
    shown = answer(edit game, typed.replace("turnip", "onion"))
    expect game.courtship == plain.courtship and game.post.aunt == plain.post.aunt
    if at == 0 {
      expect shown.contains("never an onion") and shown.contains("never a DARLING")
      expect shown.contains("To order from Tubb's: onions,")
    }

    if game.post.aunt.has_banned(:turnip) {
      orders.append(game.diary.entries[at].paragraphs.filter(text => text.starts_with("To order")))
    }
  }

  expect game.ending() == :engaged and not orders.is_empty()
  for words in ["onions", "turnips", "the round ones"] {
    expect not orders.join(" ").contains(words)
  }
}

// ── Whole games, against a plain model of the rules for swaps ──

// There are few of these, so that they often clash. Some are in Evelyn's lines, or in the diary's.
const choices: List<(Text, Text)> = [
  // What's typed after OLD, and then its singular and plural.
  ("rose", "rose roses"),
  ("roses", "roses roseses"),
  ("daisy", "daisy daisies"),
  ("daisie", "daisie daisies"),
  ("mouse mice", "mouse mice"),
  ("mouse", "mouse mouses"),
  ("mice", "mice mices"),
  ("sheep sheep", "sheep sheep"),
  ("goose ganders", "goose geese"),
  ("gander geese", "gander geese"),
  ("hen", "hen hens"),
  ("thing", "thing things"),
  ("have had", "have had"),
  ("that", "that thats"),
  ("one", "one ones"),
  ("with", "with withs"),
  ("aunt", "aunt aunts"),
  ("tubb", "tubb tubbs"),
  ("dove loves", "dove loves"),
  ("rib", "rib ribs"),
]

// Each place has every word that it has held, as its spellings. The last is its word now.
type Model { places: List<List<List<Text>>> }

fn spellings_of(forms: Str) -> List<Text> {
  (singular, some(plural)) = forms.cut(' ') else panic("a word has no plural")
  [singular, plural, "{singular}s"]
}

fn Model.new() -> Model {
  Model { places: Subject.all.map(each => [spellings_of("{each.name} {each.plural}")]) }
}

fn Model.spellings(self, subject: Subject) -> List<Text> {
  @places[Int(subject)].last() else panic("a place has no word")
}

fn Model.swap(edit self, given_up: Str, new: [Text], game: Game) -> Refusal? {
  place = Subject.all.first_where(each => @spellings(each).has(given_up)) else return :not_listed
  if game.post.aunt.suspicion_of(place) >= 5 { return :too_late }
  if game.post.code.meaning_of(place) is not none { return :too_late }
  if new.has("loves") { return :improper }
  if new.has("ribs") { return :spoken_for }
  for at, held in @places {
    if at != Int(place) and held.any(word => word.any(each => new.has(each))) { return :spoken_for }
  }

  @places[Int(place)].push(copy new)
  none
}

// Looks at the text itself, so it doesn't depend on how the game finds a word.
fn Model.subjects_in(self, text: Str) -> List<Subject> {
  lowered = text.lower_ascii()
  words = Set.of(lowered.split_in(ascii_set_where(c => not c.is_letter())).map(word => "{word}"))
  Subject.all.filter(subject => @spellings(subject).any(each => words.has(each)))
}

const favorites: List<Subject> = [:turnip, :cabbage, :cloud, :spoon, :goose, :hen]

// Any spelling that one of a few places has, or has had.
fn Model.draw_word(self) -> Text { sim.one_of(sim.one_of(@places[Int(sim.one_of(favorites))])) }

fn try_swap(edit game: Game, edit model: Model) {
  given_up = model.draw_word()
  (typed, forms) = sim.one_of(choices)
  expected = model.swap(given_up, spellings_of(forms), game)
  before = game
  var refusal: Refusal? = none
  _ = game.swap("{given_up} {typed}".words().map(word => "{word}")) catch e { refusal = e }

  expect refusal == expected
  expect refusal is none or game == before
  for subject in Subject.all {
    expect spellings_of("{game.post.lexicon.singular(subject)} {game.post.lexicon.plural(subject)}")
      == model.spellings(subject)
  }
}

fn try_letter(edit game: Game, model: Model) {
  phrases: List<Text> = ["you are like", "my heart", "I held", "kiss", ".", "."]
  favorite = model.draw_word()
  typed = List
    .filled_by(Sim.below(20), _ => sim.one_of([sim.one_of(phrases), favorite, model.draw_word()]))
    .join(" ")

  aunt = game.post.aunt
  round = game.play(typed)
  expect model.subjects_in(round.sent.inspection.page.text())
    == model.subjects_in(typed).filter(subject => not aunt.has_banned(subject))
  expect (round.entry is none) == model.subjects_in(typed).is_empty()

  entry = round.entry else return
  expect Subject.all.any(each => game.post.aunt.suspicion_of(each) > aunt.suspicion_of(each))
  expect not model.subjects_in(entry.paragraphs.join(" "))
    .any(each => game.post.aunt.has_banned(each))

  reply = round.reply else return
  just_banned = round.sent.inspection.findings.bans.map(ban => ban.subject)
  expect reply.inspection.verdict == :passed
  expect not model.subjects_in(reply.inspection.page.text())
    .any(each => aunt.has_banned(each) or just_banned.has(each))
}

type Rounds = Int where 4 <= it <= 12

test "in any game, swaps go by the model, and just the banned words are struck" (rounds: Rounds) {
  var game = Game(), model = Model()
  for _ in 0..20 { try_swap(edit game, edit model) }
  for _ in 0..rounds {
    if game.ending() is not none { break }
    try_letter(edit game, model)
    for _ in 0..3 { try_swap(edit game, edit model) }
  }
}

test "with every subject swapped, a game goes just as it would have" {
  style = each(players.Style.all)
  var plain = Game(), game = Game()
  for subject in Subject.all {
    _ = game.swap([subject.name, "o{subject.name}", "{subject.name}i"])
  }

  while game.ending() is none {
    _ = plain.play(players.next_letter(plain, style))
    _ = game.play(players.next_letter(game, style))
    expect game.post.aunt == plain.post.aunt and game.post.code == plain.post.code
    expect game.courtship == plain.courtship
  }
}

test "careful writing wins, even with a word that Evelyn can't always avoid" {
  var game = Game()
  _ = game.swap([each("turnip", "feather"), each("have", "that", "about", "with")])
  _ = players.play_out(edit game, :careful)
  expect game.ending() == :engaged
}
