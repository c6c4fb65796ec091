import ./game { Game }
import ./helpers { wearing_out }
import ./parser

// Tries a swap, and checks that it changes nothing if it's refused.
fn refusal_of(edit game: Game, typed: Str) -> Refusal? {
  before = game
  _ = game.swap(typed.words().map(word => "{word}")) catch refusal {
    expect game == before
    return refusal
  }

  none
}

fn refusal_at_first(typed: Str) -> Refusal? {
  var game = Game()
  refusal_of(edit game, typed)
}

test refusal_at_first {
  ""                            => :malformed
  "hen"                         => :malformed
  "hen duck ducks drakes"       => :malformed
  "hen ox"                      => :malformed
  "hen café"                    => :malformed
  "hen yo-yo"                   => :malformed
  "hen cauliflower"             => :malformed
  "hen cauliflower cows"        => :malformed
  "hen cow ky"                  => :malformed
  "hen cow cow's"               => :malformed
  "hen cow abcdefghijklm"       => :malformed
  "rose ox"                     => :malformed
  "rose kiss"                   => :not_listed
  "ox duck"                     => :not_listed
  "hen kiss"                    => :improper
  "hen dove loves"              => :improper
  "hen cares"                   => :improper
  "hen soup kisses"             => :improper
  "hen egg kisses"              => :spoken_for  // An original keeps its own plural.
  "hen cow kye"                 => none
  "hen abcdefghiz abcdefghijkl" => none
  "gooses goose"                => none
  "goose goose kisses"          => none
}

test "another subject's spelling is spoken for, and so is a plural that the rules read" {
  new = each("egg", "geese", "gooses", "gander geese", "rib", "rib cutlets", "cow soup")
  expect refusal_at_first("hen {new}") == :spoken_for
}

test "a command, a title, or a word of a greeting or a comparison is spoken for" {
  words = """
    help code diary quit swap mrs rev miss hello own very most and evelyn
    you your yours yourself thee thou thy
    like than resemble resembles resembled remind reminds reminded compare compares compared
    liken likens are art was were our the here there how where what which when why they would should
    """
  for word in words.words() {
    expect (word, refusal_at_first("hen {word}")) == (word, :spoken_for)
  }
}

test "so is a hint, a warm word or a housekeeping word" {
  hints = meanings.Meaning.all.map(meaning => "{meanings.cues(meaning)}")
  forms = verbs.Verb.all.map(verb => "{verb.name} {verb.other_forms}")
  words = (hints + forms + ["gate held for pillow blushes soup vicar"]).join(" ")
  for word in words.words() {
    expect (word, refusal_at_first("hen {word}")) == (word, :spoken_for)
  }
}

// In these, an apostrophe cuts a word in two. In "hen's" or "she'll", it only follows a whole one.
const contractions = """
  ain't aren't can't couldn't daren't didn't doesn't don't hadn't hasn't haven't isn't mayn't
  mightn't mustn't needn't oughtn't shan't shouldn't wasn't weren't won't wouldn't
  o'clock ma'am o'er e'er ne'er e'en
  """

// These halves aren't English words, and the game has no dictionary to refuse them by.
const non_words = """
  ain aren couldn daren didn doesn hadn hasn isn mayn mightn mustn needn oughtn shan shouldn wasn
  weren wouldn
  """

test "no English word that I can swap in makes a contraction count as a mention" {
  for contraction in contractions.words() {
    for half in contraction.split('\'') {
      if non_words.words().has(half) { continue }
      var game = Game()
      _ = refusal_of(edit game, "hen {half}")
      _ = refusal_of(edit game, "egg watch {half}")
      expect (half, parser.parse(contraction, game.post.lexicon).subjects()) == (half, [])
    }
  }
}

test "it's too late for a subject that's marked, or banned" {
  var game = Game()
  _ = game.play(each("I boiled a parsnip.", wearing_out(["Parsnip"])))
  expect refusal_of(edit game, "parsnip {each("kiss", "egg", "rose")}") == :too_late
}

// In a game, Evelyn's welcome gets a new stand-in marked too.
test "it's too late for a subject that only has a meaning" {
  var post = Post()
  _ = post.send(parser.parse("I held a hen.", post.lexicon))
  expect post.aunt.standing(:hen) == :innocent
  expect propose(["hen", "duck"], post) fails :too_late
}

test "a word can go back to its own place, and to no other" {
  var game = Game()
  expect refusal_of(edit game, "goose duck") is none
  expect refusal_of(edit game, "egg goose") == :spoken_for
  expect game.swap(["ducks", "goose"])
    == Swap { subject: :goose, replaced: "duck", noun: Noun { singular: "goose", plural: "geese" } }
  expect refusal_of(edit game, "egg duck") == :spoken_for
}

test "the new word has the old one's suspicion, and is a repeat where it would be" {
  var game = Game()
  _ = game.play("Hens. Kiss, kiss, kiss.")  // Evelyn's reply is about turnips.
  _ = game.swap(["turnip", "leek"])
  expect game.post.aunt.suspicion_of(:turnip) == 2
  expect game.play("A leek.").sent.inspection.findings.charges.map(each => each.points) == [3]
}
