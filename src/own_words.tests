// Whole games with words of my own, against a plain model of the swaps in NOTES.md.
import sim
import ./game { Game }
import ./players
import ./subjects { Subject }
import ./swap { Refusal }

// There are few of these, so that they often clash. Some are in Evelyn's lines, or in the diary's.
const choices: List<(Text, Text)> = [
  // What's typed after OLD, and then its singular and plural.
  ("rose", "rose roses"),
  ("roses", "roses roseses"),
  ("daisy", "daisy daisies"),
  ("daisie", "daisie daisies"),
  ("mouse mice", "mouse mice"),
  ("mouse", "mouse mouses"),
  ("mice", "mice mices"),
  ("sheep sheep", "sheep sheep"),
  ("goose ganders", "goose geese"),
  ("gander geese", "gander geese"),
  ("hen", "hen hens"),
  ("thing", "thing things"),
  ("have had", "have had"),
  ("that", "that thats"),
  ("one", "one ones"),
  ("with", "with withs"),
  ("aunt", "aunt aunts"),
  ("tubb", "tubb tubbs"),
  ("dove loves", "dove loves"),
  ("rib", "rib ribs"),
]

// Each place has every word that it has held, as its spellings. The last is its word now.
type Model { places: List<List<List<Text>>> }

fn spellings_of(forms: Str) -> List<Text> {
  (singular, some(plural)) = forms.cut(' ') else panic("a word has no plural")
  [singular, plural, "{singular}s"]
}

fn Model.new() -> Model {
  Model { places: Subject.all.map(each => [spellings_of("{each.name} {each.plural}")]) }
}

fn Model.spellings(self, subject: Subject) -> List<Text> {
  @places[Int(subject)].last() else panic("a place has no word")
}

fn Model.swap(edit self, given_up: Str, new: [Text], game: Game) -> Refusal? {
  place = Subject.all.first_where(each => @spellings(each).has(given_up)) else return :not_listed
  if game.post.aunt.suspicion_of(place) >= 5 { return :too_late }
  if game.post.code.meaning_of(place) is not none { return :too_late }
  if new.has("loves") { return :improper }
  if new.has("ribs") { return :spoken_for }
  for at, held in @places {
    if at != Int(place) and held.any(word => word.any(each => new.has(each))) { return :spoken_for }
  }

  @places[Int(place)].push(copy new)
  none
}

// Looks at the text itself, so it doesn't depend on how the game finds a word.
fn Model.subjects_in(self, text: Str) -> List<Subject> {
  lowered = text.lower_ascii()
  words = Set.of(lowered.split_in(ascii_set_where(c => not c.is_letter())).map(word => "{word}"))
  Subject.all.filter(subject => @spellings(subject).any(each => words.has(each)))
}

const favorites: List<Subject> = [:turnip, :cabbage, :cloud, :spoon, :goose, :hen]

// Any spelling that one of a few places has, or has had.
fn Model.draw_word(self) -> Text { sim.one_of(sim.one_of(@places[Int(sim.one_of(favorites))])) }

fn try_swap(edit game: Game, edit model: Model) {
  given_up = model.draw_word()
  (typed, forms) = sim.one_of(choices)
  expected = model.swap(given_up, spellings_of(forms), game)
  before = game
  var refusal: Refusal? = none
  _ = game.swap("{given_up} {typed}".words().map(word => "{word}")) catch e { refusal = e }

  expect refusal == expected
  expect refusal is none or game == before
  for subject in Subject.all {
    expect spellings_of("{game.post.lexicon.singular(subject)} {game.post.lexicon.plural(subject)}")
      == model.spellings(subject)
  }
}

fn try_letter(edit game: Game, model: Model) {
  phrases: List<Text> = ["you are like", "my heart", "I held", "kiss", ".", "."]
  favorite = model.draw_word()
  typed = List
    .filled_by(Sim.below(20), _ => sim.one_of([sim.one_of(phrases), favorite, model.draw_word()]))
    .join(" ")

  aunt = game.post.aunt
  round = game.play(typed)
  expect model.subjects_in(round.sent.inspection.page.text())
    == model.subjects_in(typed).filter(subject => not aunt.has_banned(subject))
  expect (round.entry is none) == model.subjects_in(typed).is_empty()

  entry = round.entry else return
  expect Subject.all.any(each => game.post.aunt.suspicion_of(each) > aunt.suspicion_of(each))
  expect not model.subjects_in(entry.paragraphs.join(" "))
    .any(each => game.post.aunt.has_banned(each))

  reply = round.reply else return
  just_banned = round.sent.inspection.findings.bans.map(ban => ban.subject)
  expect reply.inspection.verdict == :passed
  expect not model.subjects_in(reply.inspection.page.text())
    .any(each => aunt.has_banned(each) or just_banned.has(each))
}

type Rounds = Int where 4 <= it <= 12

test "in any game, swaps go by the model, and just the banned words are struck" (rounds: Rounds) {
  var game = Game(), model = Model()
  for _ in 0..20 { try_swap(edit game, edit model) }
  for _ in 0..rounds {
    if game.ending() is not none { break }
    try_letter(edit game, model)
    for _ in 0..3 { try_swap(edit game, edit model) }
  }
}

test "with every subject swapped, a game goes just as it would have" {
  style = each(players.Style.all)
  var plain = Game(), game = Game()
  for subject in Subject.all {
    _ = game.swap([subject.name, "o{subject.name}", "{subject.name}i"])
  }

  while game.ending() is none {
    _ = plain.play(players.next_letter(plain, style))
    _ = game.play(players.next_letter(game, style))
    expect game.post.aunt == plain.post.aunt and game.post.code == plain.post.code
    expect game.courtship == plain.courtship
  }
}

test "careful writing wins, even with a word that Evelyn can't always avoid" {
  var game = Game()
  _ = game.swap([each("turnip", "feather"), each("have", "that", "about", "with")])
  _ = players.play_out(edit game, :careful)
  expect game.ending() == :engaged
}
