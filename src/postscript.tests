// Evelyn's postscripts, as the screen shows them.
import sim
import ./game { Game }
import ./helpers { printed, wearing_out }
import ./meanings { Meaning }
import ./recollections
import ./subjects { Subject }

// What's between the quotes of the reply's postscript, if that fits on one line.
fn quoted_in(shown: Str) -> Text? {
  line = try shown.lines().first_where(each => each.contains("P.S."))
  line.strip_prefix(`  P.S. I have it by heart: "`)?.strip_suffix(`"`) else panic("{line}")
}

fn quoted_after(edit game: Game, letters: [Str]) -> Text? {
  for typed in letters[..letters.size - 1] { _ = game.play(typed) }
  quoted_in(printed(edit game, letters[letters.size - 1]))
}

test "the reply to a letter that grants a wish ends with a postscript" {
  var game = Game()
  expect not printed(edit game, "You are like a turnip.").contains("P.S.")

  shown = printed(edit game, "How is my turnip?")
  expect shown.contains("""
    ──
      I remain, in all weathers, your own turnip. Yours, within reason, Evelyn.

      P.S. I have it by heart: "You are like a turnip."

      That is: I remain, in all weathers, your own DARLING.

    ── Aunt Honoria's diary
    """)
  expect shown.contains(" turnip?? ")
}

test "it quotes one sentence, in my capitals" {
  var game = Game()
  _ = game.play("Dear Evelyn, I am well. Are you not like a TURNIP? The hen is laying.")
  expect quoted_after(edit game, ["How is my turnip?"]) == "Are you not like a TURNIP?"
}

test "it quotes the earliest, whichever word grants the wish" {
  var game = Game()
  _ = game.play("You are like a turnip. You are like a muffin.")
  shown = printed(edit game, "How is my muffin?")
  expect quoted_in(shown) == "You are like a turnip."
  expect shown.contains(" turnip? ")
}

test "it doesn't quote a letter that was burned" {
  var game = Game()
  expect game.play("Love, love, love. You are like a muffin.").sent.inspection.verdict == :burned
  expect quoted_after(edit game, ["You are like a spoon.", "How is my spoon?"])
    == "You are like a spoon."
}

test "each wish has the sentence for its first meaning" {
  var game = Game()
  letters: List<(Text, Text?)> = [
    ("You are like a turnip. I miss the cloud.", none),
    ("How is my turnip?", "You are like a turnip."),
    ("The hens are well.", none),
    ("I send you a cloud. I put the muffin next to my heart.", "I miss the cloud."),
    ("All my muffins to my turnip.", "I put the muffin next to my heart."),
  ]
  for (typed, quoted) in letters { expect quoted_in(printed(edit game, typed)) == quoted }
}

test "it quotes a word of my own, and the number before it" {
  var game = Game()
  _ = game.swap(["parsnip", "rose"])
  _ = game.play("3 roses remind me of you!")
  shown = printed(edit game, "How is my rose?")
  expect quoted_in(shown) == "3 roses remind me of you!"
  expect shown.contains(" rose?? ")
}

// Takes a letter that makes turnip mean DARLING, and checks that it's printed whole.
fn quoted_from(typed: Str) -> Text? {
  var game = Game()
  expect printed(edit game, typed).contains("\n  {typed}\n")
  quoted_after(edit game, ["How is my turnip?"])
}

test quoted_from {
  `Dear Evelyn—3 turnips remind me of you!`          => `3 turnips remind me of you!`
  `Dear Evelyn—"You are like a turnip," said he.`    => `"You are like a turnip," said he.`
  `He said "Good day."You are like a turnip.`        => `You are like a turnip.`
  `You are like a turnip at 21. I am well.`          => `You are like a turnip at 21.`
  `I am well. 21! 2.5 turnips remind me of you.`     => `2.5 turnips remind me of you.`
  `Can you guess my age? 21! You are like a turnip.` => `You are like a turnip.`
  `Feb. 14, 1896. You are like a turnip.`            => `You are like a turnip.`
  `14/2/1896. You are like a turnip.`                => `You are like a turnip.`
  `You are like a turnip. 14/2/1896.`                => `You are like a turnip.`
  `You are like a turnip. 14/2/1896`                 => `You are like a turnip.`
}

test "it quotes my sentence, even if the wish is granted by a word that Evelyn offered" {
  var game = Game()
  letters: [Str] = ["You are a hen. " + wearing_out(["Hen"]), "Hen?", "My turnip!"]
  expect quoted_after(edit game, letters) == "You are a ███."
}

test "a long postscript is wrapped, and comes before the notices" {
  var game = Game()
  _ = game.play("You are like a hen that has been left out all night on the steps of the town hall")
  expect printed(edit game, "My hen, my own hen.").contains("""
    Evelyn.

      P.S. I have it by heart: "You are like a hen that has been left out all
      night on the steps of the town hall"

      That is: I remain, in all weathers, your own DARLING.

      * Aunt Honoria blushes, and bans "hen".
    """)
}

test "with no reply, there's no postscript" {
  var game = Game()
  _ = game.play("You are like a turnip.")
  round = game.play(wearing_out(Subject.all.map(subject => subject.plural)))
  expect round.granted == :pet_name and round.reply is none and round.postscript is none
}

test "a word that has been banned since is struck, even by the letter that grants the wish" {
  var game = Game()
  _ = game.play("You are like a turnip among HENS. You are like a spoon.")
  _ = game.play("Hen, hen, hen, hen.")
  expect quoted_after(edit game, ["Turnip, turnip, turnip, turnip."])
    == "You are like a ██████ among ████."
}

test "a word that only the reply gets banned is still in its postscript" {
  var game = Game()
  _ = game.play("You are like a hen.")
  shown = printed(edit game, "My hen, my own hen.")
  expect quoted_in(shown) == "You are like a hen."
  expect game.post.aunt.has_banned(:hen)
}

test "a word that I've swapped out isn't struck for the one that took its place" {
  var game = Game()
  _ = game.play("You are like a boiled turnip, or a parsnip.")
  _ = game.swap(["parsnip", "rose"])
  expect quoted_after(edit game, [wearing_out(["Rose"]) + "My turnip!"])
    == "You are like a boiled turnip, or a parsnip."
  expect game.post.aunt.has_banned(:parsnip)
}

test "a word that I've swapped in since is struck once it's banned, and so is Evelyn's own" {
  var game = Game()
  _ = game.play("You are like a turnip among roses.")
  _ = game.swap(["hen", "rose"])
  _ = game.swap(["cloud", "have"])
  expect printed(edit game, wearing_out(["Rose", "Have"]) + "My turnip!")
    .contains(`P.S. I ████ it by heart: "You are like a turnip among █████."`)
}

// The rest is a plain model of the rules for postscripts. It knows what each sentence hints at
// from how it was drawn, and reads no letter.
data Line { number: Int, subject: Subject, hint: Meaning?, has_blot: Bool = false }

fn Line.text(self, noun: Str) -> Text {
  cue = @hint.map(meaning => meanings.cues(meaning).words().first() else "") else "thanks"
  "{@number} {noun}, I BOUGHT: {cue}{if @has_blot { ", kiss" } else { "" }}!"
}

// In the order of the wishes.
const first_meanings: List<Meaning> = [:darling, :longing, :love, :kiss, :embrace, :tryst, :wedding]

// Says what Evelyn hopes for, or introduces the words for it, among a few lines of any kind.
fn draw_lines(game: Game) -> List<Line> {
  var lines = List<Line>()
  for meaning in game.courtship.wanted() {
    number = Sim.below(1000)
    usable = game.post.usable(meaning)
    free = game.post.free_subjects()
    if not usable.is_empty() {
      lines.push(Line { number, subject: sim.one_of(usable), hint: none })
    } else if not free.is_empty() {
      lines.push(Line { number, subject: sim.one_of(free), hint: meaning })
    }
  }

  for _ in 0..Sim.below(3) {
    line = Line {
      number: Sim.below(1000),
      subject: sim.one_of(Subject.all.first_items(4) + lines.map(each => each.subject)),
      hint: sim.one_of(Meaning.all),
      has_blot: Sim.below(4) == 0,
    }

    lines.insert(Sim.below(lines.size + 1), line)
  }

  lines
}

type Rounds = Int where 8 <= it <= 20

test "in any game, each postscript goes by the model" (rounds: Rounds) {
  var game = Game(), lessons = List<Line>()
  for _ in 0..rounds {
    if game.ending() is not none { break }
    before = game.post
    lines = draw_lines(game)
    is_burned = Sim.below(8) == 0
    typed = lines.map(line => line.text(line.subject.plural)).join("  ")
    round = game.play(if is_burned { "Love, love, love. {typed}" } else { typed })

    var expected: Text? = none
    if round.granted is some(wish)
        and round.reply is not none
        and lessons.first_where(each => each.hint == first_meanings[Int(wish)]) is some(line) {
      is_banned = before.aunt.has_banned(line.subject)
        or round.sent.inspection.findings.bans.any(ban => ban.subject == line.subject)
      noun: Text = if is_banned {
        "█".repeat(line.subject.plural.size)
      } else {
        line.subject.plural
      }

      expected = "P.S. I have it by heart: \"{line.text(noun)}\""
    }

    expect round.postscript.map(added => added.text()) == expected

    // The diary isn't shown a postscript, but never calls a day with a blot in one blameless.
    if expected is not none and round.entry is some(entry) {
      expect not entry.paragraphs.any(text => recollections.reassurances.has(text))
    }

    if is_burned { continue }
    for line in lines {
      is_free = before.code.meaning_of(line.subject) is none
        and not before.aunt.has_banned(line.subject)
        and not lessons.any(each => each.subject == line.subject)
      if is_free and line.hint is not none and not line.has_blot { lessons.push(line) }
    }
  }
}
