// Aunt Honoria's diary. Like her, it's given only what was on the page.
import ./chaperone { Chaperone, Charge, Inspection }
import ./lexicon { Lexicon }
import ./parser
import ./recollections { euphemism, moods, reassurances }
import ./subjects { Subject, Topic }

const bans_per_mood = 4
const incidents_per_entry = 5
const days: List<Text> = ["Monday", "Tuesday", "Wednesday", "Thursday", "Friday", "Saturday"]

pub data Entry { day: Text, paragraphs: List<Text> }

pub type Diary { pub readonly entries: List<Entry> = [], last_mood: Int? = none }

pub fn Diary.new() -> Diary { Diary {} }

// Gives the gravest reason for a charge, so that the player can learn what she looks for.
fn complaint(charge: Charge, turn: Size, lexicon: Lexicon) -> Text? {
  many = lexicon.plural(charge.subject)
  oddity = charge.oddities.max_by(each => each.points()) else {
    if not charge.is_repeated { return none }
    return ["More {many}. Nobody needs so many.", "I seem to hear of nothing but {many}."][turn % 2]
  }

  match oddity {
    :blot => "I notice that where I have had to use the ink, {many} are never far off."
    :warmth(word) => [
      "What has the word \"{word}\" to do with {many}? I have looked in Mrs. Beeton.",
      "Found \"{word}\" in the same sentence as {many}. It may be innocent.",
      "I have known {many} for fifty years, and never felt called upon to say \"{word}.\"",
    ][turn % 3]
    :comparison => [
      "A comparison has been drawn, involving {many}. I do not hold with things being like things.",
      "Another figure of speech, with {many} in it. That is how Byron began.",
    ][turn % 2]
    :stray(other) =>
      "I cannot think of any honest business that {many} could have with {lexicon.plural(other)}."
  }
}

fn blushes(banned: [Subject], aunt: Chaperone, lexicon: Lexicon) -> List<Text> {
  told = banned.first_items(incidents_per_entry)
  var paragraphs = told.map(subject => "{recollections.incident(subject, lexicon)}")
  if banned.size > told.size {
    untold = banned[told.size..].map(each => euphemism(each, lexicon))
    paragraphs.push("Nor can I face {untold.join(", or ")}.")
  }

  for topic in Topic.all {
    is_gone = topic.subjects().all(subject => aunt.has_banned(subject))
    if is_gone and banned.any(subject => subject.topic == topic) {
      paragraphs.push(recollections.renunciation(topic))
    }
  }

  paragraphs
}

// For a day with no complaint, ban or new mood to record.
fn passing_remark(letters: [Inspection], turn: Size) -> Text {
  if letters.any(each => each.verdict == :burned) { return recollections.on_burning }
  if letters.any(each => each.page.has_blot()) { return recollections.on_striking }
  reassurances[turn % reassurances.size]
}

// This is none once she can't order vegetables at all.
fn vegetable_order(aunt: Chaperone, lexicon: Lexicon) -> Text? {
  vegetables = Topic.vegetables.subjects()
  if vegetables.all(each => aunt.has_banned(each)) { return none }
  names = vegetables.map(each => if aunt.has_banned(each) {
    euphemism(each, lexicon)
  } else {
    lexicon.plural(each)
  })

  "To order from Tubb's: {names.join(", ")}."
}

// Writes up a day's letters. `aunt` is as they have left her.
pub fn Diary.write(edit self, letters: [Inspection], aunt: Chaperone, lexicon: Lexicon) -> Entry {
  turn = @entries.size
  banned = letters.flat_map(each => each.findings.bans.map(ban => ban.subject))
  charges = letters.flat_map(each => each.findings.charges)
  var paragraphs = List<Text>()

  open_charges = charges.filter(charge => not aunt.has_banned(charge.subject))
  if open_charges.max_by(charge => charge.points) is some(worst)
      and complaint(worst, turn, lexicon) is some(text) {
    paragraphs.push(text)
  }

  paragraphs.append(blushes(banned, aunt, lexicon))

  mood = (Subject.all.size - aunt.permitted().size) / bans_per_mood
  if mood != @last_mood {
    paragraphs.insert(if mood == 0 { 0 } else { paragraphs.size }, moods[mood])
  }

  @last_mood = mood

  if paragraphs.is_empty() { paragraphs.push(passing_remark(letters, turn)) }
  is_order_due = turn == 0 or banned.any(subject => subject.topic == :vegetables)
  if is_order_due and vegetable_order(aunt, lexicon) is some(order) { paragraphs.push(order) }

  // A complaint can name a second subject, which may have been banned since.
  entry = Entry {
    day: days[turn % days.size],
    paragraphs: paragraphs.map(text => aunt.strike(parser.parse(text, lexicon)).text()),
  }

  @entries.push(entry)
  entry
}
