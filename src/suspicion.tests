// Compares the chaperone with a plain model of the points in NOTES.md. The model uses none of her
// code or her numbers.
import sim
import ./chaperone { Chaperone, Standing }
import ./helpers { parse }
import ./subjects { Subject }

// The subjects are listed four to a topic.
fn share_topic(one: Subject, other: Subject) -> Bool { Int(one) / 4 == Int(other) / 4 }

fn are_related(one: Subject, other: Subject) -> Bool {
  pairs = """
    umbrella-galosh puddle-goose cloud-kettle potato-button cabbage-hen
    egg-spoon egg-curate loaf-sermon hassock-feather
    """
  if share_topic(one, other) { return one != other }
  pairs.contains("{one.name}-{other.name}") or pairs.contains("{other.name}-{one.name}")
}

test "a subject's relatives are its topic and its associations" {
  for one in Subject.all {
    expect one.relatives() == Subject.all.filter(other => are_related(one, other))
  }
}

// A sentence, by all that matters to her.
data Draft {
  subjects: List<Subject>,
  is_improper: Bool,
  is_warm: Bool,
  is_comparison: Bool,
  is_sensible: Bool,
}

fn Draft.text(self) -> Text {
  var text = "Well {@subjects.map(subject => subject.name).join(", ")}"
  if @is_improper { text.add(" kiss") }
  if @is_warm { text.add(" tenderly") }
  if @is_comparison { text.add(" resembles") }
  if @is_sensible { text.add(" market") }
  text + "."
}

// It keeps to a few subjects, so that repeats and bans are common.
fn draw_draft(favorites: [Subject]) -> Draft {
  Draft {
    subjects: List.filled_by(Sim.below(4), _ => sim.one_of(favorites)),
    is_improper: Sim.below(3) == 0,
    is_warm: Sim.below(2) == 0,
    is_comparison: Sim.below(2) == 0,
    is_sensible: Sim.below(2) == 0,
  }
}

type Model { points: [Int; 24] = [0; 24], previous: List<Subject> = [] }

// What a subject's own mentions have earned, and what its relatives' totals add to that.
fn Model.totals(self) -> List<Int> {
  var totals = List.filled(24, 0)
  loop {
    next = Subject.all.map(subject => {
      @points[Int(subject)] + Subject.all.sum(other => {
        total = totals[Int(other)]
        if total < 10 or not are_related(subject, other) { 0 } else if total < 15 { 1 } else { 3 }
      })
    })

    if next == totals { return totals }
    totals = next
  }
}

fn Model.read(edit self, drafts: [Draft]) {
  if drafts.all(draft => draft.subjects.is_empty()) { return }
  before = @totals()
  var seen = List<Subject>()
  for draft in drafts {
    shown = draft.subjects.filter(subject => before[Int(subject)] < 15)
    for at, subject in shown {
      @points[Int(subject)] += if seen.has(subject) or @previous.has(subject) { 3 } else { 2 }
      seen.push(subject)
      if shown[..at].has(subject) { continue }

      var company = 0
      if draft.is_improper or shown.size < draft.subjects.size { company += 3 }
      if draft.is_warm { company += 2 }
      if draft.is_comparison { company += 2 }
      if shown.any(other => not share_topic(subject, other)) { company += 1 }
      @points[Int(subject)] += if draft.is_sensible { (company + 1) / 2 } else { company }
    }
  }

  @previous = seen
}

table standing_at(points: Int) -> Standing {
  0..=4   => :innocent
  5..=9   => :noticed
  10..=14 => :suspect
  else    => :banned
}

test "her suspicion is the model's, after every letter" (one: Subject, other: Subject) {
  favorites = Subject.all.filter(
    each => each == one or each == other or are_related(each, one) or are_related(each, other)
  )
  var aunt = Chaperone(), model = Model {}
  for _ in 0..12 {
    drafts = List.filled_by(Sim.below(5), _ => draw_draft(favorites))
    _ = aunt.inspect(parse(drafts.map(draft => draft.text()).join(" ")))
    model.read(drafts)

    totals = model.totals()
    expect Subject.all.map(subject => aunt.suspicion_of(subject)) == totals
    expect Subject.all.map(subject => aunt.standing(subject)) == totals.map(standing_at)
  }
}
