// How many words short of an engagement a game is, for the claims, and why that never falls.
part of game

// Whether a wish that's yet to be granted needs this meaning, and no permitted word has it.
spec fn Game.lacks(self, meaning: Meaning) -> Bool {
  opaque
  (any wish: Wish {
    Int(wish) >= @courtship.granted and wish.meanings().has(meaning)
  })
    and every subject: Subject {
      @post.code.meaning_of(subject) != meaning or @post.aunt.has_banned(subject)
    }
}

spec fn Game.is_free(self, subject: Subject) -> Bool {
  opaque
  @post.code.meaning_of(subject) is none and not @post.aunt.has_banned(subject)
}

spec fn Game.shortfall(self) -> Int {
  Meaning.all.count(meaning => @lacks(meaning)) - Subject.all.count(subject => @is_free(subject))
}

// Whether each meaning that's no longer lacking has used up a free subject, and no subject is
// freed.
spec fn pays_for_meanings(before: Game, after: Game) -> Bool {
  (every subject: Subject {
    if after.is_free(subject) { before.is_free(subject) }
  })
    and every meaning: Meaning {
      if before.lacks(meaning) and not after.lacks(meaning) {
        any subject: Subject {
          before.is_free(subject) and after.post.code.meaning_of(subject) == meaning
        }
      }
    }
}

// A subject has only one meaning, so at least as many subjects are spent as meanings are supplied.
proof fn shortfall_never_falls(before: Game, after: Game) {
  require pays_for_meanings(before, after)
  claim after.shortfall() >= before.shortfall()

  supplied = Meaning.all.filter(meaning => before.lacks(meaning) and not after.lacks(meaning))
  spent = Subject.all.filter(subject => before.is_free(subject) and not after.is_free(subject))
  given = spent.map(subject => after.post.code.meaning_of(subject))
  prove every subject: Subject {
    if before.is_free(subject) and after.post.code.meaning_of(subject) is not none {
      spent.has(subject)
    }
  }

  prove every subject in spent { given.has(after.post.code.meaning_of(subject)) }
  prove every meaning in supplied { given.has(some(meaning)) }
  pigeonhole(supplied, meaning => some(meaning), given)
  count_lost(Meaning.all, meaning => before.lacks(meaning), meaning => after.lacks(meaning))
  count_lost(Subject.all, subject => before.is_free(subject), subject => after.is_free(subject))
}

// A count falls by no more than the items that it loses, and by just that if it gains none.
proof fn count_lost<T: Exact>(items: [T], before: fn(T) -> Bool, after: fn(T) -> Bool) {
  spec lost = items.count(item => before(item) and not after(item))
  claim items.count(before) - items.count(after) <= lost
  claim if every item in items {
    if after(item) { before(item) }
  } {
    items.count(before) - items.count(after) == lost
  }
}
