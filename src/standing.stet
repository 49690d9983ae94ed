// What a revision does to players' records.
import json { Json }

// The length of a player's best solution before and after a revision, or none if they had none
// that won.
pub data Effect { before: Int?, after: Int? }

pub type Standing =
  | stands    // They still have a solution that's at least as short.
  | longer    // Their best is now a longer one.
  | broken    // None of their solutions wins any more.
  | restored  // One that an earlier revision broke wins again.
  | still_broken

pub fn Effect.standing(self) -> Standing {
  // Nobody is told that their record stands when it's been lost or lengthened, or the reverse.
  claim (result is :stands) == (@before is some(was) and @after is some(now) and now <= was)
  claim (result is :broken | :still_broken) == (@after is none)
  claim (result is :restored | :still_broken) == (@before is none)

  match (@before, @after) {
    (some(before), some(after)) => if after <= before { :stands } else { :longer }
    (some(_), none) => :broken
    (none, some(_)) => :restored
    (none, none) => :still_broken
  }
}

// How many players a revision left in each standing.
pub data Tally is Json { stands: Int, longer: Int, broken: Int, restored: Int, still_broken: Int }

pub spec fn Tally.of(self, standing: Standing) -> Int {
  match standing {
    :stands => @stands
    :longer => @longer
    :broken => @broken
    :restored => @restored
    :still_broken => @still_broken
  }
}

pub fn tally(effects: [Effect]) -> Tally {
  claim every standing: Standing {
    result.of(standing) == effects.count(effect => effect.standing() == standing)
  }

  Tally {
    stands: effects.count(effect => effect.standing() is :stands),
    longer: effects.count(effect => effect.standing() is :longer),
    broken: effects.count(effect => effect.standing() is :broken),
    restored: effects.count(effect => effect.standing() is :restored),
    still_broken: effects.count(effect => effect.standing() is :still_broken),
  }
}
