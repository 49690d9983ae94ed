// Whether a stored pack's tricks are in order, as it is or as a change would leave it. This looks
// up its levels' lessons, and teaching.stet judges them.
import error
import ./design { Design }
import ./promises
import ./state { Level, Pack, State }
import ./teaching { Lesson, Problem }

pub spec fn is_flawless(state: State, pack: Pack) -> Bool {
  teaching.is_in_order(pack.syllabus, promises.uses_in(state.levels, pack))
    and teaching.has_no_skippable_lesson(pack.syllabus, lessons_in(state, pack))
}

pub spec fn lessons_in(state: State, pack: Pack) -> [Lesson] {
  pack.levels.map(id => Lesson {
    uses: promises.uses_of(state.levels.row(id)),
    requires: state.levels.row(id)?.requires else [],
  })
}

// The same, if one level had this design.
pub spec fn lessons_with(state: State, pack: Pack, id: Str, new: Design) -> [Lesson] {
  pack.levels.map(listed => Lesson {
    uses: if listed == id { new.win.tricks } else { promises.uses_of(state.levels.row(listed)) },
    requires: if listed == id { new.intended } else { state.levels.row(listed)?.requires else [] },
  })
}

// The problems that saving this design would add to its level's released pack. Shortcuts may have
// made several lessons skippable, and the designer has to be able to mend those one at a time.
pub fn problems_added(state: State, id: Str, new: Design) -> List<Problem> {
  release = state.levels.get(id)?.release else return []
  pack = state.packs.get(release.pack) else panic("a pack is never removed")
  revised = Lesson { uses: new.win.tricks, requires: new.intended }
  lessons = pack.levels.map(listed => {
    if listed == id { revised } else { lesson_of(state.listed_level(listed)) }
  })

  // A revision's proof reads this body, and needs to know which lessons were checked.
  prove lessons == lessons_with(state, pack, id, new)
  teaching.new_problems(pack.syllabus, lessons, known: problems_of(state, pack))
}

pub fn problems_of(state: State, pack: Pack) -> List<Problem> {
  claim result.is_empty() == is_flawless(state, pack)

  teaching.problems(pack.syllabus, lessons_of(state, pack))
}

pub fn lessons_of(state: State, pack: Pack) -> List<Lesson> {
  claim result == lessons_in(state, pack)
  claim result.map(lesson => lesson.uses) == promises.uses_in(state.levels, pack)

  pack.levels.map(id => lesson_of(state.listed_level(id)))
}

fn lesson_of(level: Level) -> Lesson {
  Lesson { uses: level.design.win.tricks, requires: level.requires }
}

pub fn refuse_any(problems: [Problem]) {
  Problem { flaw, trick, .. } = problems.first() else return
  fail error.conflict(
    "The trick {trick} is out of place: {flaw.explanation}.",
    code: "out_of_order",
  )
}
