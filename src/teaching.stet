// Whether a pack's levels introduce their tricks in order.
import json { Json }
import ./game { Trick }

// What one level's own solution uses, and what the level claims that any solution needs.
pub data Lesson { uses: List<Trick>, requires: List<Trick> }

// The tricks that a pack's players know already, and those that it teaches them, in order.
pub data Syllabus { assumes: List<Trick>, teaches: List<Trick> }

pub table Flaw | explanation: Literal {
  unplanned    | "the pack neither assumes nor teaches it"
  never_used   | "the pack teaches it, but no level uses it"
  too_early    | "no earlier level uses the trick that's taught before it"
  skippable    | "the level introduces it, but doesn't require it"
}

// `position` is the level's place in the pack, counting from 0.
pub data Problem is Json { flaw: Flaw, trick: Trick, position: Int? }

pub fn problems(syllabus: Syllabus, lessons: [Lesson]) -> List<Problem> {
  order_problems(syllabus, lessons) + skippable_lessons(syllabus, lessons)
}

// These depend only on the designer's solutions, so a shortcut can't cause one.
pub fn order_problems(syllabus: Syllabus, lessons: [Lesson]) -> List<Problem> {
  var found = List<Problem>()
  for position, lesson in lessons {
    for trick in lesson.uses {
      if not syllabus.assumes.has(trick) and not syllabus.teaches.has(trick) {
        found.push(Problem { flaw: :unplanned, trick, position })
      }
    }
  }

  for turn, trick in syllabus.teaches {
    match introduction(lessons, trick) {
      none => found.push(Problem { flaw: :never_used, trick, position: none })
      some(position) => if turn > 0
          and introduction(lessons[..position], syllabus.teaches[turn - 1]) is none {
        found.push(Problem { flaw: :too_early, trick, position })
      }
    }
  }

  found
}

// A player could get past each of these levels without learning the trick that it introduces.
fn skippable_lessons(syllabus: Syllabus, lessons: [Lesson]) -> List<Problem> {
  syllabus.teaches.filter_map(trick => {
    position = try introduction(lessons, trick)
    if lessons[position].requires.has(trick) { return none }
    Problem { flaw: :skippable, trick, position }
  })
}

// The position of the first level that uses the trick.
fn introduction(lessons: [Lesson], trick: Trick) -> Size? {
  lessons.find_where(lesson => lesson.uses.has(trick))
}
