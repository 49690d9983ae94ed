// Whether a pack's levels introduce their tricks in order.
import json { Json }
import ./game { Trick }

// What one level's own solution uses, and what the level claims that any solution needs.
pub data Lesson { uses: List<Trick>, requires: List<Trick> }

// The tricks that a pack's players know already, and those that it teaches them, in order.
pub data Syllabus { assumes: List<Trick>, teaches: List<Trick> }

pub table Flaw | explanation: Literal {
  unplanned    | "the pack neither assumes nor teaches it"
  never_used   | "the pack teaches it, but no level uses it"
  too_early    | "no earlier level uses the trick that's taught before it"
  skippable    | "the level introduces it, but doesn't require it"
}

// `position` is the level's place in the pack, counting from 0.
pub data Problem is Json { flaw: Flaw, trick: Trick, position: Int? }

// The same problem, once a level has been added at `added`.
pub fn Problem.moved_along(self, added: Int) -> Problem {
  Problem { ..self, position: @position.map(at => if at < added { at } else { at + 1 }) }
}

// `uses` has the tricks of each level's own solution.
pub spec fn is_in_order(syllabus: Syllabus, uses: [List<Trick>]) -> Bool {
  opaque
  is_all_planned(syllabus, uses)
    and every turn in 0..syllabus.teaches.size { is_taught_in_turn(syllabus.teaches, turn, uses) }
}

spec fn is_all_planned(syllabus: Syllabus, uses: [List<Trick>]) -> Bool {
  every tricks in uses {
    every trick in tricks { syllabus.assumes.has(trick) or syllabus.teaches.has(trick) }
  }
}

// Some level uses this trick, and none does until an earlier level has used the one before it.
spec fn is_taught_in_turn(teaches: [Trick], turn: Int, uses: [List<Trick>]) -> Bool {
  require 0 <= turn < teaches.size

  uses.any(tricks => tricks.has(teaches[turn])) and every position in 0..uses.size {
    if turn > 0 and uses[position].has(teaches[turn]) {
      any earlier in 0..position { uses[earlier].has(teaches[turn - 1]) }
    }
  }
}

// The first level to use each trick that's taught requires it.
pub spec fn has_no_skippable_lesson(syllabus: Syllabus, lessons: [Lesson]) -> Bool {
  opaque
  every trick in syllabus.teaches {
    every position, lesson in lessons {
      if lesson.uses.has(trick) and not lesson.requires.has(trick) {
        any earlier in 0..position { lessons[earlier].uses.has(trick) }
      }
    }
  }
}

pub fn problems(syllabus: Syllabus, lessons: [Lesson]) -> List<Problem> {
  claim result.is_empty()
    == (is_in_order(syllabus, lessons.map(lesson => lesson.uses))
      and has_no_skippable_lesson(syllabus, lessons))

  order_problems(syllabus, lessons.map(lesson => lesson.uses))
    + skippable_lessons(syllabus, lessons)
}

// The same, apart from skippable lessons that are `known` already.
pub fn new_problems(syllabus: Syllabus, lessons: [Lesson], known: [Problem]) -> List<Problem> {
  claim if result.is_empty() { is_in_order(syllabus, lessons.map(lesson => lesson.uses)) }
  claim if result.is_empty() and known.is_empty() { has_no_skippable_lesson(syllabus, lessons) }
  claim if is_in_order(syllabus, lessons.map(lesson => lesson.uses))
      and has_no_skippable_lesson(syllabus, lessons) {
    result.is_empty()
  }

  order_problems(syllabus, lessons.map(lesson => lesson.uses))
    + skippable_lessons(syllabus, lessons).filter(problem => not known.has(problem))
}

// These depend only on the designer's solutions, so a shortcut can't cause one.
fn order_problems(syllabus: Syllabus, uses: [List<Trick>]) -> List<Problem> {
  claim result.is_empty() == is_in_order(syllabus, uses)

  unplanned_tricks(syllabus, uses) + misplaced_lessons(syllabus.teaches, uses)
}

fn unplanned_tricks(syllabus: Syllabus, uses: [List<Trick>]) -> List<Problem> {
  claim result.is_empty() == is_all_planned(syllabus, uses)

  var found = List<Problem>()
  for position, tricks in uses {
    for trick in tricks {
      if not syllabus.assumes.has(trick) and not syllabus.teaches.has(trick) {
        found.push(Problem { flaw: :unplanned, trick, position })
      }
    }
  }

  found
}

fn misplaced_lessons(teaches: [Trick], uses: [List<Trick>]) -> List<Problem> {
  claim result.is_empty()
    == every turn in 0..teaches.size { is_taught_in_turn(teaches, turn, uses) }

  var found = List<Problem>()
  for turn in 0..teaches.size {
    if misplaced_lesson(teaches, turn, uses) is some(problem) { found.push(problem) }
  }

  found
}

fn misplaced_lesson(teaches: [Trick], turn: Size, uses: [List<Trick>]) -> Problem? {
  require turn < teaches.size
  claim (result is none) == is_taught_in_turn(teaches, turn, uses)

  trick = teaches[turn]
  position = uses.find_where(tricks => tricks.has(trick))
    else return Problem { flaw: :never_used, trick, position: none }
  if turn == 0 or uses[..position].any(tricks => tricks.has(teaches[turn - 1])) { return none }
  Problem { flaw: :too_early, trick, position }
}

// A player could get past each of these levels without learning the trick that it introduces.
fn skippable_lessons(syllabus: Syllabus, lessons: [Lesson]) -> List<Problem> {
  claim result.is_empty() == has_no_skippable_lesson(syllabus, lessons)

  syllabus.teaches.filter_map(trick => {
    position = try lessons.find_where(lesson => lesson.uses.has(trick))
    if lessons[position].requires.has(trick) { return none }
    Problem { flaw: :skippable, trick, position }
  })
}
