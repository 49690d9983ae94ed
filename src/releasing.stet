// Drafting and releasing a pack, adding to it, and keeping it in order.
import error
import ./design { Design }
import ./promises
import ./state { max_pack_size, Level, Pack, Release, Slug, State }
import ./teaching { Lesson, Problem }

// A draft may have any problems, and may share its levels with other drafts.
pub fn save_draft(edit state: State, id: Str, draft: Pack) {
  require not draft.is_released

  if state.packs.get(id)?.is_released == true {
    fail error.conflict("A released pack can't be changed.", code: "released")
  }

  if draft.levels.find_where(level_id => not state.levels.has(level_id)) is some(position) {
    fail error.new(
      422,
      "There's no such level as the one at position {position}.",
      code: "unknown_level",
    )
  }

  state.packs.put(id, draft)
}

// Releasing a pack again does nothing.
pub fn release(edit state: State, id: Str) {
  claim if succeeds { promises.are_kept(old state, state) }

  claim succeeds
    == ((old state).packs.row(id) is some(drafted)
      and (drafted.is_released or is_ready(old state, drafted)))
  claim if succeeds { state.packs.row(id)?.is_released == true }

  pack = error.found(state.packs.get(id))
  if pack.is_released { return }
  if pack.levels.find_where(level_id => listed_level(state, level_id).release is not none)
      is some(position) {
    fail error.conflict(
      "The level at position {position} is in another released pack.",
      code: "level_taken",
    )
  }

  refuse_any(problems_of(state, pack))
  for done, level_id in pack.levels {
    invariant every other: Text {
      promises.uses_of(state.levels.row(other)) == promises.uses_of((old state).levels.row(other))
    }

    invariant every other: Text {
      promises.pack_of(state.levels.row(other))
        == if pack.levels[..done].any(listed => listed == other) {
          id
        } else {
          promises.pack_of((old state).levels.row(other))
        }
    }

    state.levels.put(level_id, released_in(id, listed_level(state, level_id)))
  }

  prove promises.uses_in(state.levels, pack) == promises.uses_in((old state).levels, pack)
  state.packs.put(id, Pack { ..pack, is_released: true })
  prove promises.is_sound_pack(state.levels, id, state.packs.row(id))
  proof promises.packs_stay_in_order(old state, state)
}

// Releases a draft level in a pack that's released already. With no position, it goes last.
// Returns false, and does nothing, if the pack has it.
pub fn add_level(edit state: State, id: Str, level_id: Slug, position: Int?) -> Bool {
  claim if succeeds { promises.are_kept(old state, state) }

  // No other level, pack, record or solution changes. A refusal or a repeat changes nothing.
  claim identical(state, State { ..old state, levels: state.levels, packs: state.packs })
  claim state.levels.differs_only_at((old state).levels, level_id)
  claim state.packs.differs_only_at((old state).packs, id)
  claim if fails or not result { identical(state, old state) }

  // The pack loses no level, and none swap places.
  claim if (old state).packs.row(id) is some(was) {
    state.packs.row(id) is some(now) and now.extends(was)
  }

  // Unless it's refused, the pack has the level, and it's a repeat just if the pack had it before.
  claim if succeeds {
    (old state).packs.row(id) is some(was)
      and state.packs.row(id) is some(now)
      and now.levels.has(level_id)
      and result == not was.levels.has(level_id)
  }

  // A repeat is accepted, whatever its position.
  claim if promises.packs_are_in_order(old state)
      and (old state).packs.row(id) is some(was)
      and was.is_released
      and was.levels.has(level_id) {
    succeeds and not result
  }

  // The level goes where it was asked to, and is released as it is.
  claim if succeeds and result {
    (old state).packs.row(id) is some(was)
      and state.packs.row(id) is some(now)
      and is_added(was, now, level_id, position)
      and (old state).levels.row(level_id) is some(drafted)
      and drafted.release is none
      and state.levels.row(level_id)
        == Level { ..drafted, release: Release { pack: id, revision: drafted.revision } }
  }

  // A pack that has no flaws takes a draft that fits just if it would still have none.
  claim if (old state).packs.row(id) is some(was)
      and was.is_released
      and is_flawless(old state, was)
      and (old state).levels.row(level_id) is some(drafted)
      and drafted.release is none
      and not was.levels.has(level_id) {
    every wanted: Pack {
      if is_added(was, wanted, level_id, position) { succeeds == is_flawless(old state, wanted) }
    }
  }

  pack = error.found(state.packs.get(id))
  if not pack.is_released {
    fail error.conflict("A draft pack gets its levels by being saved.", code: "not_released")
  }

  level = state.levels.get(level_id)
    else fail error.new(422, "There's no such level.", code: "unknown_level")
  if pack.levels.has(level_id) { return false }
  if level.release is not none {
    fail error.conflict("The level is in another released pack.", code: "level_taken")
  }

  if pack.levels.size == max_pack_size {
    fail error.conflict("A pack can't have over {max_pack_size} levels.", code: "pack_full")
  }

  at = position else pack.levels.size
  if not (0 <= at <= pack.levels.size) {
    fail error.new(422, "The position must be 0 to {pack.levels.size}.", code: "bad_position")
  }

  // A lesson that a shortcut has made skippable isn't a new problem, wherever its level ends up.
  grown = Pack { ..pack, levels: pack.levels[..at] + [level_id] + pack.levels[at..] }
  known = problems_of(state, pack).map(problem => problem.moved_along(at))
  refuse_any(teaching.new_problems(pack.syllabus, lessons_of(state, grown), known))

  state.levels.put(level_id, released_in(id, level))
  prove promises.uses_in(state.levels, grown) == promises.uses_in((old state).levels, grown)
  prove grown.extends(pack) by { insertion_keeps_order(pack.levels, at, level_id) }
  state.packs.put(id, grown)
  prove if promises.packs_are_in_order(old state) {
    promises.is_sound_pack(state.levels, id, state.packs.row(id))
  }

  proof promises.packs_stay_in_order(old state, state)

  true
}

// `now` is the same pack as `was`, with the level at that position, or else last.
spec fn is_added(was: Pack, now: Pack, level_id: Slug, position: Int?) -> Bool {
  at = position else was.levels.size
  Pack { ..now, levels: was.levels } == was
    and 0 <= at <= was.levels.size
    and now.levels == was.levels[..at] + [level_id] + was.levels[at..]
}

proof fn insertion_keeps_order(ids: [Slug], at: Int, added: Slug) {
  require 0 <= at <= ids.size, not ids.has(added)
  claim (ids[..at] + [added] + ids[at..]).filter(id => ids.has(id)) == ids

  filter_join(ids[..at] + [added], ids[at..], id => ids.has(id))
  filter_join(ids[..at], [added], id => ids.has(id))  // The filter drops the added level,
  filter_all(ids[..at], id => ids.has(id))            // and keeps those on either side.
  filter_all(ids[at..], id => ids.has(id))
}

fn released_in(pack_id: Str, level: Level) -> Level {
  Level { ..level, release: Release { pack: pack_id, revision: level.revision } }
}

// No other pack has released any of its levels, and it has none of the four flaws.
spec fn is_ready(state: State, pack: Pack) -> Bool {
  (every id in pack.levels { state.levels.row(id)?.release is none }) and is_flawless(state, pack)
}

pub spec fn is_flawless(state: State, pack: Pack) -> Bool {
  teaching.is_in_order(pack.syllabus, promises.uses_in(state.levels, pack))
    and teaching.has_no_skippable_lesson(pack.syllabus, lessons_in(state, pack))
}

pub spec fn lessons_in(state: State, pack: Pack) -> [Lesson] {
  pack.levels.map(id => Lesson {
    uses: promises.uses_of(state.levels.row(id)),
    requires: state.levels.row(id)?.requires else [],
  })
}

// The same, if one level had this design.
pub spec fn lessons_with(state: State, pack: Pack, id: Str, new: Design) -> [Lesson] {
  pack.levels.map(listed => Lesson {
    uses: if listed == id { new.win.tricks } else { promises.uses_of(state.levels.row(listed)) },
    requires: if listed == id { new.intended } else { state.levels.row(listed)?.requires else [] },
  })
}

// The problems that saving this design would add to its level's released pack. Shortcuts may have
// made several lessons skippable, and the designer has to be able to mend those one at a time.
pub fn problems_added(state: State, id: Str, new: Design) -> List<Problem> {
  release = state.levels.get(id)?.release else return []
  pack = state.packs.get(release.pack) else panic("a pack is never removed")
  revised = Lesson { uses: new.win.tricks, requires: new.intended }
  lessons = pack.levels.map(listed => {
    if listed == id { revised } else { lesson_of(listed_level(state, listed)) }
  })

  // A revision's proof reads this body, and needs to know which lessons were checked.
  prove lessons == lessons_with(state, pack, id, new)
  teaching.new_problems(pack.syllabus, lessons, known: problems_of(state, pack))
}

pub fn problems_of(state: State, pack: Pack) -> List<Problem> {
  claim result.is_empty() == is_flawless(state, pack)

  teaching.problems(pack.syllabus, lessons_of(state, pack))
}

pub fn listed_level(state: State, id: Str) -> Level {
  state.levels.get(id) else panic("a level is never removed")
}

fn lessons_of(state: State, pack: Pack) -> List<Lesson> {
  claim result == lessons_in(state, pack)
  claim result.map(lesson => lesson.uses) == promises.uses_in(state.levels, pack)

  pack.levels.map(id => lesson_of(listed_level(state, id)))
}

fn lesson_of(level: Level) -> Lesson {
  Lesson { uses: level.design.win.tricks, requires: level.requires }
}

pub fn refuse_any(problems: [Problem]) {
  Problem { flaw, trick, .. } = problems.first() else return
  fail error.conflict(
    "The trick {trick} is out of place: {flaw.explanation}.",
    code: "out_of_order",
  )
}
