// Drafting and releasing a pack, and adding a level to it.
import error
import ./pack_order
import ./promises
import ./state { max_pack_size, Level, Pack, Release, Slug, State }
import ./teaching

// A draft may have any problems, and may share its levels with other drafts.
pub fn save_draft(edit state: State, id: Str, draft: Pack) {
  require not draft.is_released

  if state.packs.get(id)?.is_released == true {
    fail error.conflict("A released pack can't be changed.", code: "released")
  }

  if draft.levels.find_where(level_id => not state.levels.has(level_id)) is some(position) {
    fail error.new(
      422,
      "There's no such level as the one at position {position}.",
      code: "unknown_level",
    )
  }

  state.packs.put(id, draft)
}

// Releasing a pack again does nothing.
pub fn release(edit state: State, id: Str) {
  claim if succeeds { promises.are_kept(old state, state) }

  claim succeeds
    == ((old state).packs.row(id) is some(drafted)
      and (drafted.is_released or is_ready(old state, drafted)))
  claim if succeeds { state.packs.row(id)?.is_released == true }

  pack = error.found(state.packs.get(id))
  if pack.is_released { return }
  if pack.levels.find_where(level_id => state.listed_level(level_id).release is not none)
      is some(position) {
    fail error.conflict(
      "The level at position {position} is in another released pack.",
      code: "level_taken",
    )
  }

  pack_order.refuse_any(pack_order.problems_of(state, pack))
  for done, level_id in pack.levels {
    invariant every other: Text {
      promises.uses_of(state.levels.row(other)) == promises.uses_of((old state).levels.row(other))
    }

    invariant every other: Text {
      promises.pack_of(state.levels.row(other))
        == if pack.levels[..done].any(listed => listed == other) {
          id
        } else {
          promises.pack_of((old state).levels.row(other))
        }
    }

    state.levels.put(level_id, released_in(id, state.listed_level(level_id)))
  }

  // Releasing the levels changed none of their tricks, so the order that was checked still holds.
  prove promises.uses_in(state.levels, pack) == promises.uses_in((old state).levels, pack)
  state.packs.put(id, Pack { ..pack, is_released: true })
  prove promises.is_sound_pack(state.levels, id, state.packs.row(id))
  proof promises.packs_stay_in_order(old state, state)
}

// Releases a draft level in a pack that's released already. With no position, it goes last.
// Returns false, and does nothing, if the pack has it.
pub fn add_level(edit state: State, id: Str, level_id: Slug, position: Int?) -> Bool {
  claim if succeeds { promises.are_kept(old state, state) }

  // No other level, pack, record or solution changes. A refusal or a repeat changes nothing.
  claim identical(state, State { ..old state, levels: state.levels, packs: state.packs })
  claim state.levels.differs_only_at((old state).levels, level_id)
  claim state.packs.differs_only_at((old state).packs, id)
  claim if fails or not result { identical(state, old state) }

  // The pack loses no level, and none swap places.
  claim if (old state).packs.row(id) is some(was) {
    state.packs.row(id) is some(now) and now.extends(was)
  }

  // Unless it's refused, the pack has the level, and it's a repeat just if the pack had it before.
  claim if succeeds {
    (old state).packs.row(id) is some(was)
      and state.packs.row(id) is some(now)
      and now.levels.has(level_id)
      and result == not was.levels.has(level_id)
  }

  // A repeat is accepted, whatever its position.
  claim if promises.packs_are_in_order(old state)
      and (old state).packs.row(id) is some(was)
      and was.is_released
      and was.levels.has(level_id) {
    succeeds and not result
  }

  // The level goes where it was asked to, and is released as it is.
  claim if succeeds and result {
    (old state).packs.row(id) is some(was)
      and state.packs.row(id) is some(now)
      and is_added(was, now, level_id, position)
      and (old state).levels.row(level_id) is some(drafted)
      and drafted.release is none
      and state.levels.row(level_id)
        == Level { ..drafted, release: Release { pack: id, revision: drafted.revision } }
  }

  // A pack that has no flaws takes a draft that fits just if it would still have none.
  claim if (old state).packs.row(id) is some(was)
      and was.is_released
      and pack_order.is_flawless(old state, was)
      and (old state).levels.row(level_id) is some(drafted)
      and drafted.release is none
      and not was.levels.has(level_id) {
    every wanted: Pack {
      if is_added(was, wanted, level_id, position) {
        succeeds == pack_order.is_flawless(old state, wanted)
      }
    }
  }

  pack = error.found(state.packs.get(id))
  if not pack.is_released {
    fail error.conflict("A draft pack gets its levels by being saved.", code: "not_released")
  }

  level = state.levels.get(level_id)
    else fail error.new(422, "There's no such level.", code: "unknown_level")
  if pack.levels.has(level_id) { return false }
  if level.release is not none {
    fail error.conflict("The level is in another released pack.", code: "level_taken")
  }

  if pack.levels.size == max_pack_size {
    fail error.conflict("A pack can't have over {max_pack_size} levels.", code: "pack_full")
  }

  at = position else pack.levels.size
  if not (0 <= at <= pack.levels.size) {
    fail error.new(422, "The position must be 0 to {pack.levels.size}.", code: "bad_position")
  }

  // allow(slow-guard): it looks for a repeat among at most 200 ids, once for each addition.
  grown = Pack { ..pack, levels: pack.levels[..at] + [level_id] + pack.levels[at..] }

  // A lesson that a shortcut has made skippable isn't a new problem, wherever its level ends up.
  known = pack_order.problems_of(state, pack).map(problem => problem.moved_along(at))
  lessons = pack_order.lessons_of(state, grown)
  pack_order.refuse_any(teaching.new_problems(pack.syllabus, lessons, known))

  state.levels.put(level_id, released_in(id, level))
  prove promises.uses_in(state.levels, grown) == promises.uses_in((old state).levels, grown)
  prove grown.extends(pack) by { insertion_keeps_order(pack.levels, at, level_id) }
  state.packs.put(id, grown)
  prove if promises.packs_are_in_order(old state) {
    promises.is_sound_pack(state.levels, id, state.packs.row(id))
  }

  proof promises.packs_stay_in_order(old state, state)

  true
}

// `now` is the same pack as `was`, with the level at that position, or else last.
spec fn is_added(was: Pack, now: Pack, level_id: Slug, position: Int?) -> Bool {
  at = position else was.levels.size
  Pack { ..now, levels: was.levels } == was
    and 0 <= at <= was.levels.size
    and now.levels == was.levels[..at] + [level_id] + was.levels[at..]
}

proof fn insertion_keeps_order(ids: [Slug], at: Int, added: Slug) {
  require 0 <= at <= ids.size, not ids.has(added)
  claim (ids[..at] + [added] + ids[at..]).filter(id => ids.has(id)) == ids

  // The list is filtered in three parts.
  filter_join(ids[..at] + [added], ids[at..], id => ids.has(id))
  filter_join(ids[..at], [added], id => ids.has(id))  // The filter drops the added level,
  filter_all(ids[..at], id => ids.has(id))            // and keeps those on either side.
  filter_all(ids[at..], id => ids.has(id))
}

fn released_in(pack_id: Str, level: Level) -> Level {
  Level { ..level, release: Release { pack: pack_id, revision: level.revision } }
}

// No other pack has released any of its levels, and it has none of the four flaws.
spec fn is_ready(state: State, pack: Pack) -> Bool {
  (every id in pack.levels { state.levels.row(id)?.release is none })
    and pack_order.is_flawless(state, pack)
}
