// A released level's trial: a design that testers can try before players get it.
import error
import ./design { Design, Draft }
import ./promises
import ./replays { Replays }
import ./revising
import ./state { Level, SolutionKey, State, Trial }
import ./submitting
import ./game

// `key` names the level, and is where the designer's solution is filed. Staging the current trial's
// design again changes nothing.
pub fn stage(edit state: State, key: SolutionKey, draft: Draft) -> Trial {
  claim if succeeds { promises.are_kept(old state, state) }

  // Neither a shortcut nor the pack refuses a trial.
  claim succeeds
    == ((old state).levels.row(key.0)?.release is not none
      and game.win_of(draft.puzzle, draft.solution) is some(win)
      and draft.requires.all(trick => win.tricks.has(trick)))

  // The trial has the design that was sent.
  claim if succeeds {
    state.trials.row(key.0) == result
      and (
        result.design.title,
        result.design.puzzle,
        result.design.solution,
        result.design.intended,
      ) == (draft.title, draft.puzzle, draft.solution, draft.requires)
  }

  // Only a changed design makes a new trial, and its solution is filed.
  claim if succeeds {
    if (old state).trials.row(key.0)?.design == result.design {
      identical(state, old state)
    } else {
      state.solutions.row(key)?.moves == draft.solution
    }
  }

  claim if succeeds { promises.is_unseen_but_for_claims(old state, state) }

  id = key.0
  level = error.found(state.levels.get(id))
  if level.release is none {
    fail error.conflict("Only a released level can have a trial.", code: "not_released")
  }

  new = Design(draft)
  if state.trials.get(id) is some(same) and same.design == new { return same }

  trial = Trial { number: state.trials_staged(id) + 1, design: new }
  state.trials.put(id, trial)
  state.trial_counts.put(id, trial.number)
  _ = submitting.file_for_trial(edit state, key, trial.number, new.solution, new.win)
  trial
}

pub fn drop(edit state: State, id: Str) {
  claim promises.is_unseen_but_for_claims(old state, state)

  if not state.trials.has(id) { fail error.not_found() }
  state.trials.remove(id)
}

// The level's trial, if it's still the one with this number.
pub fn named(state: State, id: Str, number: Int) -> Trial {
  trial = error.found(state.trials.get(id))
  if trial.number != number { fail stale_trial() }
  trial
}

fn stale_trial() -> error.Error {
  error.conflict("That isn't the level's current trial.", code: "stale_trial")
}

// Returns none unless the level's trial has this number. The replays are as large as the level's
// solutions, so they're frozen to keep a read from copying them.
pub fn replays_for(state: State, id: Str, number: Int) -> Frozen<Replays>? {
  trial = try state.trials.get(id)
  if trial.number != number { return none }
  Frozen.of(Replays(state.solutions, id, trial.design.puzzle))
}

// Saves the trial's design as an ordinary save would, and ends the trial. `ahead` is what
// `replays_for` gave for this number before the change.
pub fn publish(
  edit state: State,
  key: SolutionKey,
  number: Int,
  ahead: Frozen<Replays>?,
  now: Moment,
) -> Level {
  claim if succeeds { promises.are_kept(old state, state) }
  claim if succeeds { promises.revisions_are_reported(old state, state) }

  // Only the trial that she names is published, and that ends it.
  claim if succeeds {
    (old state).trials.row(key.0) == Trial { number, design: result.design }
      and state.levels.row(key.0) == result
      and state.trials.row(key.0) is none
  }

  trial = named(state, key.0, number)
  replays = ahead else fail stale_trial()  // It was staged only after she named it.
  level = revising.save(edit state, key, trial.design, replays, now)
  state.trials.remove(key.0)
  level
}
