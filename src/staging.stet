// A released level's trial: a design that testers can try before players get it.
import error
import ./design { Design, Draft }
import ./state { State, Trial }

// Staging the current trial's design again changes nothing.
pub fn stage(edit state: State, id: Str, draft: Draft) -> Trial {
  level = error.found(state.levels.get(id))
  if level.release is none {
    fail error.conflict("Only a released level can have a trial.", code: "not_released")
  }

  new = Design(draft)
  if state.trials.get(id) is some(same) and same.design == new { return same }

  trial = Trial { number: state.trials_staged(id) + 1, design: new }
  state.trials.put(id, trial)
  state.trial_counts.put(id, trial.number)
  trial
}

pub fn drop(edit state: State, id: Str) {
  if not state.trials.has(id) { fail error.not_found() }
  state.trials.remove(id)
}
