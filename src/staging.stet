// A released level's trial: a design that testers can try before players get it.
import error
import ./design { Design, Draft }
import ./state { SolutionKey, State, Trial }
import ./submitting

// `key` names the level, and is where the designer's solution is filed. Staging the current trial's
// design again changes nothing.
pub fn stage(edit state: State, key: SolutionKey, draft: Draft) -> Trial {
  id = key.0
  level = error.found(state.levels.get(id))
  if level.release is none {
    fail error.conflict("Only a released level can have a trial.", code: "not_released")
  }

  new = Design(draft)
  if state.trials.get(id) is some(same) and same.design == new { return same }

  trial = Trial { number: state.trials_staged(id) + 1, design: new }
  state.trials.put(id, trial)
  state.trial_counts.put(id, trial.number)
  _ = submitting.file_for_trial(edit state, key, trial.number, new.solution, new.win)
  trial
}

pub fn drop(edit state: State, id: Str) {
  if not state.trials.has(id) { fail error.not_found() }
  state.trials.remove(id)
}
