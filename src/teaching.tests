const push_then_float = Syllabus { assumes: [:climb], teaches: [:push, :float] }

fn needs(tricks: [Trick]) -> Lesson { Lesson { uses: tricks, requires: tricks } }

fn problem(flaw: Flaw, trick: Trick, position: Int?) -> Problem {
  Problem { flaw, trick, position }
}

test "a level may use any trick that's assumed or has been introduced" {
  lessons = [needs([:climb]), needs([:push]), needs([:push]), needs([:float, :push, :climb])]
  expect problems(push_then_float, lessons).is_empty()
}

test "tricks come in the pack's order, and one at a time" {
  expect problems(push_then_float, [needs([:float]), needs([:push])])
    == [problem(:too_early, :float, 0)]
  expect problems(push_then_float, [needs([:push, :float])]) == [problem(:too_early, :float, 0)]
}

test "a pack uses all that it teaches, and nothing that it hasn't planned" {
  expect problems(push_then_float, [needs([:push]), needs([:block])])
    == [problem(:unplanned, :block, 1), problem(:never_used, :float, none)]
  expect problems(push_then_float, []).size == 2
}

test "the level that introduces a trick has to require it, but a later one needn't" {
  optional = Lesson { uses: [:float], requires: [] }
  expect problems(push_then_float, [needs([:push]), needs([:float]), optional]).is_empty()
  expect problems(push_then_float, [needs([:push]), optional, needs([:float])])
    == [problem(:skippable, :float, 1)]
}
