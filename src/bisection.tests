import ./looks { Level }
import ./trials { Outcome }

const limits = Limits { cap: 100, max_error: 4 }

// Makes trials `at_once` at a time, whose outcomes are in no order at all, and returns the path.
fn path_for(outcomes: [u8; 16], at_once: Size) -> List<Trial> {
  var bisection = Bisection()
  while not bisection.is_done() {
    for step in bisection.next_steps(at_once, limits) {
      outcome: Outcome = match outcomes[step % 15] % 5 {
        0 => :too_rough
        1 => :written(List.filled(100, u8(0)))
        2 => :abandoned(101)
        else => :written(List.filled(101, u8(0)))
      }

      error: Level = if outcome == :too_rough { 5 } else { 3 }
      bisection.add(Trial { step, error, outcome }, limits)
    }
  }

  bisection.path
}

test "guessing ahead never changes the path" (outcomes: [u8; 16], at_once: u8) {
  expect path_for(outcomes, 2 + at_once % 8) == path_for(outcomes, 1)
}

expect path_for([3; 16], 4).map(trial => trial.step) == [0, 128, 192, 224, 240, 248, 252, 254, 255]
expect path_for([1; 16], 4).map(trial => trial.step) == [0]

test "a bisection can be taken up again below any step that fits" {
  step = each(0..price_steps)
  var whole = Bisection()
  while not whole.is_done() and whole.path.last()?.step != step {
    outcome: Outcome = if whole.next_step() < step { :abandoned(101) } else { :written([]) }
    whole.add(Trial { step: whole.next_step(), error: 0, outcome }, limits)
  }

  expect Bisection.below(step) == Bisection { low: whole.low, high: whole.high }
}
