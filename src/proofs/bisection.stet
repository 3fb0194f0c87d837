// Why a bisection's path doesn't depend on its guesses.

part of bisection

// There's only one whole path, if a step's trial is always the same.
pub proof fn whole_paths_agree(a: [Trial], b: [Trial], limits: Limits) {
  require is_whole(a, limits), is_whole(b, limits)
  require every first in a {
    every second in b {
      if first.step == second.step { first == second }
    }
  }

  claim a == b

  shared = min(a.size, b.size)
  starts_agree(a, b, limits, shared)
  if shared < a.size { starts_are_paths(a, limits, shared + 1) }
  if shared < b.size { starts_are_paths(b, limits, shared + 1) }
}

proof fn starts_agree(a: [Trial], b: [Trial], limits: Limits, size: Int) {
  require steps_left(a, limits) is not none, steps_left(b, limits) is not none
  require 0 <= size <= min(a.size, b.size)
  require every first in a {
    every second in b {
      if first.step == second.step { first == second }
    }
  }

  decreases size

  claim a[..size] == b[..size]

  if size > 0 {
    starts_agree(a, b, limits, size - 1)
    starts_are_paths(a, limits, size)
    starts_are_paths(b, limits, size)
  }
}

proof fn starts_are_paths(path: [Trial], limits: Limits, size: Int) {
  require steps_left(path, limits) is not none, 0 <= size <= path.size
  decreases path.size

  claim steps_left(path[..size], limits) is not none

  if size < path.size { starts_are_paths(path[..path.size - 1], limits, size) }
}
