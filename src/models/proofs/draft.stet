// Why a draft is always finished: each step lowers a very loose bound on the steps that remain.

part of draft

import /src/flow { depth_at, is_well_nested, nests_at }

// A list has no more items than this.
const most_items = 1 << 56

pub spec fn Draft.work_left(self, steps: [Step]) -> Int {
  claim result >= 0

  work_from(steps, @next) + work_of_later_passes(steps, @loops)
}

// What one step is counted as, which is enough to pay for any loop that it begins.
spec fn work_of_step(steps: [Step], depth: Int) -> Int {
  decreases steps.size - depth
  claim result >= 1

  if depth >= steps.size { return 1 }
  1 + most_items * (1 + steps.size * work_of_step(steps, depth + 1))
}

// What one pass of a loop is counted as, if its body is at `depth`.
spec fn work_of_pass(steps: [Step], depth: Int) -> Int {
  claim result >= 1

  1 + steps.size * work_of_step(steps, depth)
}

spec fn work_from(steps: [Step], at: Int) -> Int {
  decreases steps.size - at
  claim result >= 0

  if at >= steps.size { return 0 }
  work_of_step(steps, depth_at(steps, at)) + work_from(steps, at + 1)
}

spec fn work_of_later_passes(steps: [Step], loops: [Loop]) -> Int {
  claim result >= 0

  running = loops.last() else return 0
  work_of_later_passes(steps, loops[..loops.size - 1])
    + (running.items.size - running.at - 1) * work_of_pass(steps, loops.size)
}

proof fn deeper_steps_count_less(steps: [Step], depth: Int, deeper: Int) {
  require depth <= deeper
  decreases deeper - depth
  claim work_of_step(steps, deeper) <= work_of_step(steps, depth)

  if depth < deeper { deeper_steps_count_less(steps, depth + 1, deeper) }
}

proof fn jumping_ahead_saves_work(steps: [Step], at: Int, to: Int) {
  require at <= to
  decreases to - at
  claim work_from(steps, to) <= work_from(steps, at)

  if at < to { jumping_ahead_saves_work(steps, at + 1, to) }
}

proof fn jumping_back_adds_little(steps: [Step], at: Int, to: Int, depth: Int) {
  require to <= at, every inside in to..at { depth_at(steps, inside) >= depth }
  decreases at - to
  claim work_from(steps, to) <= work_from(steps, at) + (at - to) * work_of_step(steps, depth)

  if to < at {
    jumping_back_adds_little(steps, at, to + 1, depth)
    deeper_steps_count_less(steps, depth, depth_at(steps, to))
  }
}

pub proof fn each_step_leaves_less_work(before: Draft, plan: Plan, record: [Field]) {
  require is_well_nested(plan.steps), 0 <= before.next < plan.steps.size
  require before.loops.size == depth_at(plan.steps, before.next)

  spec after = before.after_step(plan, record)
  claim if after.fault is none { after.work_left(plan.steps) < before.work_left(plan.steps) }

  (steps, at, depth) = (plan.steps, before.next, before.loops.size)
  if steps[at] is :jump(when, to) {
    if when is :another_item {
      jumping_back_adds_little(steps, at, to, depth)

      // Going back costs less than the pass that it uses up.
      prove work_from(steps, to) < work_from(steps, at) + work_of_pass(steps, depth)
    } else {
      jumping_ahead_saves_work(steps, at + 1, to)
      prove work_of_step(steps, depth) == 1 + most_items * work_of_pass(steps, depth + 1)
    }
  }
}
