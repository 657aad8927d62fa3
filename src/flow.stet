// Checks that a finished plan's jumps and loops nest, so that no record can make rendering panic or
// go on forever. A fault in the compiler then shows when a template is compiled, and can't lie in
// wait for the job that takes an unusual branch.

import ./paths { Limit, Path }
import ./plan { Step }

pub spec fn is_well_nested(steps: [Step]) -> Bool {
  item_at(steps, steps.size) is none
    and every at in 0..steps.size { nests_at(steps, at) and keeps_to_item(steps, at) }
}

// How many loops are running as the step at `at` begins.
pub spec fn depth_at(steps: [Step], at: Int) -> Int {
  claim result <= max(at, 0)

  step = steps.get(at - 1) else return 0
  depth_at(steps, at - 1) + match step {
    :jump(:no_first_item(_, _), _) => 1
    :end_loop => -1
    else => 0
  }
}

// A step names only the items of running loops, and a jump neither enters nor leaves a loop. Only
// the end of a loop's body jumps back.
pub spec fn nests_at(steps: [Step], at: Int) -> Bool {
  require 0 <= at < steps.size

  depth = depth_at(steps, at)
  loops_needed(steps[at]) <= depth and match steps[at] {
    :jump(:another_item, to) => to <= at
      and depth_at(steps, to) == depth
      and every inside in to..at { depth_at(steps, inside) >= depth }
    :jump(_, to) => at < to <= steps.size and depth_at(steps, to) == depth
    else => true
  }
}

// Where the innermost item that may yet be left out began, as the step at `at` begins.
pub spec fn item_at(steps: [Step], at: Int) -> Int? {
  decreases at
  claim if result is some(begin) { 0 <= begin < at }

  match try steps.get(at - 1) {
    :begin_item => at - 1
    :end_item(begin) if begin < at => item_at(steps, begin)
    else => item_at(steps, at - 1)
  }
}

// Only the innermost item is ended, and a jump neither enters nor leaves one.
pub spec fn keeps_to_item(steps: [Step], at: Int) -> Bool {
  require 0 <= at < steps.size

  match steps[at] {
    :end_item(begin) => item_at(steps, at) == begin
    :jump(_, to) => item_at(steps, to) == item_at(steps, at)
    else => true
  }
}

pub fn steps_nest(steps: [Step]) -> Bool {
  claim if result { is_well_nested(steps) }

  loops_nest(steps) and items_nest(steps)
}

fn items_nest(steps: [Step]) -> Bool {
  claim if result {
    item_at(steps, steps.size) is none and every at in 0..steps.size { keeps_to_item(steps, at) }
  }

  var items: List<Int?> = [none]
  for at, step in steps {
    invariant items.size == at + 1 and every done, item in items { item == item_at(steps, done) }
    invariant every done in 0..at { steps[done] is :jump(_, _) or keeps_to_item(steps, done) }

    match step {
      :begin_item => items.push(at)
      :end_item(begin) => {
        if items[at] != begin { return false }
        items.push(items[begin])
      }
      else => items.push(items[at])
    }
  }

  for at, step in steps {
    if step is :jump(_, to) and (to >= items.size or items[to] != items[at]) { return false }
  }

  items[steps.size] is none
}

fn loops_nest(steps: [Step]) -> Bool {
  claim if result {
    every at in 0..steps.size { nests_at(steps, at) }
  }

  depths = depths_of(steps)
  var bodies = List<Size>()  // where the body of each running loop begins
  for at, step in steps {
    invariant bodies.size == depths[at]
    invariant every outer, body in bodies {
      body <= at
        and depths[body] == outer + 1
        and every inside in body..at { depths[inside] > outer }
    }

    if loops_needed(step) > bodies.size { return false }
    if step is :end_loop { _ = bodies.pop() }

    :jump(when, to) = step else continue
    if when is :another_item {
      if bodies.last() != to { return false }
    } else {
      if to <= at or depths.get(to) != bodies.size { return false }
      if when is :no_first_item(_, _) { bodies.push(at + 1) }
    }
  }

  true
}

fn depths_of(steps: [Step]) -> List<Int> {
  claim result.size == steps.size + 1
  claim every at, depth in result { depth == depth_at(steps, at) }

  var depths: List<Int> = [0], depth = 0
  for at, step in steps {
    invariant -at <= depth <= at and depth == depth_at(steps, at) and depths.size == at + 1

    if step is :jump(:no_first_item(_, _), _) { depth += 1 }
    if step is :end_loop { depth -= 1 }
    depths.push(depth)
  }

  depths
}

// Returns how many loops have to be running for the step to make sense.
fn loops_needed(step: Step) -> Int {
  match step {
    :blank(path, _) | :shortened_blank(path, _) | :jump(:unless(path, _), _) => needed_by_path(path)
    :jump(:no_first_item(list, limits), _) =>
      max(needed_by_path(list), max(needed_by_limit(limits.max), needed_by_limit(limits.within)))
    :jump(:max_is_zero | :another_item, _) | :end_loop | :begin_item | :end_item(_) => 1
    :markup(_) | :jump(:always, _) | :begin_link(_) | :end_link => 0
  }
}

fn needed_by_limit(limit: Limit) -> Int {
  if limit is :named(path) { needed_by_path(path) } else { 0 }
}

fn needed_by_path(path: Path) -> Int {
  match path.origin {
    :record => 0
    :loop_item(depth) | :loop_rest(depth) => depth + 1
  }
}
