// Why a pass over a template may have to be repeated.
//
// For each item but the first, a loop's body begins from wherever it last ended. A pass follows the
// body only once, so it has to foresee what that will leave behind. The first pass assumes that it
// leaves nothing. If a body leaves lost tracking or a trail, the plan is thrown away, and the next
// pass begins that body knowing so.

import ./context { Context }
import ./tracking { Tracking }
import ./trail { Trail }

// `trails` has the trail that each loop is known to leave. Loops are numbered in the order that
// they begin. `has_new_trail` says that this pass has added to it.
pub type Foresight {
  loses_track: Bool = false,
  trails: Map<Size, Trail> = Map(),
  has_new_trail: Bool = false,
}

pub data RepeatPass {}

pub fn Foresight.new() -> Foresight { Foresight {} }

// What the whole template is followed with.
pub fn Foresight.tracking(self) -> Tracking {
  if @loses_track { :lost } else { :intact }
}

pub fn Foresight.trail_of(self, loop_number: Size) -> Trail {
  @trails.get(loop_number) else Trail {}
}

// Takes note of a loop whose body was followed from `start`, and has left more than that at `end`.
pub fn Foresight.learn(edit self, loop_number: Size, start: Context, end: Context)
    fails RepeatPass {
  // Lost tracking can refuse markup that this pass has accepted, so there's no use in going on.
  if not start.tracking.covers(end.tracking) {
    if @loses_track { panic("tracking that's lost stays lost") }
    self = Foresight { loses_track: true }
    fail RepeatPass {}
  }

  // The pass goes on to find the other trails, since a pass for each could take hours.
  @trails[loop_number] = end.trail
  @has_new_trail = true
}

pub fn Foresight.end_pass(edit self) fails RepeatPass {
  if replace(edit @has_new_trail, false) { fail RepeatPass {} }
}
