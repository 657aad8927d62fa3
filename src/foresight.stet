// Why a pass over a template may have to be repeated.
//
// What a loop's body ends with comes before what it begins with, for every item but the first. A
// pass follows the body only once, so it has to foresee what that will leave behind. It first
// assumes nothing. If a body leaves more, the pass's plan is of no use, and the next pass assumes
// it.

import ./context { Context }
import ./tracking { Tracking }
import ./trail { Trail }

// `trails` has the trail that each loop is known to leave. Loops are numbered in the order that
// they begin. `has_new_trail` says that this pass has added to it.
pub type Foresight {
  loses_track: Bool = false,
  trails: Map<Size, Trail> = Map(),
  has_new_trail: Bool = false,
}

pub data RepeatPass {}

pub fn Foresight.new() -> Foresight { Foresight {} }

// What the whole template is followed with.
pub fn Foresight.tracking(self) -> Tracking {
  if @loses_track { :lost } else { :intact }
}

pub fn Foresight.trail_of(self, loop_number: Size) -> Trail {
  @trails.get(loop_number) else Trail {}
}

// Takes note of a loop whose body was followed from `start`, and has left more than that at `end`.
pub fn Foresight.learn(edit self, loop_number: Size, start: Context, end: Context)
    fails RepeatPass {
  // Lost tracking can refuse markup that this pass has accepted, so there's no use in going on.
  if not start.tracking.covers(end.tracking) {
    if @loses_track { panic("tracking that's lost stays lost") }
    self = Foresight { loses_track: true }
    fail RepeatPass {}
  }

  // The pass goes on to find the other trails. A pass for each would take hours on a large
  // template.
  @trails[loop_number] = end.trail
  @has_new_trail = true
}

pub fn Foresight.end_pass(edit self) fails RepeatPass {
  if replace(edit @has_new_trail, false) { fail RepeatPass {} }
}
