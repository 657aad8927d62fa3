// A compiled template, which is a list of steps and the markup context that each one starts
// from. Steps are only added here, so that none goes in without its markup being followed.

import ./characters { Length }
import ./context { Context, a_link_may_be_blocked, a_wider_context_describes_more }
import ./escape { Escaping }
import ./models/tree { Reader }
import ./paths { Limits, Path }
import ./refusal { Reason }
import ./schemes { Schemes }
import ./tracking { Tracking }
import ./trail { BadTrail, Trail }

pub type Step =
  | markup(List<u8>)
  | blank(Path, Escaping)
  | shortened_blank(Path, max: Length)
  | jump(When, to: Size)
  | end_loop
  | begin_item  // of a loop with `within`, which may leave it out
  | end_item(begin: Size)
  | begin_link(start: List<u8>)  // and writes its first markup, which `#blocked` may later precede
  | end_link                     // just before the closing quote, white space or >

pub type When =
  | always
  | unless(Path, wanted: Bool)
  | no_first_item(Path, Box<Limits>)  // skips a loop, or else begins it. The box keeps steps small.
  | max_is_zero                       // skips a loop's body
  | another_item                      // repeats it

// `contexts` has one more item than `steps`, for where the last step ends.
pub type Plan {
  pub readonly schemes: Schemes,
  pub readonly steps: List<Step> = [],
  pub readonly contexts: List<Context>,
} where contexts.size == steps.size + 1
  // A page begins in text, and each step leads to the context of every step that can come next. So
  // however a page branches and repeats, each blank is reached in the context it was escaped for.
  claim every choices: List<Bool> { @contexts[0].describes(Reader { choices }, @schemes.names) }
  claim every at in 0..@steps.size { keeps_context(@steps[at], at, @contexts, @schemes.names) }

pub spec fn keeps_context(step: Step, at: Int, contexts: [Context], approved: [List<u8>]) -> Bool {
  require 0 <= at < contexts.size - 1

  (context, next) = (contexts[at], contexts[at + 1])
  match step {
    :markup(markup) => context.leads_by_markup(markup, next, approved)
    :blank(_, escaping) => context.leads_by_blank(escaping, next, approved)

    // It's written as two values, of which the second is the `…`.
    :shortened_blank(_, _) =>
      context.leads_by_blank(:text, context, approved) and context.leads_by_jump(next, approved)

    :jump(when, to) => to < contexts.size
      and context.leads_by_jump(contexts[to], approved)
      and (when is :always or context.leads_by_jump(next, approved))
    :begin_link(start) => context.leads_by_markup(start, next, approved)
      and context.leads_by_blocked_link(start, next, approved)
    :end_link | :end_loop | :begin_item => context.leads_by_jump(next, approved)

    // If the item is left out, the page goes on from where that began.
    :end_item(begin) => begin < at
      and context.leads_by_jump(next, approved)
      and contexts[begin].leads_by_jump(next, approved)
  }
}

// `offset` is that of the byte which was refused.
pub data BadMarkup { reason: Reason, offset: Size }

pub fn Plan.new(schemes: Schemes, tracking: Tracking) -> Plan {
  require tracking is :intact | :lost

  Plan { schemes, contexts: [Context { tracking }] }
}

pub fn Plan.context(self) -> read Context { @contexts[@steps.size] }

// Adds a run of the template's own markup, with steps for the ends of any link that reaches outside
// it. So it can end one link and begin one other.
//
// A link that's all in one run needs no such steps. It has no blank or directive that could steer
// it, so the page doesn't have to follow it.
pub fn Plan.add_markup(edit self, markup: [u8]) fails BadMarkup {
  start = @end_open_link(markup)
  if @add_until_open_link(markup, start) is some(link_start) { @begin_link(markup, link_start) }
}

// If `markup` ends a link that an earlier run began, adds the rest of that link. Returns how many
// bytes it added.
fn Plan.end_open_link(edit self, markup: [u8]) -> Size fails BadMarkup {
  if not @context().may_be_in_link() { return 0 }

  end = @context().place.value_end(markup) else return 0
  if end > 0 {
    @add(:markup(copy markup[..end]), @context_after(markup, 0, end))
  }

  @add(:end_link, copy @context())
  end
}

// Adds `markup` from `start` on. If that leaves a link open, it stops where the link begins, and
// returns that offset.
fn Plan.add_until_open_link(edit self, markup: [u8], start: Size) -> Size? fails BadMarkup {
  require start <= markup.size
  claim if succeeds and result is some(link_start) { link_start <= markup.size }

  var context = copy @context(), at = start, end = markup.size, link_start: Size? = none
  while at < end {
    // `context` is where the bytes so far have led.
    invariant @context().leads_by_markup(markup[start..at], context, @schemes.names)

    if context.place.start_of_open_link(markup, at) is some(found) {
      (link_start, end) = (found, found)
      if at == end { break }
    }

    context.follow(markup[at], @schemes) catch reason { fail BadMarkup { reason, offset: at } }
    at += 1
  }

  if start < at { @add(:markup(copy markup[start..at]), context) }
  link_start
}

// The link is all of `markup` from `start` on.
fn Plan.begin_link(edit self, markup: [u8], start: Size) fails BadMarkup {
  require start <= markup.size

  link = markup[start..]
  if not @context().place.can_begin_link(link) { panic("a link begins after its quote or its =") }
  next = @context_after(markup, start, markup.size)
  proof a_link_may_be_blocked(@context(), link, next, @schemes.names)
  @add(:begin_link(copy link), next)
}

fn Plan.context_after(self, markup: [u8], start: Size, end: Size) -> Context fails BadMarkup {
  require start <= end <= markup.size
  claim if succeeds {
    @context().leads_by_markup(markup[start..end], result, @schemes.names)
  }

  run = markup[start..end]
  var context = copy @context()
  for at, byte in run {
    // `context` is where the bytes so far have led.
    invariant @context().leads_by_markup(run[..at], context, @schemes.names)

    context.follow(byte, @schemes) catch reason { fail BadMarkup { reason, offset: start + at } }
  }

  context
}

pub fn Plan.add_blank(edit self, take path: Path) fails Reason | BadTrail {
  (escaping, next) = @follow_blank()
  @add(:blank(path, escaping), next)
}

pub fn Plan.add_shortened_blank(edit self, take path: Path, max: Length) fails Reason | BadTrail {
  if @context().place.after_blank().0 != :text { fail Reason.shortened_in_link }
  (_, next) = @follow_blank()
  @add(:shortened_blank(path, max), next)
}

// Returns how to escape a blank that comes next, and the context after it. If only its trail
// refuses it, the plan still moves to that context, by a step that writes nothing, so that the rest
// can be searched for a worse fault.
fn Plan.follow_blank(edit self) -> (Escaping, Context) fails Reason | BadTrail {
  var next = copy @context()
  escaping = next.follow_blank(@schemes) catch BadTrail(bad) {
    if next != @context() { @add(:jump(:always, @steps.size + 1), next) }
    fail bad
  }

  (escaping, next)
}

// Adds a jump that may not be taken, and returns its position. It leads to itself until `land`.
pub fn Plan.add_branch(edit self, take when: When) -> Size {
  at = @steps.size
  @add(:jump(when, at), copy @context())
  at
}

// Ends one branch with a jump, whose position it returns, and begins the other, to which `branch`
// now leads.
pub fn Plan.add_other_branch(edit self, branch: Size) -> Size {
  @check_is_jump(branch)
  at = @steps.size
  @add(:jump(:always, at), copy @contexts[branch])
  @aim_at_next_step(branch)
  at
}

// Makes an earlier jump lead to whatever is added next, if both ways there end in one context.
pub fn Plan.land(edit self, jump: Size) fails Reason {
  claim if jump < (old @steps).size {
    if (old self).context().is_same_as((old @contexts)[jump]) {
      succeeds
    } else {
      fails :branches_differ
    }
  }

  @check_is_jump(jump)
  both = @context().meet(@contexts[jump]) else fail :branches_differ

  // The proof is slow without these.
  proof a_wider_context_describes_more(@context(), both, @schemes.names)
  proof a_wider_context_describes_more(@contexts[jump], both, @schemes.names)
  @contexts[@steps.size] = both
  @aim_at_next_step(jump)
}

// Each jump in a link is a seam, as link.stet defines that. This is for a directive that has no
// jump of its own, and adds one that skips nothing.
pub fn Plan.add_seam(edit self) {
  if @context().may_be_in_link() { @add(:jump(:always, @steps.size + 1), copy @context()) }
}

// Adds the jump that skips a loop, and returns its position. The loop's body comes next.
pub fn Plan.begin_loop(edit self, take list: Path, take limits: Limits, trail: Trail) -> Size {
  start = @context().as_loop_start(trail)

  // The proof is slow without this.
  proof a_wider_context_describes_more(@context(), start, @schemes.names)
  @contexts[@steps.size] = start
  @add_branch(:no_first_item(list, Box.of(limits)))
}

// Begins an item that may be left out, and returns its position.
pub fn Plan.begin_item(edit self) -> Size fails Reason {
  if @context().place != :text { fail :within_outside_text }

  at = @steps.size
  @add(:begin_item, copy @context())
  at
}

pub fn Plan.end_item(edit self, begin: Size) fails Reason {
  if begin >= @steps.size { panic("an item begins before it ends") }

  both = @context().meet(@contexts[begin]) else fail :loop_changes_context

  // The page goes on from the first if the item is shown, and from the second if it isn't.
  proof a_wider_context_describes_more(@context(), both, @schemes.names)
  proof a_wider_context_describes_more(@contexts[begin], both, @schemes.names)
  @add(:end_item(begin), both)
}

// Ends the body of the loop that was begun at `begin` with a jump back. Returns false, and adds no
// jump, if the body leaves worse tracking or more of a trail than it was followed from.
pub fn Plan.repeat_body(edit self, begin: Size) -> Bool fails Reason {
  claim if succeeds and begin < (old @steps).size {
    (old self).context().is_same_as((old @contexts)[begin + 1])
  }

  @check_is_jump(begin)
  start = @contexts[begin + 1]
  end = @context()
  if not start.covers(end) { fail :loop_changes_context }
  if not (start.tracking.covers(end.tracking) and start.trail.covers(end.trail)) { return false }

  @add(:jump(:another_item, begin + 1), copy @context())
  true
}

pub fn Plan.end_loop(edit self, begin: Size) fails Reason {
  @add(:end_loop, copy @context())
  @land(begin)
}

fn Plan.check_is_jump(self, at: Size) {
  claim at < @steps.size and @steps[at] is :jump(_, _)

  if @steps.get(at) is not some(:jump(_, _)) { panic("a block begins with a jump") }
}

fn Plan.aim_at_next_step(edit self, jump: Size) {
  require jump < @steps.size and @steps[jump] is :jump(_, _)
  proved require @contexts[jump].leads_by_jump(@context(), @schemes.names)

  next = @steps.size
  :jump(_, to) = edit @steps[jump] else never
  to = next
}

fn Plan.add(edit self, take step: Step, take context: Context) {
  proved require keeps_context(step, @steps.size, @contexts + [context], @schemes.names)

  @steps.push(step)
  @contexts.push(context)
}
