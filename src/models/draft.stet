// A model of what a plan means: the page that it gives for a record, with no size limit. It's only
// for proofs, and shares nothing with the renderer but its types.

part proofs/draft, proofs/job_names

import /src/escape { Escaping }
import /src/paths { Amount, Limit, Path }
import /src/plan { Plan, Step, When }
import /src/scope { Loop }
import /src/values { Field, RenderError, Value }
import ./address { Address }
import ./value_bytes { escaped, shortened }

// `page` is the whole page for this record.
pub spec fn is_page(page: [u8], plan: Plan, record: [Field]) -> Bool {
  any steps: Steps {
    draft(plan, record, steps).is_whole(plan) and draft(plan, record, steps).page == page
  }
}

// The page really outgrows the limit, or really meets the fault that the error names.
pub spec fn is_deserved(error: RenderError, plan: Plan, record: [Field], size_limit: Int) -> Bool {
  any steps: Steps { draft(plan, record, steps).deserves(error, size_limit) }
}

pub spec fn Draft.deserves(self, error: RenderError, size_limit: Int) -> Bool {
  if error == :too_large { @settled().size > size_limit } else { @fault == error }
}

// A page partway through being written. `next` is a position in the plan. While an item that may be
// left out is being tried, `page` has just that item, and `trials` has what came before it.
pub spec data Draft {
  page: List<u8> = [],
  next: Int = 0,
  loops: List<Loop> = [],
  link: OpenLink? = none,
  trials: List<Trial> = [],
  fault: RenderError? = none,
}

// An item is added to `before` if it comes to no more than `room` bytes.
pub spec data Trial { before: List<u8>, room: Amount }

// What's sure to be in the page, whichever items are left out.
pub spec fn Draft.settled(self) -> [u8] {
  if @trials.first() is some(outermost) { outermost.before } else { @page }
}

// A link that hasn't ended yet. `start` is its position in the page.
pub spec data OpenLink { start: Int, address: Address = Address {} }

pub spec fn OpenLink.after(self, bytes: [u8]) -> OpenLink {
  OpenLink { ..self, address: @address.after(bytes) }
}

pub spec fn OpenLink.after_seam(self) -> OpenLink {
  OpenLink { ..self, address: @address.after_seam() }
}

pub spec fn OpenLink.after_blank(self, written: [u8], escaping: Escaping) -> OpenLink {
  after = @after(written).after_seam()
  if escaping != :link_part { return after }
  OpenLink { ..after, address: after.address.after_encoded_blank() }
}

// Returns the page once this link has ended.
pub spec fn OpenLink.ended(self, page: [u8]) -> [u8] {
  claim result.size >= page.size

  start = @start.clamp(0, page.size)
  if @address.is_steered() { page[..start] + "#blocked".bytes + page[start..] } else { page }
}

// A number of steps, which may be more than an Int holds.
pub spec data Steps { count: Int }

pub spec fn draft(plan: Plan, record: [Field], steps: Steps) -> Draft {
  decreases steps.count

  if steps.count <= 0 { return Draft {} }
  draft(plan, record, Steps { count: steps.count - 1 }).after_step(plan, record)
}

pub spec fn Draft.is_whole(self, plan: Plan) -> Bool {
  @fault is none and @next == plan.steps.size and @trials.size == 0
}

// A draft that's whole, or has met a fault, stays as it is.
pub spec fn Draft.after_step(self, plan: Plan, record: [Field]) -> Draft {
  if @fault is not none { return self }

  step = plan.steps.get(@next) else return self
  moved = Draft { ..self, next: @next + 1 }
  match step {
    :markup(markup) => moved.with_markup(markup)
    :blank(path, escaping) => match @value_at(path, record) {
      some(:text(text)) => moved.with_value(text, escaping, plan)
      some(:number(number)) => moved.with_value(signed_decimal(number), escaping, plan)
      some(_) => @with_fault(:wrong_kind(path.written))
      none => @with_fault(:missing_field(path.written))
    }
    :shortened_blank(path, max) => match @value_at(path, record) {
      some(:text(text)) => moved.with_texts(shortened(text, max), plan)
      some(:number(number)) => moved.with_texts((signed_decimal(number), ""), plan)
      some(_) => @with_fault(:wrong_kind(path.written))
      none => @with_fault(:missing_field(path.written))
    }
    :jump(when, to) => moved.with_seam().after_jump(when, to, record)
    :end_loop => Draft { ..moved, loops: @outer_loops() }
    :begin_item => moved.with_item_begun()
    :end_item(_) => moved.with_item_ended()
    :begin_link(start) => moved.with_link_begun().with_markup(start)
    :end_link => Draft {
      ..moved,
      page: if @link is some(open) { open.ended(@page) } else { @page },
      link: none,
    }
  }
}

pub spec fn Draft.after_jump(self, when: When, to: Int, record: [Field]) -> Draft {
  jumped = Draft { ..self, next: to }
  match when {
    :always => jumped
    :unless(path, wanted) => {
      value = @value_at(path, record) else return @with_fault(:missing_field(path.written))
      if is_nothing(value) == wanted { jumped } else { self }
    }
    :no_first_item(path, limits) => {
      value = @value_at(path, record) else return @with_fault(:missing_field(path.written))
      :list(items) = value else return @with_fault(:wrong_kind(path.written))
      max = amount_at(limits.max, record, @loops) catch fault { return @with_fault(fault) }
      room = amount_at(limits.within, record, @loops) catch fault { return @with_fault(fault) }
      if items.size == 0 { return jumped }
      Draft { ..self, loops: @loops + [Loop { items, max, room, is_shown: max > 0 }] }
    }
    :max_is_zero => if @loops.last() is some(running) and running.max == 0 { jumped } else { self }
    :another_item => {
      running = @loops.last() else return self
      shown = running.shown_before + Int(running.is_shown)
      if running.at + 1 >= running.items.size or shown >= running.max { return self }

      next = Loop { ..running, at: running.at + 1, shown_before: shown, is_shown: true }
      Draft { ..jumped, loops: @outer_loops() + [next] }
    }
  }
}

spec fn Draft.with_item_begun(self) -> Draft {
  running = @loops.last() else return self
  Draft {
    ..self,
    page: [],
    link: none,
    trials: @trials + [Trial { before: @page, room: running.room }],
  }
}

spec fn Draft.with_item_ended(self) -> Draft {
  running = @loops.last() else return self
  trial = @trials.last() else return self
  ended = Draft { ..self, link: none, trials: @trials[..@trials.size - 1] }
  if @item_fits() {
    shown = Loop { ..running, room: trial.room - @page.size }
    Draft { ..ended, page: trial.before + @page, loops: @outer_loops() + [shown] }
  } else {
    left_out = Loop { ..running, is_shown: false }
    Draft { ..ended, page: trial.before, loops: @outer_loops() + [left_out] }
  }
}

pub spec fn Draft.item_fits(self) -> Bool {
  @trials.last() is some(trial) and @page.size <= trial.room
}

spec fn Draft.outer_loops(self) -> [Loop] { @loops[..max(@loops.size - 1, 0)] }

spec fn Draft.with_markup(self, markup: [u8]) -> Draft {
  Draft { ..self, page: @page + markup, link: @link.map(open => open.after(markup)) }
}

spec fn Draft.with_value(self, value: [u8], escaping: Escaping, plan: Plan) -> Draft {
  written = escaped(value, escaping, plan.schemes.names)
  Draft {
    ..self,
    page: @page + written,
    link: @link.map(open => open.after_blank(written, escaping)),
  }
}

spec fn Draft.with_texts(self, texts: ([u8], [u8]), plan: Plan) -> Draft {
  @with_value(texts.0, :text, plan).with_value(texts.1, :text, plan)
}

spec fn Draft.with_link_begun(self) -> Draft {
  Draft { ..self, link: OpenLink { start: @page.size } }
}

spec fn Draft.with_seam(self) -> Draft {
  Draft { ..self, link: @link.map(open => open.after_seam()) }
}

spec fn Draft.with_fault(self, fault: RenderError) -> Draft { Draft { ..self, fault } }

spec fn Draft.value_at(self, path: Path, record: [Field]) -> Value? {
  value_at(path, record, @loops)
}

pub spec fn value_at(path: Path, record: [Field], loops: [Loop]) -> Value? {
  match path.origin {
    :record => inside(:record(record), path.fields)
    :loop_item(depth) => {
      running = try loops.get(depth)
      inside(running.items[running.at], path.fields)
    }
    :loop_rest(depth) => {
      running = try loops.get(depth)
      inside(
        :number(running.items.size - running.shown_before - Int(running.is_shown)),
        path.fields,
      )
    }
  }
}

pub spec fn amount_at(limit: Limit, record: [Field], loops: [Loop]) -> Amount fails RenderError {
  match limit {
    :fixed(amount) => amount
    :named(path) => match value_at(path, record, loops) {
      some(:number(number)) if number >= 0 => number
      some(_) => fail :wrong_kind(path.written)
      none => fail :missing_field(path.written)
    }
  }
}

pub spec fn inside(value: Value, names: [Text]) -> Value? {
  name = names.first() else return value
  :record(fields) = value else return none
  inside(fields[try fields.find_where(field => field.name == name)].value, names[1..])
}

pub spec fn is_nothing(value: Value) -> Bool {
  match value {
    :text(text) => text.size == 0
    :number(number) => number == 0
    :flag(flag) => not flag
    :list(items) => items.size == 0
    :record(fields) => fields.size == 0
  }
}

pub proof fn a_record_has_one_outcome(page: [u8], plan: Plan, record: [Field], size_limit: Int) {
  require is_page(page, plan, record)
  claim every other: List<u8> {
    if is_page(other, plan, record) { other == page }
  }

  claim every error: RenderError {
    if is_deserved(error, plan, record, size_limit) {
      error == :too_large and page.size > size_limit
    }
  }

  prove every earlier: Steps {
    every later: Steps {
      if earlier.count <= later.count {
        draft(plan, record, earlier).leads_to(draft(plan, record, later), plan)
      }
    }
  } by {
    a_draft_only_grows(plan, record, earlier, later)
  }
}

spec fn Draft.leads_to(self, later: Draft, plan: Plan) -> Bool {
  @settled().size <= later.settled().size
    and if @is_whole(plan) or @fault is not none { identical(later, self) }
}

proof fn a_draft_only_grows(plan: Plan, record: [Field], earlier: Steps, later: Steps) {
  require earlier.count <= later.count
  decreases later.count - earlier.count

  claim draft(plan, record, earlier).leads_to(draft(plan, record, later), plan)

  if earlier.count < later.count {
    a_draft_only_grows(plan, record, earlier, Steps { count: later.count - 1 })
  }
}
