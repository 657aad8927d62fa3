// Runs a plan on a record.

part proofs/renderer

import ./characters { shorten }
import ./context { a_reader_in_text_is_unharmed }
import ./flow { depth_at, is_well_nested, item_at, keeps_to_item, nests_at }
import ./models/draft {
  Draft, Steps, Trial, draft, each_step_leaves_less_work, is_deserved, is_page,
}
import ./models/tree { read_page }
import ./page { Page, Setting }
import ./paths { Amount }
import ./plan { Plan, When, keeps_context }
import ./scope { Scope }
import ./values { Field, RenderError }

// While an item that may be left out is being tried, `page` is that item's, and `outer_pages` are
// waiting to learn whether it fits. `next` is a position in the plan.
type Renderer { page: Page, outer_pages: List<Page> = [], scope: Scope, next: Size = 0 }

pub fn render(plan: Plan, record: [Field], size_limit: u64) -> Page fails RenderError {
  proved require plan.context().place == :text, is_well_nested(plan.steps)
  claim never panics
  claim terminates
  claim if succeeds { result.bytes.size <= size_limit }

  // No value opens a tag, ends an attribute, lands in a script or gives a link an unapproved
  // scheme. Any of those would leave the browser harmed for good.
  claim if succeeds {
    every choices: List<Bool> {
      read_page(result.history.pieces, choices, plan.schemes.names).is_unharmed()
    }
  }

  claim if succeeds { is_page(result.bytes, plan, record) }
  claim if fails error { is_deserved(error, plan, record, size_limit) }

  spec var steps = Steps { count: 0 }
  var renderer = Renderer { page: Page.new(size_limit), scope: Scope.new(record) }
  while renderer.next < plan.steps.size {
    decreases draft(plan, record, steps).work_left(plan.steps)
    invariant renderer.keeps_to(plan, size_limit)
    invariant identical(draft(plan, record, steps), renderer.as_draft())

    spec before = draft(plan, record, steps)
    spec steps = Steps { count: steps.count + 1 }
    proof each_step_leaves_less_work(before, plan, record)
    renderer.take_step(plan, proof_only(size_limit))
  }

  prove renderer.next == plan.steps.size
  proof a_reader_in_text_is_unharmed(plan.contexts[renderer.next], plan.schemes.names)
  renderer.page
}

inline fn Renderer.take_step(edit self, plan: Plan, size_limit: ProofOnly<u64>) fails RenderError {
  proved require is_well_nested(plan.steps), @next < plan.steps.size, @keeps_to(plan, size_limit)

  spec after = (old self).as_draft().after_step(plan, old @scope.record)
  claim never panics
  claim terminates
  claim identical(@scope.record, old @scope.record)
  claim if succeeds { @keeps_to(plan, size_limit) }
  claim if succeeds { identical(@as_draft(), after) }
  claim if fails error { after.deserves(error, size_limit) }

  step = plan.steps[@next]
  prove nests_at(plan.steps, @next) and keeps_to_item(plan.steps, @next)
  prove keeps_context(step, @next, plan.contexts, plan.schemes.names)
  @next += 1
  match step {
    :markup(markup) => @page.add_markup(markup)
    :blank(path, escaping) => match @scope.find(path) {
      :text(text) => @page.add_blank(text, escaping, plan.schemes)
      :number(number) => @page.add_blank("{number}", escaping, plan.schemes)
      else => fail :wrong_kind(path.written)
    }
    :shortened_blank(path, max) => match @scope.find(path) {
      :text(text) => @page.add_texts(shorten(text, max), plan.schemes)
      :number(number) => @page.add_texts(("{number}", ""), plan.schemes)
      else => fail :wrong_kind(path.written)
    }
    :jump(when, to) => {
      @page.add_seam()
      if is_taken(when, edit @scope) { @next = to }
    }
    :end_loop => @scope.end_loop()
    :begin_item => {
      item = @page.new_item(@scope.innermost().room)
      @outer_pages.push(replace(edit @page, item))
    }
    :end_item(_) => {
      item = replace(edit @page, @outer_pages.pop() else panic("an item ends after it begins"))
      @scope.end_item(@page.add_item(item))
    }
    :begin_link(start) => {
      @page.begin_link()
      if start.size > 0 { @page.add_markup(start) }
    }
    :end_link => @page.end_link()
  }
}

fn is_taken(when: When, edit scope: Scope) -> Bool fails RenderError {
  match when {
    :always => true
    :unless(path, wanted) => scope.find(path).is_true() != wanted
    :no_first_item(list, limits) => not scope.begin_loop(list, limits.value)
    :max_is_zero => scope.innermost().max == 0
    :another_item => scope.next_item()
  }
}
