// Runs a plan on a record.

import ./characters { shorten }
import ./context { a_reader_in_text_is_unharmed }
import ./draft { Draft, Steps, draft, each_step_leaves_less_work, is_deserved, is_page }
import ./flow { depth_at, is_well_nested }
import ./page { Page }
import ./plan { Plan, When }
import ./tree { read_page }
import ./values { Field, RenderError, Scope }

pub fn render(plan: Plan, record: [Field], size_limit: u64) -> Page fails RenderError {
  proved require plan.context().place == :text, is_well_nested(plan.steps)
  claim never panics
  claim terminates
  claim if succeeds { result.bytes.size <= size_limit }

  // No value opens a tag, ends an attribute, lands in a script or gives a link an unapproved
  // scheme. Any of those would leave the browser harmed for good.
  claim if succeeds {
    every choices: List<Bool> {
      read_page(result.pieces, choices, plan.schemes.names).is_unharmed()
    }
  }

  claim if succeeds { is_page(result.bytes, plan, record) }
  claim if fails error { is_deserved(error, plan, record, size_limit) }

  spec var steps = Steps { count: 0 }
  var page = Page.new(size_limit), scope = Scope.new(record), next: Size = 0
  var outer_pages = List<Page>()  // Each is waiting to learn whether an item fits.
  while plan.steps.get(next) is some(step) {
    decreases draft(plan, record, steps).work_left(plan.steps)
    invariant every choices: List<Bool> {
      plan.contexts[next].describes(
        read_page(page.pieces, choices, plan.schemes.names),
        plan.schemes.names,
      )
    }

    invariant every choices: List<Bool> {
      page.open_link is none
        or plan.contexts[next].describes(
          read_page(page.blocked_pieces, choices, plan.schemes.names),
          plan.schemes.names,
        )
    }

    invariant scope.loops.size == depth_at(plan.steps, next)
    invariant steps.count >= 0 and page.size_limit == size_limit and identical(scope.record, record)
    invariant identical(draft(plan, record, steps), Draft {
      page: page.bytes,
      next,
      loops: scope.loops,
      link: page.open_link,
    })

    spec before = draft(plan, record, steps)
    spec steps = Steps { count: steps.count + 1 }
    prove identical(draft(plan, record, steps), before.after_step(plan, record))
    proof each_step_leaves_less_work(before, plan, record)
    next += 1
    match step {
      :markup(markup) => page.add_markup(markup)
      :blank(path, escaping) => match scope.find(path) {
        :text(text) => page.add_blank(text, escaping, plan.schemes)
        :number(number) => page.add_blank("{number}", escaping, plan.schemes)
        else => fail :wrong_kind(path.written)
      }
      :shortened_blank(path, max) => match scope.find(path) {
        :text(text) => page.add_texts(shorten(text, max), plan.schemes)
        :number(number) => page.add_texts(("{number}", ""), plan.schemes)
        else => fail :wrong_kind(path.written)
      }
      :jump(when, to) => {
        page.add_seam()
        if is_taken(when, edit scope) { next = to }
      }
      :end_loop => scope.end_loop()
      :begin_item => {
        item = page.new_item(scope.innermost().room)
        outer_pages.push(replace(edit page, item))
      }
      :end_item(_) => {
        item = replace(edit page, outer_pages.pop() else panic("an item ends after it begins"))
        scope.end_item(page.add_item(item))
      }
      :begin_link => page.begin_link()
      :end_link => page.end_link()
    }
  }

  prove next == plan.steps.size
  proof a_reader_in_text_is_unharmed(plan.contexts[next], plan.schemes.names)
  page
}

fn is_taken(when: When, edit scope: Scope) -> Bool fails RenderError {
  match when {
    :always => true
    :unless(path, wanted) => scope.find(path).is_true() != wanted
    :no_first_item(list, limits) => not scope.begin_loop(list, limits.value)
    :max_is_zero => scope.innermost().max == 0
    :another_item => scope.next_item()
  }
}
