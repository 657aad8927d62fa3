// Runs a plan on a record.

import ./escape { Escaping, add_value, least_size }
import ./plan { Plan, When }
import ./schemes { Schemes }
import ./values { Field, RenderError, Scope }

pub fn render(plan: Plan, record: [Field], size_limit: u64) -> List<u8> fails RenderError {
  claim if succeeds { result.size <= size_limit }

  var page = Page { size_limit }, scope = Scope.new(record), next: Size = 0
  while plan.steps.get(next) is some(step) {
    next += 1
    match step {
      :markup(markup) => page.add_markup(markup)
      :blank(path, escaping) => match scope.find(path) {
        :text(text) => page.add_value(text, escaping, plan.schemes)
        :number(number) => page.add_value("{number}", escaping, plan.schemes)
        else => fail :wrong_kind(path.written)
      }
      :jump(when, to) => if is_taken(when, edit scope) { next = to }
    }
  }

  page.bytes
}

fn is_taken(when: When, edit scope: Scope) -> Bool fails RenderError {
  match when {
    :always => true
    :unless(path, wanted) => scope.find(path).is_true() != wanted
    :no_first_item(list) => not scope.begin_loop(list)
    :another_item => scope.next_item()
  }
}

type Page { size_limit: u64, bytes: List<u8> = [] }

fn Page.add_markup(edit self, markup: [u8]) fails RenderError {
  @need_room_for(markup.size)
  @bytes.extend(markup)
}

fn Page.add_value(edit self, value: [u8], escaping: Escaping, schemes: Schemes) fails RenderError {
  // Checking first keeps a huge value from taking memory that the limit was meant to save.
  @need_room_for(least_size(value, escaping, schemes))
  add_value(edit @bytes, value, escaping, schemes)
  @need_room_for(0)
}

fn Page.need_room_for(self, size: Size) fails RenderError {
  if u64(@bytes.size + size) > @size_limit { fail :too_large }
}
