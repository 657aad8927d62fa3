// The bytes of a value can't cause an error, other than by making the page too large, or by
// changing whether an item fits its loop.

part of draft

// The two differ only in what their texts say. An empty text is false, so it's only like another.
pub spec fn are_alike(a: Value, b: Value) -> Bool {
  match a {
    :text(text) => b is :text(other) and (text.size == 0) == (other.size == 0)
    :number(number) => b is :number(other) and number == other
    :flag(flag) => b is :flag(other) and flag == other
    :list(items) => b is :list(others)
      and items.size == others.size
      and every i in 0..items.size { are_alike(items[i], others[i]) }
    :record(fields) => b is :record(others)
      and fields.size == others.size
      and every i in 0..fields.size {
        fields[i].name == others[i].name and are_alike(fields[i].value, others[i].value)
      }
  }
}

// The two records have come to the end of the same item, and it fits for just one of them.
pub spec fn fit_differently(plan: Plan, record: [Field], renamed: [Field], steps: Steps) -> Bool {
  (a, b) = (draft(plan, record, steps), draft(plan, renamed, steps))
  a.is_in_step_with(b)
    and plan.steps.get(a.next) is some(:end_item(_))
    and a.item_fits() != b.item_fits()
}

// If a record has a page, then with any other bytes in its texts the only error is too_large, as
// long as the same items fit. They always do if no loop has `within`.
pub proof fn no_text_causes_a_fault(
  page: [u8],
  plan: Plan,
  record: [Field],
  renamed: [Field],
  size_limit: Int,
) {
  require is_page(page, plan, record), are_alike(:record(record), :record(renamed))
  require every steps: Steps { not fit_differently(plan, record, renamed, steps) }
  claim every error: RenderError {
    if is_deserved(error, plan, renamed, size_limit) { error == :too_large }
  }

  a_record_has_one_outcome(page, plan, record, size_limit)
  prove every steps: Steps {
    draft(plan, renamed, steps).fault == draft(plan, record, steps).fault
  } by {
    drafts_keep_in_step(plan, record, renamed, steps)
  }
}

spec fn Draft.is_in_step_with(self, other: Draft) -> Bool {
  @next == other.next
    and @fault == other.fault
    and @trials.size == other.trials.size
    and @loops.size == other.loops.size
    and every i in 0..@loops.size {
      @loops[i].at == other.loops[i].at
        and @loops[i].max == other.loops[i].max
        and @loops[i].shown_before == other.loops[i].shown_before
        and @loops[i].is_shown == other.loops[i].is_shown
        and are_alike(:list(@loops[i].items), :list(other.loops[i].items))
    }
}

spec fn are_found_alike(a: Value?, b: Value?) -> Bool {
  if a is some(value) { b is some(other) and are_alike(value, other) } else { b is none }
}

proof fn alike_inside(a: Value, b: Value, names: [Text]) {
  require are_alike(a, b)
  decreases names.size
  claim are_found_alike(inside(a, names), inside(b, names))

  if names.first() is some(name) and a is :record(fields) and b is :record(others) {
    if fields.find_where(field => field.name == name) is some(at) {
      alike_inside(fields[at].value, others[at].value, names[1..])
    }
  }
}

proof fn paths_find_alike(path: Path, a: Draft, b: Draft, record: [Field], renamed: [Field]) {
  require a.is_in_step_with(b), are_alike(:record(record), :record(renamed))
  claim are_found_alike(a.value_at(path, record), b.value_at(path, renamed))

  match path.origin {
    :record => alike_inside(:record(record), :record(renamed), path.fields)
    :loop_item(depth) => if depth < a.loops.size {
      (running, other) = (a.loops[depth], b.loops[depth])
      alike_inside(running.items[running.at], other.items[other.at], path.fields)
    }
    :loop_rest(_) => {}
  }
}

proof fn a_step_keeps_in_step(a: Draft, b: Draft, plan: Plan, record: [Field], renamed: [Field]) {
  require a.is_in_step_with(b), are_alike(:record(record), :record(renamed))
  require plan.steps.get(a.next) is not some(:end_item(_)) or a.item_fits() == b.item_fits()
  claim a.after_step(plan, record).is_in_step_with(b.after_step(plan, renamed))

  if plan.steps.get(a.next) is some(
    :blank(path, _)
      | :shortened_blank(path, _)
      | :jump(:unless(path, _), _)
      | :jump(:no_first_item(path, _), _)
  ) {
    paths_find_alike(path, a, b, record, renamed)
  }

  if plan.steps.get(a.next) is some(:jump(:no_first_item(_, limits), _)) {
    if limits.max is :named(path) { paths_find_alike(path, a, b, record, renamed) }
    if limits.within is :named(path) { paths_find_alike(path, a, b, record, renamed) }
  }
}

proof fn drafts_keep_in_step(plan: Plan, record: [Field], renamed: [Field], steps: Steps) {
  require are_alike(:record(record), :record(renamed))
  require every earlier: Steps { not fit_differently(plan, record, renamed, earlier) }
  decreases steps.count
  claim draft(plan, record, steps).is_in_step_with(draft(plan, renamed, steps))

  if steps.count > 0 {
    fewer = Steps { count: steps.count - 1 }
    drafts_keep_in_step(plan, record, renamed, fewer)
    a_step_keeps_in_step(
      draft(plan, record, fewer),
      draft(plan, renamed, fewer),
      plan,
      record,
      renamed,
    )
  }
}
