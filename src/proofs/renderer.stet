// How a renderer corresponds to the plan and to the draft.

part of renderer

spec fn Renderer.keeps_to(self, plan: Plan, size_limit: Int) -> Bool {
  @next <= plan.steps.size
    and @scope.loops.size == depth_at(plan.steps, @next)
    and @page.is_in(plan.contexts[@next], plan.schemes.names)
    and are_waiting(@outer_pages, @page.setting(), item_at(plan.steps, @next), plan, size_limit)
}

spec fn Renderer.as_draft(self) -> Draft {
  Draft {
    page: @page.history.whole,
    next: @next,
    loops: @scope.loops,
    link: @page.history.open_link,
    trials: trials_of(@outer_pages, @page.room),
  }
}

// Each of the pages was left where an item began, in a context that it may go on from. `begin` is
// that step for the last of them, and `setting` is that of the item's own page.
spec fn are_waiting(
  pages: [Page],
  setting: Setting,
  begin: Int?,
  plan: Plan,
  size_limit: Int,
) -> Bool {
  decreases pages.size

  at = begin
    else return pages.size == 0
      and setting.room is none
      and setting.size_limit == size_limit
      and setting.before == []

  page = pages.last() else return false
  context = plan.contexts.get(at) else return false
  setting.follows(page)
    and are_waiting(
      pages[..pages.size - 1],
      page.setting(),
      item_at(plan.steps, at),
      plan,
      size_limit,
    )
    and every choices: List<Bool> {
      context.describes(
        read_page(page.history.pieces, choices, plan.schemes.names),
        plan.schemes.names,
      )
    }
}

// `room` is that of the innermost item.
spec fn trials_of(pages: [Page], room: Amount?) -> List<Trial> {
  claim result.size == pages.size

  page = pages.last() else return []
  trials_of(pages[..pages.size - 1], page.room)
    + [Trial { before: page.history.whole, room: room else 0 }]
}
