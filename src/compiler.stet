// Turns a template's source into a plan. A fragment is compiled afresh at each use, so its blanks
// are escaped for wherever that is.

import ./foresight { Foresight, RepeatPass }
import ./paths { Limit, Limits, Origin, Path, no_limit }
import ./plan { BadMarkup, Plan }
import ./refusal { Reason, Refusal }
import ./schemes { Schemes }
import ./syntax { Argument, Bound, Bounds, Dotted, Token }
import ./trail { BadTrail }
import ./walk { Fragment, Stop, Walk, check_sources }

// Something that has begun, at offset `opened_at` in its source, and hasn't ended.
type Block { kind: BlockKind, opened_at: Size }

// Each `jump` is the step that has to land at the block's end.
type BlockKind =
  | first_branch(jump: Size)
  | second_branch(jump: Size)
  | loop_body(Body)
  | more_part(jump: Size, loop_begin: Size, outer_depth: Size)
  | fragment(outer_bindings: Size)  // No directive ends it, so none can end a block outside it.

// `begin` is the jump over the whole loop. `skip` is the one over its body, which only a limited
// loop has. `item_begin` is the step that begins an item, which only one with `within` has.
data Body { begin: Size, outer_depth: Size, number: Size, skip: Size?, item_begin: Size? }

// A name for a loop's item, its count of the rest, or a fragment's argument.
type Binding { name: Text, path: Path }

type Compiler {
  plan: Plan,
  blocks: List<Block> = [],
  bindings: List<Binding> = [],
  loop_depth: Size = 0,
  loops_begun: Size = 0,
  unsafe_blank: Refusal? = none,       // the first that's in an unlisted attribute or after an &
  blank_after_space: Refusal? = none,  // likewise the first
}

pub fn compile(source: [u8], fragments: [Fragment], schemes: Schemes, size_limit: u64) -> Plan
    fails Refusal {
  claim if succeeds {
    result.context().place == :text and result.schemes.names == schemes.names
  }

  template = Fragment { name: "", source }
  check_sources(template, fragments)

  var foresight = Foresight.new()
  loop {
    return run_pass(template, fragments, schemes, size_limit, edit foresight) catch RepeatPass(_) {
      continue
    }
  }
}

// Compiles the whole template once. This sets the order of refusals: once the schemes and the
// sources have been checked, a template gets the first of the four below that it has.
fn run_pass(
  template: Fragment,
  fragments: [Fragment],
  schemes: Schemes,
  size_limit: u64,
  edit foresight: Foresight,
) -> Plan fails Refusal | RepeatPass {
  claim if succeeds {
    result.context().place == :text and result.schemes.names == schemes.names
  }

  var compiler = Compiler { plan: Plan.new(schemes, foresight.tracking()) }
  var walk = Walk.new(template, fragments, size_limit)

  // First, any fault but a blank's trail, in the order that the source is read.
  while walk.next() is some(stop) { compiler.visit(stop, edit foresight) }

  // Second, markup that's left open. Whatever the caller sent after the page would land inside it.
  if compiler.plan.context().place != :text {
    fail template.refusal(:unfinished_markup, template.source.size)
  }

  // Third, a blank that its trail makes unsafe. Another pass would only add to the trails.
  if compiler.unsafe_blank is some(refusal) { fail refusal }

  // Last, a blank after white space. Any further pass comes first, as it may find an unsafe blank.
  foresight.end_pass()
  if compiler.blank_after_space is some(refusal) { fail refusal }

  compiler.plan
}

// Compiling is slower if this isn't inlined.
inline fn Compiler.visit(edit self, stop: Stop, edit foresight: Foresight)
    fails Refusal | RepeatPass {
  token = stop.token else return @end_source(stop.fragment)
  @add(token, stop.at, edit foresight) catch e {
    match e {
      Reason(reason) => fail stop.fragment.refusal(reason, stop.at)
      BadMarkup(bad) => fail stop.fragment.refusal(bad.reason, stop.at + bad.offset)
      BadTrail(bad) => @put_off(bad.reason, stop)
      RepeatPass(repeat) => fail repeat
    }
  }
}

// Keeps a blank's refusal for the end of the pass, unless there's an earlier one of its rank.
fn Compiler.put_off(edit self, reason: Reason, stop: Stop) {
  edit first = if reason == :blank_after_space { @blank_after_space } else { @unsafe_blank }
  if first is none { first = stop.fragment.refusal(reason, stop.at) }
}

// A block has to end in the source that began it.
fn Compiler.end_source(edit self, fragment: Fragment) fails Refusal {
  block = @blocks.pop() else return
  :fragment(outer_bindings) =
    block.kind else fail fragment.refusal(:unclosed_block, block.opened_at)
  @bindings.truncate(outer_bindings)
}

fn Compiler.add(edit self, token: Token, at: Size, edit foresight: Foresight)
    fails Reason | BadMarkup | BadTrail | RepeatPass {
  match token {
    :markup(markup) => if not markup.is_empty() { @plan.add_markup(markup) }
    :comment => {}
    :blank(name) => @plan.add_blank(@path_of(name))
    :shortened_blank(name, max) => @plan.add_shortened_blank(@path_of(name), max)
    :begin_if(name, wanted) => {
      jump = @plan.add_branch(:unless(@path_of(name), wanted))
      @blocks.push(Block { kind: :first_branch(jump), opened_at: at })
    }
    :begin_for(item, list, bounds) => {
      body = @begin_body(item, list, bounds, foresight)
      @blocks.push(Block { kind: :loop_body(body), opened_at: at })
    }
    :otherwise => {
      block = @blocks.pop() else fail Reason.stray_directive
      :first_branch(jump) = block.kind else fail Reason.stray_directive
      @blocks.push(Block { ..block, kind: :second_branch(@plan.add_other_branch(jump)) })
    }
    :more(count) => {
      block = @blocks.pop() else fail Reason.stray_directive
      :loop_body(body) = block.kind else fail Reason.stray_directive
      if body.skip is none { fail Reason.stray_directive }

      @end_body(body, edit foresight)
      @bind(count, :loop_rest(body.outer_depth))
      jump = @plan.add_branch(:unless(@path_of(Dotted { first: count, fields: [] }), true))
      @blocks.push(Block { ..block, kind: :more_part(jump, body.begin, body.outer_depth) })
    }
    :end => {
      block = @blocks.pop() else fail Reason.stray_directive
      match block.kind {
        :first_branch(jump) | :second_branch(jump) => @end_branch(jump)
        :loop_body(body) => {
          @end_body(body, edit foresight)
          @end_loop(body.begin, body.outer_depth)
        }
        :more_part(jump, loop_begin, outer_depth) => {
          @end_branch(jump)
          _ = @bindings.pop()
          @end_loop(loop_begin, outer_depth)
        }
        :fragment(_) => fail Reason.stray_directive
      }
    }
    :use(_, arguments) => {
      @blocks.push(Block { kind: :fragment(@bindings.size), opened_at: at })

      // They're all looked up before any is bound, so that `a=b b=a` swaps the two.
      @bindings.append(arguments.map(argument => @binding_of(argument)))
    }
  }
}

fn Compiler.begin_body(
  edit self,
  item: Text,
  list: Dotted,
  bounds: Bounds,
  foresight: Foresight,
) -> Body fails Reason {
  limits = Limits { max: @limit_of(bounds.max), within: @limit_of(bounds.within) }
  begin = @plan.begin_loop(@path_of(list), limits, foresight.trail_of(@loops_begun))
  skip: Size? = if bounds == (Bounds {}) { none } else { @plan.add_branch(:max_is_zero) }
  item_begin: Size? = if bounds.within is :absent { none } else { @plan.begin_item() }
  body = Body { begin, outer_depth: @loop_depth, number: @loops_begun, skip, item_begin }
  @bind(item, :loop_item(@loop_depth))
  @loop_depth += 1
  @loops_begun += 1
  body
}

fn Compiler.end_body(edit self, body: Body, edit foresight: Foresight) fails Reason | RepeatPass {
  if body.item_begin is some(item_begin) { @plan.end_item(item_begin) }
  if not @plan.repeat_body(body.begin) {
    foresight.learn(body.number, @plan.contexts[body.begin + 1], @plan.context())
  }

  if body.skip is some(skip) { @plan.land(skip) }
  _ = @bindings.pop()
}

fn Compiler.end_loop(edit self, begin: Size, outer_depth: Size) fails Reason {
  @plan.end_loop(begin)
  @loop_depth = outer_depth
}

fn Compiler.end_branch(edit self, branch: Size) fails Reason {
  @plan.add_seam()
  @plan.land(branch)
}

fn Compiler.bind(edit self, name: Text, origin: Origin) {
  @bindings.push(Binding { name, path: Path { origin, fields: [], written: name } })
}

fn Compiler.limit_of(self, bound: Bound) -> Limit {
  match bound {
    :absent => :fixed(no_limit)
    :digits(amount) => :fixed(amount)
    :name(name) => :named(@path_of(name))
  }
}

fn Compiler.binding_of(self, argument: Argument) -> Binding {
  Binding { name: argument.name, path: @path_of(argument.value) }
}

fn Compiler.path_of(self, name: Dotted) -> Path {
  start = match @bindings.last_where(binding => binding.name == name.first) {
    some(binding) => binding.path
    none => Path { origin: :record, fields: [name.first], written: name.first }
  }

  written = ([start.written] + name.fields).join(".")
  Path { origin: start.origin, fields: start.fields + name.fields, written }
}
