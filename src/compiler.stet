// Turns a template's source into a plan. A fragment is compiled afresh at each use, so its blanks
// are escaped for wherever that is.

import ./plan { BadMarkup, LoopLeavesTrail, LoopLosesTrack, Plan }
import ./refusal { Reason, Refusal }
import ./schemes { Schemes }
import ./syntax { Argument, Bound, Bounds, Dotted, Piece, first_piece }
import ./tracking { Tracking }
import ./trail { BadTrail, Trail }
import ./values { Limit, Limits, Origin, Path, no_limit }

// A piece of source that templates can share, by `{{use name}}`.
pub data Fragment { name: [u8], source: [u8] }

// A block whose end hasn't been reached. `jump` is the step that has to land there, and `opened_at`
// is an offset in the source.
type Block { kind: BlockKind, jump: Size, opened_at: Size }

type BlockKind =
  | first_branch
  | second_branch
  | loop_body(Body)
  | more_part(outer_depth: Size, branch: Size)

// `skip` is the jump over the body, which only a limited loop has. `item_begin` is the step that
// begins an item, which only one with `within` has.
data Body { outer_depth: Size, number: Size, skip: Size?, item_begin: Size? }

// A name for a loop's item, its count of the rest, or a fragment's argument.
type Binding { name: Text, path: Path }

// The template or a fragment, partway through being read. A block has to end in the source that
// began it. `outer_bindings` counts those that outlast this source.
type Reading { fragment: Fragment, outer_bindings: Size, at: Size = 0, blocks: List<Block> = [] }
  where at <= fragment.source.size

// The trail that one pass of a loop leaves for the next, for each loop that's known to need one.
// Loops are numbered in the order that they begin.
type LoopTrails = Map<Size, Trail>

type Compiler {
  plan: Plan,
  loop_trails: LoopTrails,
  bindings: List<Binding> = [],
  loop_depth: Size = 0,
  loops_begun: Size = 0,
}

// Some loops turned out to need a trail that they weren't begun with.
data FoundTrails { loop_trails: LoopTrails }

pub fn compile(source: [u8], fragments: [Fragment], schemes: Schemes, size_limit: u64) -> Plan
    fails Refusal {
  claim if succeeds {
    result.context().place == :text and result.schemes.names == schemes.names
  }

  template = Fragment { name: "", source }
  check_sources(template, fragments)

  // What a loop's body ends with comes before what it begins with, so we may have to start again.
  var tracking: Tracking = :intact, loop_trails = LoopTrails()
  loop {
    return fill(Plan.new(schemes, tracking), loop_trails, template, fragments, size_limit) catch e {
      match e {
        Refusal(refusal) => fail refusal
        FoundTrails(found) => loop_trails = found.loop_trails
        LoopLosesTrack(_) => {
          if tracking == :lost { panic("tracking that's lost stays lost") }
          tracking = :lost
        }
      }

      continue
    }
  }
}

// Adds the whole template to an empty plan, in one pass.
fn fill(
  take plan: Plan,
  loop_trails: LoopTrails,
  template: Fragment,
  fragments: [Fragment],
  size_limit: u64,
) -> Plan fails Refusal | LoopLosesTrack | FoundTrails {
  claim if succeeds {
    result.context().place == :text and result.schemes.names == (old plan).schemes.names
  }

  var compiler = Compiler { plan, loop_trails }, room = size_limit

  // Any other reason to refuse the template comes before these, which are in that order.
  var bad_trail: Refusal? = none, blank_after_space: Refusal? = none
  var readings: List<Reading> = [Reading { fragment: template, outer_bindings: 0 }]
  while readings.pop() is some(popped) {
    var reading = popped
    (fragment, at) = (reading.fragment, reading.at)
    if at == fragment.source.size {
      if reading.blocks.last() is some(block) {
        fail fragment.refusal(:unclosed_block, block.opened_at)
      }

      compiler.bindings.truncate(reading.outer_bindings)
      continue
    }

    (piece, size) = first_piece(fragment.source[at..]) catch reason {
      fail fragment.refusal(reason, at)
    }

    // Fragments that each use the next one twice would otherwise fill the memory.
    room = room.checked_sub(u64(size)) else fail fragment.refusal(:source_too_large, at)

    if piece is :blank(_)
        and compiler.plan.context().trail.is_after_space
        and blank_after_space is none {
      blank_after_space = fragment.refusal(:blank_after_space, at)
    }

    outer_bindings = compiler.bindings.size
    compiler.add(piece, edit reading.blocks, at) catch e {
      match e {
        BadMarkup(bad) => fail fragment.refusal(bad.reason, at + bad.offset)
        Reason(reason) => fail fragment.refusal(reason, at)
        LoopLosesTrack(loss) => fail loss
        BadTrail(bad) => if bad_trail is none { bad_trail = fragment.refusal(bad.reason, at) }
      }
    }

    reading.at += size
    readings.push(reading)
    if piece is :use(name, _) {
      used = fragments.first_where(each => each.name == name)
        else fail fragment.refusal(:unknown_fragment, at)
      if readings.any(open => open.fragment.name == name) {
        fail fragment.refusal(:fragment_uses_itself, at)
      }

      readings.push(Reading { fragment: used, outer_bindings })
    }
  }

  // Whatever the caller sent after such a page would land inside its last tag.
  if compiler.plan.context().place != :text {
    fail template.refusal(:unfinished_markup, template.source.size)
  }

  if bad_trail is some(refusal) { fail refusal }
  if compiler.loop_trails != loop_trails { fail FoundTrails { loop_trails: compiler.loop_trails } }
  if blank_after_space is some(refusal) { fail refusal }
  compiler.plan
}

fn check_sources(template: Fragment, fragments: [Fragment]) fails Refusal {
  template.check_utf8()

  var names = Set<List<u8>>()
  for fragment in fragments {
    fragment.check_utf8()
    if names.has(fragment.name) { fail fragment.refusal(:duplicate_fragment, 0) }
    names.add(fragment.name)
  }
}

fn Fragment.check_utf8(self) fails Refusal {
  if @source.find_invalid_utf8() is some(at) { fail @refusal(:not_utf8, at) }
}

fn Fragment.refusal(self, reason: Reason, offset: Int) -> Refusal {
  before = @source.slice(0, offset) else panic("the offset came from this source")
  line = before.count(byte => byte == '\n') + 1
  line_start = before.find_last('\n').map(at => at + 1) else 0
  Refusal { reason, fragment: @name.utf8_lossy(), line, column: offset - line_start + 1 }
}

fn Compiler.add(edit self, piece: Piece, edit blocks: List<Block>, at: Size)
    fails Reason | BadMarkup | BadTrail | LoopLosesTrack {
  match piece {
    :markup(markup) => if not markup.is_empty() { @plan.add_markup(markup) }
    :comment => {}
    :blank(name) => @plan.add_blank(@path_of(name))
    :shortened_blank(name, max) => @plan.add_shortened_blank(@path_of(name), max)
    :begin_if(name, wanted) => {
      jump = @plan.add_branch(:unless(@path_of(name), wanted))
      blocks.push(Block { kind: :first_branch, jump, opened_at: at })
    }
    :begin_for(item, list, bounds) => {
      limits = Limits { max: @limit_of(bounds.max), within: @limit_of(bounds.within) }
      jump = @plan.begin_loop(@path_of(list), limits, @loop_trails.get(@loops_begun) else Trail {})
      skip: Size? = if bounds == (Bounds {}) { none } else { @plan.add_branch(:max_is_zero) }
      item_begin: Size? = if bounds.within is :absent { none } else { @plan.begin_item() }
      body = Body { outer_depth: @loop_depth, number: @loops_begun, skip, item_begin }
      blocks.push(Block { kind: :loop_body(body), jump, opened_at: at })
      @bind(item, :loop_item(@loop_depth))
      @loop_depth += 1
      @loops_begun += 1
    }
    :otherwise => {
      block = blocks.pop() else fail Reason.stray_directive
      if block.kind != :first_branch { fail Reason.stray_directive }

      jump = @plan.add_other_branch(block.jump)
      blocks.push(Block { ..block, kind: :second_branch, jump })
    }
    :more(count) => {
      block = blocks.pop() else fail Reason.stray_directive
      :loop_body(body) = block.kind else fail Reason.stray_directive
      if body.skip is none { fail Reason.stray_directive }

      @end_body(body, block.jump)
      @bind(count, :loop_rest(body.outer_depth))
      branch = @plan.add_branch(:unless(@path_of(Dotted { first: count, fields: [] }), true))
      blocks.push(Block { ..block, kind: :more_part(body.outer_depth, branch) })
    }
    :end => {
      block = blocks.pop() else fail Reason.stray_directive
      match block.kind {
        :first_branch | :second_branch => @end_branch(block.jump)
        :loop_body(body) => {
          @end_body(body, block.jump)
          @end_loop(block.jump, body.outer_depth)
        }
        :more_part(outer_depth, branch) => {
          @end_branch(branch)
          _ = @bindings.pop()
          @end_loop(block.jump, outer_depth)
        }
      }
    }

    // They're all looked up before any is bound, so that `a=b b=a` swaps the two.
    :use(_, arguments) => @bindings.append(arguments.map(argument => @binding_of(argument)))
  }
}

fn Compiler.end_body(edit self, body: Body, begin: Size) fails Reason | LoopLosesTrack {
  if body.item_begin is some(item_begin) { @plan.end_item(item_begin) }
  @plan.repeat_body(begin) catch LoopLeavesTrail(_) {
    // This plan won't be used. End the loop as a branch, to find all the others in one pass.
    @loop_trails[body.number] = @plan.context().trail
  }

  if body.skip is some(skip) { @plan.land(skip) }
  _ = @bindings.pop()
}

fn Compiler.end_loop(edit self, begin: Size, outer_depth: Size) fails Reason {
  @plan.end_loop(begin)
  @loop_depth = outer_depth
}

fn Compiler.end_branch(edit self, branch: Size) fails Reason {
  @plan.add_seam()
  @plan.land(branch)
}

fn Compiler.bind(edit self, name: Text, origin: Origin) {
  @bindings.push(Binding { name, path: Path { origin, fields: [], written: name } })
}

fn Compiler.limit_of(self, bound: Bound) -> Limit {
  match bound {
    :absent => :fixed(no_limit)
    :digits(amount) => :fixed(amount)
    :name(name) => :named(@path_of(name))
  }
}

fn Compiler.binding_of(self, argument: Argument) -> Binding {
  Binding { name: argument.name, path: @path_of(argument.value) }
}

fn Compiler.path_of(self, name: Dotted) -> Path {
  start = match @bindings.last_where(binding => binding.name == name.first) {
    some(binding) => binding.path
    none => Path { origin: :record, fields: [name.first], written: name.first }
  }

  written = ([start.written] + name.fields).join(".")
  Path { origin: start.origin, fields: start.fields + name.fields, written }
}
