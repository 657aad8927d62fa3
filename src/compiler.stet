// Turns a template's source into a plan, in one pass.

import ./plan { BadMarkup, Plan }
import ./refusal { Reason, Refusal }
import ./schemes { Schemes }
import ./syntax { Dotted, Piece, first_piece }
import ./values { Path }

// A block whose end hasn't been reached. `jump` is the step that has to land there, and `opened_at`
// is an offset in the source.
type Block { kind: BlockKind, jump: Size, opened_at: Size }
type BlockKind = first_branch | second_branch | loop_body

// `items` has the name that each open loop gives to its item, outermost first.
type Compiler { plan: Plan, blocks: List<Block> = [], items: List<Text> = [] }

pub fn compile(source: [u8], take schemes: Schemes) -> Plan fails Refusal {
  if source.find_invalid_utf8() is some(at) { fail Refusal.at(:not_utf8, source, at) }

  var compiler = Compiler { plan: Plan.new(schemes) }, at = 0
  while at < source.size {
    (piece, size) = first_piece(source[at..]) catch reason { fail Refusal.at(reason, source, at) }
    compiler.add(piece, at) catch e {
      fail match e {
        BadMarkup(bad) => Refusal.at(bad.reason, source, at + bad.offset)
        Reason(reason) => Refusal.at(reason, source, at)
      }
    }

    at += size
  }

  if compiler.blocks.last() is some(block) {
    fail Refusal.at(:unclosed_block, source, block.opened_at)
  }

  // Whatever the caller sent after such a page would land inside its last tag.
  if compiler.plan.place() != :text { fail Refusal.at(:unfinished_markup, source, source.size) }
  compiler.plan
}

fn Compiler.add(edit self, piece: Piece, at: Size) fails Reason | BadMarkup {
  match piece {
    :markup(markup) => @plan.add_markup(markup)
    :comment => {}
    :blank(name) => @plan.add_blank(@path_of(name))
    :begin_if(name, wanted) => {
      jump = @plan.add_branch(:unless(@path_of(name), wanted))
      @blocks.push(Block { kind: :first_branch, jump, opened_at: at })
    }
    :begin_for(item, list) => {
      jump = @plan.begin_loop(@path_of(list))
      @blocks.push(Block { kind: :loop_body, jump, opened_at: at })
      @items.push(item)
    }
    :otherwise => {
      block = @blocks.pop() else fail Reason.stray_directive
      if block.kind != :first_branch { fail Reason.stray_directive }

      jump = @plan.add_other_branch(block.jump)
      @blocks.push(Block { ..block, kind: :second_branch, jump })
    }
    :end => {
      block = @blocks.pop() else fail Reason.stray_directive
      if block.kind != :loop_body { return @plan.land(block.jump) }

      @plan.end_loop(block.jump)
      _ = @items.pop()
    }
  }
}

fn Compiler.path_of(self, name: Dotted) -> Path {
  all = [name.first] + name.fields
  written = all.join(".")
  match @items.find_last_where(item => item == name.first) {
    some(depth) => Path { origin: :loop_item(depth), fields: name.fields, written }
    none => Path { origin: :record, fields: all, written }
  }
}
