// Turns a template's source into a plan, in one pass.

import ./plan { Plan }
import ./refusal { Reason, Refusal }
import ./schemes { Schemes }
import ./syntax { Dotted, first_piece }
import ./values { Path }

pub fn compile(source: [u8], take schemes: Schemes) -> Plan fails Refusal {
  if source.find_invalid_utf8() is some(at) { fail Refusal.at(:not_utf8, source, at) }

  var plan = Plan.new(schemes), at = 0
  while at < source.size {
    (piece, size) = first_piece(source[at..]) catch reason { fail Refusal.at(reason, source, at) }
    match piece {
      :markup(markup) => plan.add_markup(markup) catch bad {
        fail Refusal.at(bad.reason, source, at + bad.offset)
      }
      :comment => {}
      :blank(name) => plan.add_blank(path_of(name)) catch reason {
        fail Refusal.at(reason, source, at)
      }
    }

    at += size
  }

  // Whatever the caller sent after such a page would land inside its last tag.
  if plan.place() != :text { fail Refusal.at(:unfinished_markup, source, source.size) }
  plan
}

fn path_of(name: Dotted) -> Path {
  fields = [name.first] + name.fields
  Path { fields, written: fields.join(".") }
}
