// Reads a template token by token, going into each fragment wherever it's used.

import ./refusal { Reason, Refusal }
import ./syntax { Token, first_token }

// A piece of source that templates can share, by `{{use name}}`.
pub data Fragment { name: [u8], source: [u8] }

// The template is read as a fragment with no name. `readings` has it first, and then each fragment
// that the walk is inside. `room` is what's left of the size limit.
pub type Walk { fragments: [Fragment], readings: List<Reading>, room: u64 }

type Reading { fragment: Fragment, at: Size = 0 } where at <= fragment.source.size

// What the walk has come to, at offset `at` in a fragment. It has no token at the fragment's end.
pub data Stop { token: Token?, fragment: Fragment, at: Size }

pub fn Walk.new(template: Fragment, fragments: [Fragment], size_limit: u64) -> Walk {
  Walk { fragments, readings: [Reading { fragment: template }], room: size_limit }
}

// Returns none once it has returned the template's own end.
pub fn Walk.next(edit self) -> Stop? fails Refusal {
  Reading { fragment, at } = try @readings.pop()
  if at == fragment.source.size { return Stop { token: none, fragment, at } }

  (token, size) = first_token(fragment.source[at..]) catch reason {
    fail fragment.refusal(reason, at)
  }

  // Fragments that each use the next one twice would otherwise fill the memory.
  @room = @room.checked_sub(u64(size)) else fail fragment.refusal(:source_too_large, at)

  @readings.push(Reading { fragment, at: at + size })
  if token is :use(name, _) {
    @enter(name) catch reason { fail fragment.refusal(reason, at) }
  }

  Stop { token, fragment, at }
}

fn Walk.enter(edit self, name: Str) fails Reason {
  fragment = @fragments.first_where(each => each.name == name) else fail :unknown_fragment
  if @readings.any(open => open.fragment.name == name) { fail :fragment_uses_itself }
  @readings.push(Reading { fragment })
}

// This covers the fragments that are never used, too.
pub fn check_sources(template: Fragment, fragments: [Fragment]) fails Refusal {
  template.check_utf8()

  var names = Set<List<u8>>()
  for fragment in fragments {
    fragment.check_utf8()
    if names.has(fragment.name) { fail fragment.refusal(:duplicate_fragment, 0) }
    names.add(fragment.name)
  }
}

fn Fragment.check_utf8(self) fails Refusal {
  if @source.find_invalid_utf8() is some(at) { fail @refusal(:not_utf8, at) }
}

// This reads all of the source before `offset`, so it's too slow to call for each token.
pub fn Fragment.refusal(self, reason: Reason, offset: Int) -> Refusal {
  before = @source.slice(0, offset) else panic("the offset came from this source")
  line = before.count(byte => byte == '\n') + 1
  line_start = before.find_last('\n').map(at => at + 1) else 0
  Refusal { reason, fragment: @name.utf8_lossy(), line, column: offset - line_start + 1 }
}
