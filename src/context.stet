// A place in the markup, with the elements around it that change how a browser reads what's inside.
//
// In SVG and MathML, and in <select> in older browsers, the contents of an element such as <style>
// are markup and not raw text. So they are in a <template> that begins with <col>. The contents of
// <noscript> are raw text, but only if scripts are on. Instead of guessing which reading applies,
// we accept only the markup on which they agree.

part proofs/context

import ./escape { Escaping }
import ./names { Element }
import ./place { Place, Tag, blanks_are_harmless }
import ./refusal { Reason }
import ./schemes { Schemes }
import ./tracking { Tracking }
import ./trail { BadTrail, Trail }

pub data Context {
  place: Place = :text,
  enclosures: List<Element> = [],
  tracking: Tracking = :intact,
  trail: Trail = Trail {},
}

// Follows one more byte of the template's own markup. Compiling is slower if this isn't inlined.
pub inline fn Context.follow(edit self, byte: u8, schemes: Schemes) fails Reason {
  claim if succeeds {
    every reader: Reader {
      if (old self).describes(reader, schemes.names) {
        @describes(reader.after(byte, schemes.names), schemes.names)
      }
    }
  }

  if @is_ambiguous(byte) { fail :ambiguous_markup }

  if byte == '>' and @place.unquoted_tag() is some(tag) { @follow_tag(tag) }
  @place = replace(edit @place, :text).after(byte, schemes)
  @trail = @trail.after(byte, @place)
  prove every reader: Reader {
    if (old self).describes(reader, schemes.names) {
      @describes(reader.after(byte, schemes.names), schemes.names)
    }
  } by {
    a_byte_is_followed(old self, self, byte, reader, schemes.names)
  }
}

fn Context.follow_tag(edit self, tag: Tag) fails Reason {
  @tracking = @tracking.after(tag, @enclosures)
  if tag.element.role != :enclosure { return }

  if not tag.is_end {
    @enclosures.push(tag.element)
  } else if @enclosures.pop() != tag.element {
    fail :misnested_element
  }
}

fn Context.is_ambiguous(self, byte: u8) -> Bool {
  if @place.raw_lookalike(byte) is some(element) { return @doubts(element) }

  // With scripts on, `</noscript` ends the element even in an attribute or a comment.
  byte == '<' and @place is not :text | :raw_text(_) and @enclosures.has(:noscript)
}

// Returns true if a browser may take this raw element's contents for markup.
fn Context.doubts(self, element: Element) -> Bool {
  not @enclosures.is_empty() or not @tracking.vouches_for(element)
}

// Follows a blank, and returns how to escape it. One that only its trail refuses is followed too.
pub fn Context.follow_blank(edit self, schemes: Schemes) -> Escaping fails Reason | BadTrail {
  claim if succeeds { (old self).leads_by_blank(result, self, schemes.names) }
  claim (old self).leads_by_jump(self, schemes.names)

  (escaping, place) = @place.after_blank()
  proof blanks_are_harmless(@place, escaping, place, schemes.names)
  @place = place
  trail = @trail
  @trail = trail.after_blank()
  trail.check_blank()
  escaping
}

pub fn Context.may_be_in_link(self) -> Bool {
  @trail.is_in_link and @place is :quoted_value(_, _, _) | :unquoted_value(_)
}

pub fn Context.meet(self, other: Context) -> Context? {
  claim (result is not none) == @is_same_as(other)
  claim if result is some(both) { both.stands_for(self) and both.stands_for(other) }

  if @enclosures != other.enclosures { return none }
  Context {
    ..self,
    place: try @place.meet(other.place),
    tracking: @tracking.meet(other.tracking),
    trail: @trail.meet(other.trail),
  }
}

// This leaves out `tracking` and `trail`, which an author doesn't have to match.
pub fn Context.covers(self, other: Context) -> Bool {
  @enclosures == other.enclosures and @place.covers(other.place)
}

// `trail` is what one pass of the loop may leave for the next.
pub fn Context.as_loop_start(self, trail: Trail) -> Context {
  Context { ..self, place: @place.as_loop_start(), trail: @trail.meet(trail) }
}
