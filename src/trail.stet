// What any of the ways to a place may have left behind. Branches needn't agree on it, so it's no
// part of the markup context that an author has to match.

import ./names { takes_blanks }
import ./place { Place }
import ./refusal { Reason }

pub data Trail {
  is_in_unlisted_attribute: Bool = false,
  is_after_ampersand: Bool = false,  // with only letters, digits or # since
  is_in_link: Bool = false,          // even in a tag that takes no blanks
  is_after_space: Bool = false,      // with nothing but white space so far in a link
}

// Returns the trail after one more byte of the template's own markup, which has led to `place`.
pub fn Trail.after(self, byte: u8, place: Place) -> Trail {
  Trail {
    is_in_unlisted_attribute: match place {
      :attribute_name(_, name) => not takes_blanks(name)
      :after_attribute_name(_, _) | :before_value(_, _) | :quoted_value(_, _, _) =>
        @is_in_unlisted_attribute
      else => false
    },
    is_after_ampersand: byte == '&'
      or (@is_after_ampersand and (byte.is_letter() or byte.is_digit() or byte == '#')),
    is_in_link: place is :before_value(_, :link)
      or (@is_in_link and place is :quoted_value(_, _, _) | :unquoted_value(_)),
    is_after_space: byte.is_space() and (@is_after_space or place.is_after_first_byte_of_link()),
  }
}

// A blank counts as something other than white space, even if it's empty.
pub fn Trail.after_blank(self) -> Trail { Trail { ..self, is_after_space: false } }

// A blank that its place allows, but its trail doesn't.
pub data BadTrail { reason: Reason }

pub fn Trail.check_blank(self) fails BadTrail {
  if @is_in_unlisted_attribute { fail BadTrail { reason: :unlisted_attribute } }
  if @is_after_ampersand { fail BadTrail { reason: :blank_after_ampersand } }
  if @is_after_space { fail BadTrail { reason: :blank_after_space } }
}

pub fn Trail.meet(self, other: Trail) -> Trail {
  Trail {
    is_in_unlisted_attribute: @is_in_unlisted_attribute or other.is_in_unlisted_attribute,
    is_after_ampersand: @is_after_ampersand or other.is_after_ampersand,
    is_in_link: @is_in_link or other.is_in_link,
    is_after_space: @is_after_space or other.is_after_space,
  }
}

pub fn Trail.covers(self, other: Trail) -> Bool { @meet(other) == self }
