// How a link's few states correspond to all that a browser has read of it.

part of link

import /src/models/address { Address, without_last_spaces }

pub spec fn Link.describes(self, address: Address) -> Bool {
  @route.describes(address) and (@route.is_settled() or @reference == address.reference)
}

spec fn Route.describes(self, address: Address) -> Bool {
  (@part == :steered) == address.was_steered and match @part {
    :steered => true
    :past_path => part_after(address.before) == :past_path
    else => @part == part_after(address.before)
      and @segment == segment_of(address.segment)
      and @segment_has_blank == address.segment_has_blank
      and @has_scheme == address.has_scheme
      and @is_parted == address.is_parted
      and every byte in address.segment { byte is not '/' | '?' | '#' }
  }
}

spec fn part_after(before: [u8]) -> Part {
  if before.has('?') or before.has('#') { return :past_path }
  if before.size == 0 { return :first_segment }
  if before == "/" { :after_slash } else if before == "//" { :host } else { :path }
}

spec fn segment_of(segment: [u8]) -> Segment {
  match segment {
    "" => :empty
    "%" => :percent
    "%2" => :percent_2
    "." => :dot
    ".%" => :dot_percent
    ".%2" => :dot_percent_2
    ".." => :two_dots
    else => if without_last_spaces(segment) is "." | ".." { :dots_and_spaces } else { :name }
  }
}

spec fn Link.ignores(self, byte: u8) -> Bool {
  @route.is_settled()
    or (@route.segment == :name and @reference is none and not may_end_name.has(byte))
}

proof fn ignored_bytes_change_nothing(
  link: Link,
  address: Address,
  bytes: [u8],
  at: Int,
  end: Int,
) {
  require 0 <= at <= end <= bytes.size, every i in at..end { link.ignores(bytes[i]) }
  require link.describes(address.after(bytes[..at]))
  decreases end - at
  claim link.describes(address.after(bytes[..end]))

  if at < end {
    ignored_bytes_change_nothing(link, address, bytes, at, end - 1)
  }
}
