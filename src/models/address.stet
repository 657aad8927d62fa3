// A model of how a browser reads a link, and of when a value has steered it. It's only for proofs,
// and shares nothing with link.stet but the decoding of character references.

import /src/references { Reference }

// A link as far as it has been read. After any scheme, it consists of `before`, which is empty or
// ends in `/`, `?` or `#`, then `segment`, and then any unfinished `reference`.
pub spec data Address {
  has_scheme: Bool = false,
  before: List<u8> = [],
  segment: List<u8> = [],
  reference: Reference? = none,
  segment_has_blank: Bool = false,  // one that's percent-encoded
  is_parted: Bool = false,  // by a blank or a directive, after the slash that begins `before`
  was_steered: Bool = false,
}

// Judges a link that ends here.
pub spec fn Address.is_steered(self) -> Bool {
  ended = @after_reference()
  ended.was_steered or ended.climbs_by(without_last_spaces(ended.segment))
}

// Returns true if the latest segment is in the path, has a blank and comes to `.` or `..`.
spec fn Address.climbs_by(self, segment: [u8]) -> Bool {
  is_in_path = @before != "//" and not @before.has('?') and not @before.has('#')
  is_in_path and @segment_has_blank and (segment == "." or segment == "..")
}

pub spec fn without_last_spaces(segment: [u8]) -> [u8] {
  last = segment.last() else return segment
  if last <= ' ' { without_last_spaces(segment[..segment.size - 1]) } else { segment }
}

// Reads some bytes of the page.
pub spec fn Address.after(self, bytes: [u8]) -> Address {
  last = bytes.last() else return self
  @after(bytes[..bytes.size - 1]).after_byte(last)
}

pub proof fn reading_in_two_parts(first: [u8], second: [u8]) {
  claim every address: Address {
    address.after(first + second) == address.after(first).after(second)
  }

  if second.size > 0 { reading_in_two_parts(first, second[..second.size - 1]) }
}

// Notes that the template has a blank or a directive here. An unfinished reference may turn out to
// be the first slash.
pub spec fn Address.after_seam(self) -> Address {
  so_far = @before + @segment
  is_after_slash = so_far == "/" or (so_far.size == 0 and @reference is not none)
  Address { ..self, is_parted: @is_parted or is_after_slash }
}

// Notes that a blank here was percent-encoded.
pub spec fn Address.after_encoded_blank(self) -> Address {
  Address { ..self, segment_has_blank: true }
}

pub spec fn Address.after_byte(self, byte: u8) -> Address {
  if @reference is some(reference) and reference.after(byte) is some(longer) {
    continued = Address { ..self, reference: longer }
    return if byte == ';' { continued.after_reference() } else { continued }
  }

  ended = @after_reference()
  if byte == '&' {
    Address { ..ended, reference: Reference.new() }
  } else {
    ended.after_character(byte)
  }
}

pub spec fn Address.after_reference(self) -> Address {
  reference = @reference else return self
  (first, second) = reference.characters()
  is_parted = @is_parted and (@before.size > 0 or first is '/' | '\\')
  ended = Address { ..self, reference: none, is_parted }.after_character(first)
  if second is some(character) { ended.after_character(character) } else { ended }
}

pub spec fn Address.after_character(self, character: u8) -> Address {
  may_be_in_scheme = not @has_scheme and @before.size == 0
  if character is '\t' | '\n' | '\r' { return self }
  if character <= ' ' and may_be_in_scheme and @segment.size == 0 { return self }
  if character == ':' and may_be_in_scheme {
    return Address {
      ..self,
      has_scheme: true,
      segment: [],
      segment_has_blank: false,
      is_parted: false,
    }
  }

  if character is not '/' | '\\' | '?' | '#' {
    return Address { ..self, segment: longer_segment(@segment, character) }
  }

  before = @before + @segment + [if character == '\\' { '/' } else { character }]
  leaves_host = before == "//" and @is_parted
  was_steered = @was_steered or leaves_host or @climbs_by(@segment)
  Address { ..self, before, segment: [], segment_has_blank: false, was_steered }
}

// A browser takes `%2e` for a dot.
spec fn longer_segment(segment: [u8], character: u8) -> [u8] {
  at = segment.size - 2
  is_dot = at >= 0 and segment[at] == '%' and segment[at + 1] == '2' and character is 'e' | 'E'
  if is_dot { segment[..at] + ['.'] } else { segment + [character] }
}
