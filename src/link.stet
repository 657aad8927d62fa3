// Follows a link as it's written to a page, to learn whether a value has steered it to another
// host or out of its path.
//
// A seam is a point in a link where the template has a blank or a directive. The author didn't
// write the bytes on either side of it together, so two slashes that meet there are said to be
// parted.

part proofs/link

import ./references { Reference }

// `reference` is a character reference that hasn't ended yet.
pub type Link { route: Route = Route {}, reference: Reference? = none }

// Where the link's characters have led so far.
data Route {
  part: Part = :first_segment,
  segment: Segment = :empty,
  segment_has_blank: Bool = false,
  has_scheme: Bool = false,
  is_parted: Bool = false,  // by a seam, after a slash that only a scheme precedes
}

// The first three come after any scheme.
type Part =
  | first_segment
  | after_slash  // after one slash, and nothing before it
  | host         // after two
  | path
  | past_path
  | steered

// The latest segment, as far as it may yet come to `.` or `..`. A dot may be spelled `%2e`.
type Segment =
  | empty
  | percent
  | percent_2
  | dot
  | dot_percent
  | dot_percent_2
  | two_dots
  | dots_and_spaces  // A browser trims the spaces if they end the link.
  | name

const may_end_name = ascii_set(`/\?#:&`)

pub fn Link.new() -> Link { Link {} }

// Reads some bytes of the page.
pub fn Link.add(edit self, bytes: [u8]) {
  claim every address: Address {
    if (old self).describes(address) { @describes(address.after(bytes)) }
  }

  var at = 0
  while at < bytes.size {
    decreases bytes.size - at

    // The link keeps up with a browser that reads every byte.
    invariant every address: Address {
      if (old self).describes(address) { @describes(address.after(bytes[..at])) }
    }

    end = at + @count_ignored(bytes[at..])
    prove every address: Address {
      if (old self).describes(address) { @describes(address.after(bytes[..end])) }
    } by {
      ignored_bytes_change_nothing(self, address, bytes, at, end)
    }

    if end == bytes.size { return }

    @add_byte(bytes[end])
    at = end + 1
  }
}

// Notes that there's a seam here.
pub fn Link.add_seam(edit self) {
  claim every address: Address {
    if (old self).describes(address) { @describes(address.after_seam()) }
  }

  // An unfinished reference may turn out to be the first slash.
  is_after_slash =
    @route.part == :after_slash or (@route.part == :first_segment and @reference is not none)
  if is_after_slash and @route.segment == :empty { @route.is_parted = true }
}

// Notes that a blank here was percent-encoded.
pub fn Link.add_encoded_blank(edit self) {
  claim every address: Address {
    if (old self).describes(address) { @describes(address.after_encoded_blank()) }
  }

  @route.segment_has_blank = true
}

// Judges a link that ends here.
pub fn Link.is_steered(self) -> Bool {
  claim every address: Address {
    if @describes(address) { result == address.is_steered() }
  }

  var ended = self
  ended.end_reference()
  route = ended.route
  route.part == :steered
    or (route.may_climb() and route.segment is :dot | :two_dots | :dots_and_spaces)
}

// Returns how many bytes can be skipped, which is most of a link.
fn Link.count_ignored(self, bytes: [u8]) -> Size {
  if @route.is_settled() { return bytes.size }
  if @route.segment == :name and @reference is none {
    bytes.find_in_or_end(may_end_name)
  } else {
    0
  }
}

fn Link.add_byte(edit self, byte: u8) {
  require not @route.is_settled()
  claim every address: Address {
    if (old self).describes(address) { @describes(address.after_byte(byte)) }
  }

  if @reference is some(reference) and reference.after(byte) is some(longer) {
    @reference = longer
    if byte == ';' { @end_reference() }
    return
  }

  @end_reference()
  if byte == '&' { @reference = Reference.new() } else { @route = @route.after(byte) }
}

fn Link.end_reference(edit self) {
  claim every address: Address {
    if (old self).describes(address) { @describes(address.after_reference()) }
  }

  reference = @reference.take() else return
  (first, second) = reference.characters()
  if @route.part == :first_segment and first is not '/' | '\\' { @route.is_parted = false }
  @route = @route.after(first)
  if second is some(character) { @route = @route.after(character) }
}

fn Route.is_settled(self) -> Bool { @part is :past_path | :steered }

fn Route.may_climb(self) -> Bool {
  @segment_has_blank and @part is :first_segment | :after_slash | :path
}

// A browser drops tabs and line breaks, and spaces at the start. It takes a backslash for a slash.
fn Route.after(self, character: u8) -> Route {
  claim if @is_settled() { result == self }
  claim every address: Address {
    if @describes(address) { result.describes(address.after_character(character)) }
  }

  if @is_settled() or character is '\t' | '\n' | '\r' { return self }
  if @part == :first_segment and not @has_scheme {
    if character <= ' ' and @segment == :empty { return self }
    if character == ':' { return Route { has_scheme: true } }
  }

  if character is not '/' | '\\' | '?' | '#' {
    return Route { ..self, segment: segment_after(@segment, character) }
  }

  if @may_climb() and @segment is :dot | :two_dots { return Route { part: :steered } }
  if character is '?' | '#' { return Route { part: :past_path } }

  part: Part = match (@part, @segment) {
    (:first_segment, :empty) => :after_slash
    (:after_slash, :empty) => if @is_parted { :steered } else { :host }
    else => :path
  }

  Route { ..self, part, segment: :empty, segment_has_blank: false }
}

table segment_after(segment: Segment, character: u8) -> Segment {
  :empty                                | '.'        => :dot
  :empty                                | '%'        => :percent
  :percent                              | '2'        => :percent_2
  :percent_2                            | 'e' or 'E' => :dot
  :dot                                  | '.'        => :two_dots
  :dot                                  | '%'        => :dot_percent
  :dot_percent                          | '2'        => :dot_percent_2
  :dot_percent_2                        | 'e' or 'E' => :two_dots
  :dot or :two_dots or :dots_and_spaces | 0..=32     => :dots_and_spaces
  _                                     | _          => :name
}
