// Follows a link as it's written to a page, to learn whether a value has steered it to another
// host.

part proofs/link

import ./references { Reference }

// `reference` is a character reference that hasn't ended yet.
pub type Link { route: Route = Route {}, reference: Reference? = none }

// Where the link's characters have led so far.
data Route { part: Part = :start }

type Part =
  | start
  | after_slash
  | after_parted_slash  // the same, with a blank or a directive since
  | harmless            // whatever follows
  | steered

pub fn Link.new() -> Link { Link {} }

// Reads some bytes of the page.
pub fn Link.add(edit self, bytes: [u8]) {
  claim every address: Address {
    if (old self).describes(address) { @describes(address.after(bytes)) }
  }

  for at, byte in bytes {
    invariant every address: Address {
      if (old self).describes(address) { @describes(address.after(bytes[..at])) }
    }

    if @route.is_settled() {
      prove every address: Address {
        if (old self).describes(address) { @describes(address.after(bytes)) }
      } by {
        a_settled_route_ignores_bytes(@route, address, bytes, at)
      }

      return
    }

    @add_byte(byte)
  }
}

// Notes that the template has a blank or a directive here.
pub fn Link.add_seam(edit self) {
  claim every address: Address {
    if (old self).describes(address) { @describes(address.after_seam()) }
  }

  if @route.part == :after_slash { @route.part = :after_parted_slash }
}

// Judges a link that ends here.
pub fn Link.is_steered(self) -> Bool {
  claim every address: Address {
    if @describes(address) { result == address.is_steered() }
  }

  var ended = self
  ended.end_reference()
  ended.route.part == :steered
}

fn Link.add_byte(edit self, byte: u8) {
  require not @route.is_settled()
  claim every address: Address {
    if (old self).describes(address) { @describes(address.after_byte(byte)) }
  }

  if @reference is some(reference) and reference.after(byte) is some(longer) {
    @reference = longer
    if byte == ';' { @end_reference() }
    return
  }

  @end_reference()
  if byte == '&' { @reference = Reference.new() } else { @route = @route.after(byte) }
}

fn Link.end_reference(edit self) {
  claim every address: Address {
    if (old self).describes(address) { @describes(address.after_reference()) }
  }

  reference = @reference.take() else return
  (first, second) = reference.characters()
  @route = @route.after(first)
  if second is some(character) { @route = @route.after(character) }
}

fn Route.is_settled(self) -> Bool { @part is :harmless | :steered }

// A browser drops tabs and line breaks, and spaces at the start. It takes a backslash for a slash.
fn Route.after(self, character: u8) -> Route {
  claim if @is_settled() { result == self }
  claim every address: Address {
    if @describes(address) { result.describes(address.after_character(character)) }
  }

  if @is_settled() or character is '\t' | '\n' | '\r' { return self }
  if character <= ' ' and @part == :start { return self }
  if character is not '/' | '\\' { return Route { part: :harmless } }

  Route {
    part: match @part {
      :start => :after_slash
      :after_parted_slash => :steered
      else => :harmless
    },
  }
}
