// Decodes character references such as `&#47;` in a link, as far as they can change where it leads.

// An `&` and what has followed it.
pub type Reference =
  | name(Letters)
  | no_digits(Radix)  // after &# or &#x
  | number(Radix, code: u8)
  | whole(character: u8)  // after its ;

type Radix = Int where it == 10 or it == 16

// No name that matters is longer than this.
data Letters { bytes: [u8; 7] = [0; 7], size: Size = 0 } where size <= 7

// It stands in for every character outside ASCII, as none of those means anything in a link.
const not_ascii: u8 = 128

pub fn Reference.new() -> Reference { :name(Letters {}) }

// Returns none if the byte is no part of the reference.
pub fn Reference.after(self, byte: u8) -> Reference? {
  match self {
    :name(letters) => {
      if byte == '#' and letters.size == 0 { return :no_digits(10) }
      if byte == ';' {
        return :whole(try character_named(letters.bytes[..letters.size]))
      }

      if not byte.is_letter() or letters.size == letters.bytes.size { return none }

      var bytes = letters.bytes
      bytes[letters.size] = byte
      :name(Letters { bytes, size: letters.size + 1 })
    }
    :no_digits(10) if byte is 'x' | 'X' => :no_digits(16)
    :no_digits(radix) => with_digit(radix, 0, byte)
    :number(_, code) if byte == ';' => :whole(character_numbered(code))
    :number(radix, code) => with_digit(radix, code, byte)
    :whole(_) => none
  }
}

// Returns the one or two characters that a browser reads for a reference that ends here. A name
// that doesn't matter counts as just its `&`.
pub fn Reference.characters(self) -> (u8, u8?) {
  match self {
    :name(_) => ('&', none)
    :no_digits(_) => ('&', '#')
    :number(_, code) => (character_numbered(code), none)
    :whole(character) => (character, none)
  }
}

fn with_digit(radix: Radix, code: u8, byte: u8) -> Reference? {
  longer = Int(code) * radix + Int(try byte.to_digit(radix))
  :number(radix, if longer < not_ascii { u8(longer) } else { not_ascii })
}

// A browser reads `&#0;` as U+FFFD.
fn character_numbered(code: u8) -> u8 {
  if code == 0 { not_ascii } else { code }
}

table character_named(name: [u8]) -> u8? {
  "Tab"     => '\t'
  "NewLine" => '\n'
  "num"     => '#'
  "percnt"  => '%'
  "period"  => '.'
  "colon"   => ':'
  "sol"     => '/'
  "quest"   => '?'
  "bsol"    => '\\'
  else      => none
}
