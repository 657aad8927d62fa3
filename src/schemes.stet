// The schemes that a link with a blank in it may have.

const scheme_bytes =
  ascii_set_where(byte => byte is 'a'..='z' | 'A'..='Z' | '0'..='9' | '+' | '-' | '.')

// The names are in lower case, without their colons.
pub type Schemes { pub readonly names: List<List<u8>> }
  // A blank in one of these links would be inside a script.
  claim every name in @names {
    name != "javascript" and name != "vbscript" and name != "data"
  }
  claim every name in @names {
    every byte in name { scheme_bytes.has(byte) }
  }

pub spec fn Schemes.are(self, given: [[u8]]) -> Bool {
  @names.size == given.size and every i in 0..given.size { @names[i] == given[i].lower_ascii() }
}

// Returns none if a name isn't a scheme, or is one whose links can hold scripts.
pub fn Schemes.of(names: [[u8]]) -> Schemes? {
  claim if result is some(schemes) { schemes.are(names) }

  var approved = List<List<u8>>()
  for name in names {
    if not (try name.first()).is_letter() or name.skip(0, scheme_bytes) < name.size { return none }

    lower = name.lower_ascii()
    if lower == "javascript" or lower == "vbscript" or lower == "data" { return none }
    approved.push(lower)
  }

  Schemes { names: approved }
}

pub fn Schemes.approves(self, scheme: [u8]) -> Bool {
  claim result == @names.has(scheme.lower_ascii())
  claim if result {
    every byte in scheme { scheme_bytes.has(byte) }
  }

  @names.any(name => name.size == scheme.size and name == scheme.lower_ascii())
}
