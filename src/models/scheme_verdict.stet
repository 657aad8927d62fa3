// A model of what it means for a link to have an approved scheme. It's only for proofs.

pub spec type Verdict =
  | undecided  // It has no scheme so far, but more bytes could give it one.
  | safe       // It's relative or has an approved scheme, whatever follows.
  | unsafe

// Judges a link as it's written in an attribute. This is stricter than a browser, which ignores
// some spaces and takes only certain bytes as a scheme. Here a scheme is all that comes before a
// colon, and an `&` counts against a link, as it could begin a character reference.
pub spec fn verdict(link: [u8], approved: [List<u8>]) -> Verdict {
  opaque

  at = link.find_where(decides) else return :undecided
  if link[at] is '/' | '?' | '#' { return :safe }
  if link[at] == ':' and approved.has(link[..at].lower_ascii()) { :safe } else { :unsafe }
}

pub spec fn decides(byte: u8) -> Bool { byte is ':' | '/' | '?' | '#' | '&' }

pub proof fn first_deciding_byte_settles(link: [u8], at: Int, approved: [List<u8>]) {
  require 0 <= at < link.size, decides(link[at]), every i in 0..at { not decides(link[i]) }
  claim verdict(link, approved) != :undecided
  claim (verdict(link, approved) == :safe)
    == (link[at] is '/' | '?' | '#' or (link[at] == ':' and approved.has(link[..at].lower_ascii())))
}

pub proof fn undecided_until_a_byte_decides(link: [u8], approved: [List<u8>]) {
  claim (verdict(link, approved) == :undecided) == every byte in link { not decides(byte) }
}

pub proof fn a_verdict_is_final(link: [u8], more: [u8], approved: [List<u8>]) {
  claim if verdict(link, approved) != :undecided {
    verdict(link + more, approved) == verdict(link, approved)
  }
}

// What one more byte does to a link's verdict.
pub proof fn verdict_after(link: [u8], byte: u8, approved: [List<u8>]) {
  about verdict(link + [byte], approved)
  claim verdict(link + [byte], approved)
    == if verdict(link, approved) != :undecided {
      verdict(link, approved)
    } else if not decides(byte) {
      :undecided
    } else if byte is '/' | '?' | '#' or (byte == ':' and approved.has(link.lower_ascii())) {
      :safe
    } else {
      :unsafe
    }
}
