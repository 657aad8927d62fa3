// Writes a supplied value, which may be any bytes at all, in a form that suits its place in a page.

part measure, proofs/escape

import ./models/scheme_verdict {
  decides, first_deciding_byte_settles, undecided_until_a_byte_decides, verdict,
}
import ./models/value_bytes { escaped, in_text }
import ./schemes { Schemes }

pub type Escaping =
  | text        // in text, or in a quoted attribute that isn't a link
  | link_part   // after the start of a link, as a segment of its path or a value in its query
  | whole_link  // at the start of a link, where the value chooses the scheme

// It takes the place of a whole-link value that names a host or a scheme without our approval, and
// goes in front of a link that a value has steered. Either link then leads to the page itself.
pub const blocked_link = "#blocked"

const replacement_character = "\u{fffd}"

pub spec fn is_inert(byte: u8) -> Bool { byte is not '<' | '>' | '"' | '\'' }

// What each escaping promises of the bytes that it writes.
pub spec fn is_escaped(bytes: [u8], escaping: Escaping, approved: [List<u8>]) -> Bool {
  (every byte in bytes { is_inert(byte) }) and match escaping {
    :text => true
    :link_part => every byte in bytes { not decides(byte) }
    :whole_link => verdict(bytes, approved) != :unsafe
  }
}

// A page of plain text is slower if this and the two that write text aren't inlined.
pub inline fn add_value(edit page: List<u8>, value: [u8], escaping: Escaping, schemes: Schemes) {
  claim page == old page + escaped(value, escaping, schemes.names)

  proof encodings_agree(value)
  match escaping {
    :text => add_text(edit page, value)
    :link_part => add_encoded(edit page, value, kept_in_part)
    :whole_link => add_link(edit page, value, schemes)
  }
}

inline fn add_text(edit page: List<u8>, value: [u8]) {
  if value.utf8() is some(text) {
    add_valid_text(edit page, text)
  } else {
    add_valid_text(edit page, value.utf8_lossy())
  }
}

const special_in_text =
  ascii_set_where(byte => byte is '<' | '>' | '&' | '"' | '\'' | 0..=8 | 11..=31 | 127)

inline fn add_valid_text(edit page: List<u8>, text: [u8]) {
  claim page == old page + text.flat_map(in_text)

  var at = 0
  while at < text.size {
    invariant page == old page + text[..at].flat_map(in_text)

    next = at + text[at..].find_in_or_end(special_in_text)
    page.extend(text[at..next])
    proof plain_text_is_kept(text[at..next])
    prove page == old page + text[..next].flat_map(in_text)
    if next == text.size { return }

    page.extend(text_in_place_of(text[next]))
    at = next + 1
  }
}

table text_in_place_of(special: u8) -> Str {
  '<'  => "&lt;"
  '>'  => "&gt;"
  '&'  => "&amp;"
  '"'  => "&quot;"
  '\'' => "&#39;"
  '\r' => "&#13;"  // A browser would read a bare one as a line feed.
  else => replacement_character
}

// A browser looks for a scheme's colon only as far as the first of the other three.
const scheme_ends = ascii_set(":/?#")

const kept_in_part =
  ascii_set_where(byte => byte is 'a'..='z' | 'A'..='Z' | '0'..='9' | '-' | '.' | '_' | '~')

// `%` is kept, since a whole link comes with its parts already encoded.
const kept_in_link =
  ascii_set_where(byte => kept_in_part.has(byte) or ":/?#[]@!$&()*+,;=%".has(byte))

// Before the first `/`, `?` or `#`, an `&` is no part of a query.
const kept_in_first_segment = kept_in_link.without("&")

fn is_blocked(link: [u8], schemes: Schemes) -> Bool {
  if link.starts_with("//") { return true }

  end = link.find_in_or_end(scheme_ends)
  link.get(end) == ':' and not schemes.approves(link[..end])
}

fn add_link(edit page: List<u8>, link: [u8], schemes: Schemes) {
  claim page == old page + escaped(link, :whole_link, schemes.names)

  proof a_link_is_escaped_in_two_parts(link, schemes.names)
  if is_blocked(link, schemes) {
    page.extend(blocked_link)
    return
  }

  end = link.find_in_or_end(scheme_ends)
  if link.get(end) == ':' {
    page.extend(link[..end])
    proof a_scheme_is_kept(link[..end])
  } else {
    add_encoded(edit page, link[..end], kept_in_first_segment)
    proof encodings_agree(link[..end])
  }

  prove page == old page + link[..end].flat_map(in_first_segment)
  if end == link.size { return }

  page.push(link[end])
  add_encoded(edit page, link[end + 1..], kept_in_link)
  proof encodings_agree(link[end + 1..])
  proof flat_map_join([link[end]], link[end + 1..], in_whole_link)
  prove link[end..].flat_map(in_whole_link) == [link[end]] + link[end + 1..].flat_map(in_whole_link)
}

// Writes each byte that isn't in `kept` as `%XX`.
fn add_encoded(edit page: List<u8>, bytes: [u8], kept: AsciiSet) {
  claim page == old page + bytes.flat_map(byte => encoded(byte, kept))

  for byte in bytes {
    if not kept.has(byte) {
      page.extend(['%', hex_digit(byte >> 4), hex_digit(byte & 15)])
    } else if byte == '&' {
      page.extend("&amp;")
    } else {
      page.push(byte)
    }
  }
}

fn hex_digit(nibble: u8) -> u8 {
  require nibble < 16

  if nibble < 10 { '0' + nibble } else { 'A' + (nibble - 10) }
}
