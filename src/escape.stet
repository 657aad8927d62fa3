// Writes a supplied value, which may be any bytes at all, in a form that suits its place in a page.

import ./schemes { Schemes }

pub type Escaping =
  | text        // in text, or in a quoted attribute that isn't a link
  | link_part   // after the start of a link, as a segment of its path or a value in its query
  | whole_link  // at the start of a link, where the value chooses the scheme

// What's written in place of a link whose scheme isn't approved. It leads nowhere.
const blocked_link = "#blocked"

const replacement_character = "\u{fffd}"

pub fn add_value(edit page: List<u8>, value: [u8], escaping: Escaping, schemes: Schemes) {
  match escaping {
    :text => add_text(edit page, value)
    :link_part => page.extend(value.percent_encode())
    :whole_link => add_link(edit page, value, schemes)
  }
}

// Returns a size that the value is sure to reach once it's escaped, without escaping it.
pub fn least_size(value: [u8], escaping: Escaping, schemes: Schemes) -> Size {
  if escaping == :whole_link and is_blocked(value, schemes) {
    blocked_link.size
  } else {
    value.size
  }
}

fn add_text(edit page: List<u8>, value: [u8]) {
  if value.utf8() is some(text) {
    add_valid_text(edit page, text)
  } else {
    add_valid_text(edit page, value.utf8_lossy())
  }
}

const special_in_text =
  ascii_set_where(byte => byte is '<' | '>' | '&' | '"' | '\'' | 0..=8 | 11..=31 | 127)

fn add_valid_text(edit page: List<u8>, text: [u8]) {
  var at = 0
  while at < text.size {
    next = at + text[at..].find_in_or_end(special_in_text)
    page.extend(text[at..next])
    if next == text.size { return }

    page.extend(text_in_place_of(text[next]))
    at = next + 1
  }
}

table text_in_place_of(special: u8) -> Str {
  '<'  => "&lt;"
  '>'  => "&gt;"
  '&'  => "&amp;"
  '"'  => "&quot;"
  '\'' => "&#39;"
  '\r' => "&#13;"  // A browser would read a bare one as a line feed.
  else => replacement_character
}

// A browser looks for a scheme's colon only as far as the first of the other three.
const scheme_ends = ascii_set(":/?#")

// The bytes that mean the same in a link and in a quoted attribute. `%` is among them, since a
// whole link comes with its parts already encoded.
const plain_in_link = ascii_set_where(
  byte => byte is 'a'..='z' | 'A'..='Z' | '0'..='9' | '-' | '.' | '_' | '~' | '%' | ':' | '/' | '?'
    | '#' | '[' | ']' | '@' | '!' | '$' | '(' | ')' | '*' | '+' | ',' | ';' | '='
)

fn is_blocked(link: [u8], schemes: Schemes) -> Bool {
  end = link.find_in_or_end(scheme_ends)
  link.get(end) == ':' and not schemes.approves(link[..end])
}

fn add_link(edit page: List<u8>, link: [u8], schemes: Schemes) {
  if is_blocked(link, schemes) { return page.extend(blocked_link) }

  end = link.find_in_or_end(scheme_ends)
  for at, byte in link {
    if plain_in_link.has(byte) {
      page.push(byte)
    } else if byte == '&' and at > end {
      // Only here can it be part of a query, where it has to stay an ampersand.
      page.extend("&amp;")
    } else {
      page.extend(['%', hex_digit(byte >> 4), hex_digit(byte & 15)])
    }
  }
}

fn hex_digit(nibble: u8) -> u8 {
  require nibble < 16

  if nibble < 10 { '0' + nibble } else { 'A' + (nibble - 10) }
}
