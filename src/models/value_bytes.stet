// A model of exactly what's written for a value, a byte at a time. It's only for proofs, and shares
// nothing with escape.stet but the names of the three escapings.

part proofs/value_bytes

import /src/escape { Escaping }

pub spec fn escaped(value: [u8], escaping: Escaping, approved: [List<u8>]) -> [u8] {
  match escaping {
    :text => value.utf8_lossy().bytes.flat_map(in_text)
    :link_part => value.flat_map(in_link_part)
    :whole_link => {
      if value.starts_with("//") { return "#blocked" }

      end = value.find_where(byte => byte is ':' | '/' | '?' | '#') else value.size
      if value.get(end) == ':' and not approved.has(value[..end].lower_ascii()) {
        return "#blocked"
      }

      value[..end].flat_map(in_first_segment) + value[end..].flat_map(in_whole_link)
    }
  }
}

// What a shortened blank keeps of a text, and what it puts after that.
pub spec fn shortened(text: [u8], max: Int) -> ([u8], [u8]) {
  if first_characters(text, max) == text {
    (text, "")
  } else {
    (first_characters(text, max - 1), "…")
  }
}

pub spec fn first_characters(text: [u8], count: Int) -> [u8] {
  claim min(count, text.size) <= result.size <= text.size and result == text[..result.size]

  if count <= 0 or text.size == 0 { return [] }

  size = utf8_first_size(text)
  text[..size] + first_characters(text[size..], count - 1)
}

pub spec fn in_text(byte: u8) -> List<u8> {
  match byte {
    '<' => "&lt;"
    '>' => "&gt;"
    '&' => "&amp;"
    '"' => "&quot;"
    '\'' => "&#39;"
    '\r' => "&#13;"
    '\t' | '\n' => [byte]
    0..=31 | 127 => "\u{fffd}"
    else => [byte]
  }
}

pub spec fn in_link_part(byte: u8) -> List<u8> {
  if byte is 'a'..='z' | 'A'..='Z' | '0'..='9' | '-' | '.' | '_' | '~' { return [byte] }
  ['%', "0123456789ABCDEF".bytes[byte / 16], "0123456789ABCDEF".bytes[byte % 16]]
}

pub spec fn in_first_segment(byte: u8) -> List<u8> {
  match byte {
    ':' | '/' | '?' | '#' | '[' | ']' | '@' | '%' => [byte]
    '!' | '$' | '(' | ')' | '*' | '+' | ',' | ';' | '=' => [byte]
    else => in_link_part(byte)
  }
}

pub spec fn in_whole_link(byte: u8) -> List<u8> {
  if byte == '&' { "&amp;" } else { in_first_segment(byte) }
}
