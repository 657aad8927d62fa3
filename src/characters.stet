// Finds the characters of a value where it lies, so that a huge one is never copied or read to its
// end. A malformed character is the run of bytes that becomes one U+FFFD.

import ./models/value_bytes { first_characters, shortened }

// In characters.
pub type Length = Int where it >= 1

// Returns what's kept of a text that may have `max` characters, and the `…` that follows, if any.
pub fn shorten(text: [u8], max: Length) -> ([u8], [u8]) {
  claim result == shortened(text, max)

  if text.size <= max or size_of_first(text, max) == text.size { return (text, "") }
  (text[..size_of_first(text, max - 1)], "…")
}

// Returns how many bytes the first `count` characters take up.
pub fn size_of_first(text: [u8], count: Int) -> Size {
  claim result <= text.size and text[..result] == first_characters(text, count)

  var at: Size = 0, left = count
  while left > 0 and at < text.size {
    invariant text[..at] + first_characters(text[at..], left) == first_characters(text, count)

    at += character_size(text[at..])
    left -= 1
  }

  at
}

// Returns the size of the first character. A malformed one has as many bytes as could begin a
// well-formed one, and at least one.
fn character_size(text: [u8]) -> Size {
  require text.size > 0
  claim result == utf8_first_size(text)

  if text[0] < 0xc2 or text[0] > 0xf4 { return 1 }
  if text.decode_char(0) is some((_, size)) { return size }

  second = text.get(1) else return 1
  if not can_follow(text[0], second) { return 1 }
  if text.get(2) is some(0x80..=0xbf) { 3 } else { 2 }
}

// The first four rows are overlong forms, surrogates and what's past U+10FFFF.
table can_follow(lead: u8, second: u8) -> Bool {
  0xe0 | 0x80..=0x9f => false
  0xf0 | 0x80..=0x8f => false
  0xed | 0xa0..=0xbf => false
  0xf4 | 0x90..=0xbf => false
  _    | 0x80..=0xbf => true
  _    | _           => false
}
