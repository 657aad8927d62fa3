// Why a text's characters can be counted before it's made valid UTF-8.

part of value_bytes

// What's shown of a text is all of it if it has no more than `max` characters. Otherwise it's the
// first `max - 1` of them, with none split, and then `…`.
pub proof fn shortening_goes_by_characters(text: [u8], max: Int) {
  require max >= 1

  spec whole = text.utf8_lossy().bytes
  spec kept = shortened(text, max).0.utf8_lossy().bytes
  spec ending = shortened(text, max).1
  claim if whole.char_count() <= max {
    kept == whole and ending == ""
  } else {
    kept.is_prefix_of(whole) and kept.char_count() == max - 1 and ending == "…"
  }

  a_text_splits_between_characters(text, max)
  first_characters_are_counted(text, max)
  first_characters_are_counted(text, max - 1)
}

pub proof fn a_text_splits_between_characters(text: [u8], count: Int) {
  decreases text.size

  spec start = first_characters(text, count)
  claim text.utf8_lossy().bytes == start.utf8_lossy().bytes + text[start.size..].utf8_lossy().bytes

  if count > 0 and text.size > 0 {
    size = utf8_first_size(text)
    a_text_splits_between_characters(text[size..], count - 1)
    a_first_character_ignores_the_rest(text, start.size)
    utf8_lossy_step(text)
  }
}

proof fn first_characters_are_counted(text: [u8], count: Int) {
  require count >= 0
  decreases text.size

  spec start = first_characters(text, count)
  claim start.utf8_lossy().bytes.char_count() == min(count, text.utf8_lossy().bytes.char_count())
  claim (start.size == text.size) == (text.utf8_lossy().bytes.char_count() <= count)

  if text.size > 0 { a_first_character_counts_as_one(text) }
  if count > 0 and text.size > 0 {
    size = utf8_first_size(text)
    first_characters_are_counted(text[size..], count - 1)
    a_first_character_ignores_the_rest(text, start.size)
  }
}

proof fn a_first_character_ignores_the_rest(text: [u8], end: Int) {
  require text.size > 0, utf8_first_size(text) <= end <= text.size
  claim utf8_first_size(text[..end]) == utf8_first_size(text)
  claim utf8_whole(text[..end], 0) == utf8_whole(text, 0)
}

proof fn a_first_character_counts_as_one(text: [u8]) {
  require text.size > 0

  spec rest = text[utf8_first_size(text)..].utf8_lossy().bytes
  claim text.utf8_lossy().bytes.char_count() == 1 + rest.char_count()

  first = if utf8_whole(text, 0) { text[..utf8_first_size(text)] } else { "\u{fffd}".bytes }
  utf8_lossy_step(text)
  prove first.char_count() == 1
}
