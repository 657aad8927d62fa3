// Why the code's runs and sets of bytes write what models/value_bytes.stet does a byte at a time.

part of escape

import /src/models/value_bytes {
  a_text_splits_between_characters, first_characters, in_first_segment, in_link_part, in_whole_link,
}

spec fn encoded(byte: u8, kept: AsciiSet) -> List<u8> {
  if not kept.has(byte) { return ['%', hex_digit(byte >> 4), hex_digit(byte & 15)] }
  if byte == '&' { "&amp;" } else { [byte] }
}

proof fn encodings_agree(bytes: [u8]) {
  claim bytes.flat_map(byte => encoded(byte, kept_in_part)) == bytes.flat_map(in_link_part)
  claim bytes.flat_map(byte => encoded(byte, kept_in_link)) == bytes.flat_map(in_whole_link)
  claim bytes.flat_map(byte => encoded(byte, kept_in_first_segment))
    == bytes.flat_map(in_first_segment)
}

proof fn plain_text_is_kept(run: [u8]) {
  require every byte in run { not special_in_text.has(byte) }
  claim run.flat_map(in_text) == run
}

proof fn a_scheme_is_kept(scheme: [u8]) {
  require every byte in scheme { byte is 'a'..='z' | 'A'..='Z' | '0'..='9' | '+' | '-' | '.' }
  claim scheme.flat_map(in_first_segment) == scheme
}

proof fn escaping_never_shortens(bytes: [u8]) {
  claim bytes.flat_map(in_text).size >= bytes.size
  claim bytes.flat_map(in_link_part).size >= bytes.size
  claim bytes.flat_map(in_first_segment).size >= bytes.size
  claim bytes.flat_map(in_whole_link).size >= bytes.size
}

proof fn a_link_is_escaped_in_two_parts(link: [u8], approved: [List<u8>]) {
  spec end = link.find_in_or_end(scheme_ends)
  claim escaped(link, :whole_link, approved)
    == if link.starts_with("//")
        or (link.get(end) == ':' and not approved.has(link[..end].lower_ascii())) {
          blocked_link.bytes
        } else {
          link[..end].flat_map(in_first_segment) + link[end..].flat_map(in_whole_link)
        }
}

spec fn written_as(value: [u8], encoding: Encoding) -> [u8] {
  match encoding {
    :html => value.utf8_lossy().bytes.flat_map(in_text)
    :percent(kept) => value.flat_map(byte => encoded(byte, kept))
  }
}

proof fn a_value_is_written_in_runs(value: [u8], count: Int, encoding: Encoding) {
  spec run = first_characters(value, count)
  claim written_as(value, encoding)
    == written_as(run, encoding) + written_as(value[run.size..], encoding)
  claim written_as(run, encoding).size <= most_growth * run.size

  if encoding is :percent(kept) {
    escapes_are_short(run, kept)
  } else {
    a_text_splits_between_characters(value, count)
    escapes_are_short(run.utf8_lossy().bytes, kept_in_part)
  }
}

proof fn escapes_are_short(bytes: [u8], kept: AsciiSet) {
  claim bytes.flat_map(in_text).size <= 6 * bytes.size
  claim bytes.flat_map(byte => encoded(byte, kept)).size <= 6 * bytes.size
}

// This covers every value, whether it's written or only measured.
pub proof fn any_value_is_escaped(value: [u8], escaping: Escaping, schemes: Schemes) {
  spec written = escaped(value, escaping, schemes.names)
  claim is_escaped(written, escaping, schemes.names)

  match escaping {
    :text => escapes_are_inert(value.utf8_lossy().bytes)
    :link_part => escapes_are_inert(value)
    :whole_link => {
      end = value.find_in_or_end(scheme_ends)
      a_link_is_escaped_in_two_parts(value, schemes.names)
      escapes_are_inert(value[..end])
      escapes_are_inert(value[end..])
      head = value[..end].flat_map(in_first_segment)
      a_first_segment_decides_nothing(value[..end])
      if written == blocked_link.bytes {
        first_deciding_byte_settles(written, 0, schemes.names)
      } else if end == value.size {
        undecided_until_a_byte_decides(written, schemes.names)
      } else {
        if value[end] == ':' { a_scheme_is_kept(value[..end]) }
        flat_map_join([value[end]], value[end + 1..], in_whole_link)
        prove value[end..].flat_map(in_whole_link)
          == [value[end]] + value[end + 1..].flat_map(in_whole_link)
        first_deciding_byte_settles(written, head.size, schemes.names)
      }
    }
  }
}

proof fn escapes_are_inert(bytes: [u8]) {
  claim every byte in bytes.flat_map(in_text) { is_inert(byte) }
  claim every byte in bytes.flat_map(in_link_part) { is_inert(byte) and not decides(byte) }
  claim every byte in bytes.flat_map(in_first_segment) { is_inert(byte) }
  claim every byte in bytes.flat_map(in_whole_link) { is_inert(byte) }
}

proof fn a_first_segment_decides_nothing(segment: [u8]) {
  require every byte in segment { not scheme_ends.has(byte) }
  claim every byte in segment.flat_map(in_first_segment) { not decides(byte) }
}
