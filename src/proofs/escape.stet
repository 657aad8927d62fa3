// Why the code's runs and sets of bytes write what escaped.stet does a byte at a time.

part of escape

import /src/escaped { in_first_segment, in_link_part, in_whole_link }

spec fn encoded(byte: u8, kept: AsciiSet) -> List<u8> {
  if not kept.has(byte) { return ['%', hex_digit(byte >> 4), hex_digit(byte & 15)] }
  if byte == '&' { "&amp;" } else { [byte] }
}

spec fn is_encoding_of(byte: u8, bytes: [u8], kept: AsciiSet) -> Bool {
  (kept.has(byte) and bytes.has(byte)) or byte is '%' | ';' | '0'..='9' | 'A'..='F' | 'a'..='z'
}

proof fn encodings_agree(bytes: [u8]) {
  claim bytes.flat_map(byte => encoded(byte, kept_in_part)) == bytes.flat_map(in_link_part)
  claim bytes.flat_map(byte => encoded(byte, kept_in_link)) == bytes.flat_map(in_whole_link)
  claim bytes.flat_map(byte => encoded(byte, kept_in_first_segment))
    == bytes.flat_map(in_first_segment)
}

proof fn plain_text_is_kept(run: [u8]) {
  require every byte in run { not special_in_text.has(byte) }
  claim run.flat_map(in_text) == run
}

proof fn a_scheme_is_kept(scheme: [u8]) {
  require every byte in scheme { byte is 'a'..='z' | 'A'..='Z' | '0'..='9' | '+' | '-' | '.' }
  claim scheme.flat_map(in_first_segment) == scheme
}

proof fn escaping_never_shortens(bytes: [u8]) {
  claim bytes.flat_map(in_text).size >= bytes.size
  claim bytes.flat_map(in_link_part).size >= bytes.size
  claim bytes.flat_map(in_first_segment).size >= bytes.size
  claim bytes.flat_map(in_whole_link).size >= bytes.size
}

proof fn a_link_is_escaped_in_two_parts(link: [u8], approved: [List<u8>]) {
  spec end = link.find_in_or_end(scheme_ends)
  claim escaped(link, :whole_link, approved)
    == if link.starts_with("//")
        or (link.get(end) == ':' and not approved.has(link[..end].lower_ascii())) {
          blocked_link.bytes
        } else {
          link[..end].flat_map(in_first_segment) + link[end..].flat_map(in_whole_link)
        }
}
