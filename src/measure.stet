// Works out how large a value is once it's escaped, for a page that has no room to keep it.

part of escape

import ./characters { size_of_first }
import ./link { Link }
import ./models/address { Address, reading_in_two_parts }

// Returns a size that the value is sure to reach once it's escaped, without escaping it.
pub fn least_size(value: [u8], escaping: Escaping, schemes: Schemes) -> Size {
  claim result <= escaped(value, escaping, schemes.names).size

  spec end = value.find_in_or_end(scheme_ends)
  proof a_link_is_escaped_in_two_parts(value, schemes.names)
  proof escaping_never_shortens(value)
  proof escaping_never_shortens(value.utf8_lossy().bytes)
  proof escaping_never_shortens(value[..end])
  proof escaping_never_shortens(value[end..])
  if escaping == :whole_link and is_blocked(value, schemes) {
    blocked_link.size
  } else {
    value.size
  }
}

// Returns the size of what `add_value` would write. If the value is in a link, that reads it. This
// takes little memory, however large the value is.
pub fn measure_value(edit link: Link?, value: [u8], escaping: Escaping, schemes: Schemes) -> Size {
  spec written = escaped(value, escaping, schemes.names)
  claim result == written.size
  claim has_read(old link, written, link)

  proof encodings_agree(value)
  proof a_link_is_escaped_in_two_parts(value, schemes.names)
  match escaping {
    :text => measure_in_runs(edit link, value, :html)
    :link_part => measure_in_runs(edit link, value, :percent(kept_in_part))
    :whole_link if is_blocked(value, schemes) => {
      if edit link is some(open) { open.add(blocked_link) }
      blocked_link.size
    }
    :whole_link => {
      end = value.find_in_or_end(scheme_ends)
      proof encodings_agree(value[..end])
      proof encodings_agree(value[end..])
      proof reading_in_two_parts(
        value[..end].flat_map(in_first_segment),
        value[end..].flat_map(in_whole_link),
      )
      head = measure_in_runs(edit link, value[..end], :percent(kept_in_first_segment))
      head + measure_in_runs(edit link, value[end..], :percent(kept_in_link))
    }
  }
}

// A way of escaping that treats each character alone, so that a value can be cut between any two.
type Encoding = html | percent(kept: AsciiSet)

const characters_per_run = 256

// A bound that shows that sizes can't overflow. A byte that isn't UTF-8 becomes the 3 of U+FFFD,
// and no escape is longer than the 6 of `&quot;`.
const most_growth = 3 * 6

// Escapes a few characters at a time, and keeps none of them.
fn measure_in_runs(edit link: Link?, value: [u8], encoding: Encoding) -> Size {
  claim result == written_as(value, encoding).size and result <= most_growth * value.size
  claim has_read(old link, written_as(value, encoding), link)

  spec var done: List<u8> = []
  var written = List<u8>(), at: Size = 0, size: Size = 0
  while at < value.size {
    decreases value.size - at
    invariant at <= value.size and size == done.size and size <= most_growth * at
    invariant done + written_as(value[at..], encoding) == written_as(value, encoding)
    invariant has_read(old link, done, link)

    run = value[at..at + size_of_first(value[at..], characters_per_run)]
    proof a_value_is_written_in_runs(value[at..], characters_per_run, encoding)
    written.clear()
    match encoding {
      :html => add_text(edit written, run)
      :percent(kept) => add_encoded(edit written, run, kept)
    }

    if edit link is some(open) { open.add(written) }
    proof reading_in_two_parts(done, written)
    spec done = done + written
    size += written.size
    at += run.size
  }

  size
}

// If there's a link, it has kept up with a browser that has read these bytes.
spec fn has_read(before: Link?, written: [u8], after: Link?) -> Bool {
  earlier = before else return after is none
  later = after else return false
  every address: Address {
    if earlier.describes(address) { later.describes(address.after(written)) }
  }
}
