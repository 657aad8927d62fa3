// A page that's being written, which can't outgrow its limit.

import ./browser { Piece }
import ./draft { OpenLink }
import ./escape { Escaping, add_value, blocked_link, is_escaped, least_size }
import ./escaped { escaped }
import ./link { Link }
import ./schemes { Schemes }
import ./values { RenderError }

// `link` is the one that's being written, if any. The last three fields are for proofs: `pieces`
// says which of the bytes were written for blanks, `blocked_pieces` is what that would be if the
// link were blocked, and `open_link` is what a browser has read of it.
pub type Page {
  pub readonly size_limit: u64,
  pub readonly bytes: List<u8> = [],
  link: Link? = none,
  link_start: Size = 0,
  pub readonly pieces: ProofOnly<List<Piece>> = proof_only([]),
  pub readonly blocked_pieces: ProofOnly<List<Piece>> = proof_only([]),
  pub readonly open_link: ProofOnly<OpenLink?> = proof_only(none),
}
  claim @bytes.size <= @size_limit
  claim @bytes == @pieces.flat_map(piece => piece.bytes)
  claim (@link is none) == (@open_link is none)
  claim if @link is some(link) and @open_link is some(open) {
    link.describes(open.address)
      and open.start == @link_start
      and @link_start <= @bytes.size
      and @blocked_pieces.flat_map(piece => piece.bytes)
        == @bytes[..@link_start] + blocked_link.bytes + @bytes[@link_start..]
  }

pub fn Page.new(size_limit: u64) -> Page { Page { size_limit } }

pub fn Page.add_markup(edit self, markup: [u8]) fails RenderError {
  claim @size_limit == old @size_limit
  claim if (old @bytes).size + markup.size > @size_limit {
    fails :too_large
  } else {
    succeeds and @bytes == old @bytes + markup
  }

  claim if succeeds {
    @pieces == old @pieces + [Piece { bytes: markup, is_blank: false }]
      and @blocked_pieces == old @blocked_pieces + [Piece { bytes: markup, is_blank: false }]
      and identical(@open_link, (old @open_link).map(open => open.after(markup)))
  }

  if u64(@bytes.size + markup.size) > @size_limit { fail :too_large }
  @bytes.extend(markup)
  if edit @link is some(link) { link.add(markup) }

  spec piece = Piece { bytes: markup, is_blank: false }
  @pieces = proof_only(@pieces + [piece])
  @blocked_pieces = proof_only(@blocked_pieces + [piece])
  @open_link = proof_only(@open_link.map(open => open.after(markup)))
}

// A page of plain text is slower if this isn't inlined.
pub inline fn Page.add_blank(edit self, value: [u8], escaping: Escaping, schemes: Schemes)
    fails RenderError {
  claim @size_limit == old @size_limit
  spec longer = old @bytes + escaped(value, escaping, schemes.names)
  claim if longer.size > @size_limit { fails :too_large } else { succeeds and @bytes == longer }
  claim if succeeds {
    written = escaped(value, escaping, schemes.names)
    @pieces == old @pieces + [Piece { bytes: written, is_blank: true }]
      and @blocked_pieces == old @blocked_pieces + [Piece { bytes: written, is_blank: true }]
      and identical(@open_link, (old @open_link).map(open => open.after_blank(written, escaping)))
      and is_escaped(written, escaping, schemes.names)
  }

  // Checking first keeps a huge value from taking the memory that the limit was meant to save.
  start = @bytes.size
  if u64(start + least_size(value, escaping, schemes)) > @size_limit { fail :too_large }

  add_value(edit @bytes, value, escaping, schemes)
  if u64(@bytes.size) > @size_limit {
    @bytes.truncate(start)
    fail :too_large
  }

  if edit @link is some(link) {
    link.add(@bytes[start..])
    link.add_seam()
    if escaping == :link_part { link.add_encoded_blank() }
  }

  spec piece = Piece { bytes: escaped(value, escaping, schemes.names), is_blank: true }
  @pieces = proof_only(@pieces + [piece])
  @blocked_pieces = proof_only(@blocked_pieces + [piece])
  @open_link = proof_only(@open_link.map(open => open.after_blank(piece.bytes, escaping)))
}

// Adds the two parts of a shortened blank.
pub fn Page.add_texts(edit self, texts: ([u8], [u8]), schemes: Schemes) fails RenderError {
  @add_blank(texts.0, :text, schemes)
  @add_blank(texts.1, :text, schemes)
}

// Notes that the template has a directive here.
pub fn Page.add_seam(edit self) {
  claim identical(@open_link, (old @open_link).map(open => open.after_seam()))

  if edit @link is some(link) { link.add_seam() }
  @open_link = proof_only(@open_link.map(open => open.after_seam()))
}

pub fn Page.begin_link(edit self) {
  claim @blocked_pieces == @pieces + [Piece { bytes: blocked_link.bytes, is_blank: false }]
  claim identical(@open_link, some(OpenLink { start: @bytes.size }))

  @link = Link.new()
  @link_start = @bytes.size
  @blocked_pieces = proof_only(@pieces + [Piece { bytes: blocked_link.bytes, is_blank: false }])
  @open_link = proof_only(some(OpenLink { start: @bytes.size }))
}

// Blocks the link if a value has steered it. All that was written stays, so a page only ever grows.
pub fn Page.end_link(edit self) fails RenderError {
  claim @size_limit == old @size_limit
  spec ended = if old @open_link is some(open) { open.ended(old @bytes) } else { old @bytes }

  claim if ended.size > @size_limit { fails :too_large } else { succeeds and @bytes == ended }
  claim if succeeds {
    @open_link is none
      and (@pieces == old @pieces
        or (old @open_link is not none and @pieces == old @blocked_pieces))
  }

  if @link is some(link) and link.is_steered() {
    if u64(@bytes.size + blocked_link.size) > @size_limit { fail :too_large }
    @bytes.replace_range(@link_start, @link_start, copy blocked_link.bytes)
    @pieces = @blocked_pieces
  }

  @link = none
  @open_link = proof_only(none)
}

pub fn Page.into_bytes(take self) -> List<u8> { @bytes }
