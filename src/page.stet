// A page that's being written, which can't outgrow its limit.

import ./browser { Piece }
import ./escape { Escaping, add_value, is_escaped, least_size }
import ./escaped { escaped }
import ./schemes { Schemes }
import ./values { RenderError }

// `pieces` tells proofs which of the bytes were written for blanks.
pub type Page {
  pub readonly size_limit: u64,
  pub readonly bytes: List<u8> = [],
  pub readonly pieces: ProofOnly<List<Piece>> = proof_only([]),
}
  claim @bytes.size <= @size_limit
  claim @bytes == @pieces.flat_map(piece => piece.bytes)

pub fn Page.new(size_limit: u64) -> Page { Page { size_limit } }

pub fn Page.add_markup(edit self, markup: [u8]) fails RenderError {
  claim @size_limit == old @size_limit
  claim if (old @bytes).size + markup.size > @size_limit {
    fails :too_large
  } else {
    succeeds and @bytes == old @bytes + markup
  }

  claim if succeeds {
    @pieces == old @pieces + [Piece { bytes: markup, is_blank: false }]
  }

  if u64(@bytes.size + markup.size) > @size_limit { fail :too_large }
  @bytes.extend(markup)
  @pieces = proof_only(@pieces + [Piece { bytes: markup, is_blank: false }])
}

pub fn Page.add_blank(edit self, value: [u8], escaping: Escaping, schemes: Schemes)
    fails RenderError {
  claim @size_limit == old @size_limit
  spec longer = old @bytes + escaped(value, escaping, schemes.names)
  claim if longer.size > @size_limit { fails :too_large } else { succeeds and @bytes == longer }
  claim if succeeds {
    @pieces == old @pieces + [Piece { bytes: @bytes[(old @bytes).size..], is_blank: true }]
      and is_escaped(@bytes[(old @bytes).size..], escaping, schemes.names)
  }

  // Checking first keeps a huge value from taking the memory that the limit was meant to save.
  start = @bytes.size
  if u64(start + least_size(value, escaping, schemes)) > @size_limit { fail :too_large }

  add_value(edit @bytes, value, escaping, schemes)
  if u64(@bytes.size) > @size_limit {
    @bytes.truncate(start)
    fail :too_large
  }

  @pieces = proof_only(@pieces + [Piece { bytes: @bytes[start..], is_blank: true }])
}

pub fn Page.into_bytes(take self) -> List<u8> { @bytes }
