// What proofs need to know of a page, beyond what it keeps, and how a reader follows that.

part of page

// `whole` is all that was added to the page, kept or not, and `before` is what comes before an
// item. `pieces` says which bytes of both were written for blanks, `blocked_pieces` is what that
// would be if the link were blocked, and `open_link` is what a browser has read of it.
pub spec data History {
  whole: List<u8> = [],
  before: List<u8> = [],
  pieces: List<Piece> = [],
  blocked_pieces: List<Piece> = [],
  open_link: OpenLink? = none,
}

spec fn History.after_markup(self, markup: [u8]) -> History {
  @after(Piece { bytes: markup, is_blank: false }, @open_link.map(open => open.after(markup)))
}

spec fn History.after_blank(self, written: [u8], escaping: Escaping) -> History {
  open_link = @open_link.map(open => open.after_blank(written, escaping))
  @after(Piece { bytes: written, is_blank: true }, open_link)
}

spec fn History.after(self, piece: Piece, open_link: OpenLink?) -> History {
  History {
    ..self,
    whole: @whole + piece.bytes,
    pieces: @pieces + [piece],
    blocked_pieces: @blocked_pieces + [piece],
    open_link,
  }
}

spec fn History.after_seam(self) -> History {
  History { ..self, open_link: @open_link.map(open => open.after_seam()) }
}

spec fn History.with_link_begun(self) -> History {
  History {
    ..self,
    blocked_pieces: @pieces + [Piece { bytes: blocked_link.bytes, is_blank: false }],
    open_link: OpenLink { start: @whole.size },
  }
}

spec fn History.with_link_ended(self) -> History {
  open = @open_link else return self
  History {
    ..self,
    whole: open.ended(@whole),
    pieces: if open.address.is_steered() { @blocked_pieces } else { @pieces },
    open_link: none,
  }
}

proof fn a_blank_is_read(page: Page, value: [u8], escaping: Escaping, schemes: Schemes) {
  spec written = escaped(value, escaping, schemes.names)
  claim leads_on(page.history.pieces, written, escaping, schemes.names)
  claim leads_on(page.history.blocked_pieces, written, escaping, schemes.names)

  any_value_is_escaped(value, escaping, schemes)
}

spec fn leads_on(pieces: [Piece], written: [u8], escaping: Escaping, approved: [List<u8>]) -> Bool {
  longer = pieces + [Piece { bytes: written, is_blank: true }]
  every context: Context {
    every next: Context {
      every choices: List<Bool> {
        if context.leads_by_blank(escaping, next, approved)
            and context.describes(read_page(pieces, choices, approved), approved) {
          next.describes(read_page(longer, choices, approved), approved)
        }
      }
    }
  }
}
