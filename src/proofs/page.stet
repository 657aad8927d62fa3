// How a reader follows the pieces of a page.

part of page

proof fn a_blank_is_read(page: Page, value: [u8], escaping: Escaping, schemes: Schemes) {
  spec written = escaped(value, escaping, schemes.names)
  claim leads_on(page.pieces, written, escaping, schemes.names)
  claim leads_on(page.blocked_pieces, written, escaping, schemes.names)

  any_value_is_escaped(value, escaping, schemes)
}

spec fn leads_on(pieces: [Piece], written: [u8], escaping: Escaping, approved: [List<u8>]) -> Bool {
  longer = pieces + [Piece { bytes: written, is_blank: true }]
  every context: Context {
    every next: Context {
      every choices: List<Bool> {
        if context.leads_by_blank(escaping, next, approved)
            and context.describes(read_page(pieces, choices, approved), approved) {
          next.describes(read_page(longer, choices, approved), approved)
        }
      }
    }
  }
}
