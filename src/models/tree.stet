// A model of how a browser's tree builder steers its tokenizer. Like browser.stet, it's only for
// proofs, and shares nothing with the code that follows a template's markup.
//
// The tree builder decides whether a start tag begins raw text. This model doesn't build a tree. It
// keeps just enough to know when that could go either way, and then follows a list of choices. The
// proofs are for every such list, so they cover scripts being on or off, and old and new browsers.

import ./browser { Browser, Piece, continues_reference, holds_raw_text }

// `open` has the containers that may be open, outermost first. `current` is the latest tag's name,
// if that was a start tag.
pub spec data Tree {
  open: List<List<u8>> = [],
  current: List<u8> = [],
  has_frameset: Bool = false,
  may_have_anything_open: Bool = false,
}

// Each tag uses up one choice. If it could go either way, true means that it begins raw text.
// `is_in_reference` says that the template has begun what may be a character reference.
pub spec data Reader {
  browser: Browser = Browser {},
  tree: Tree = Tree {},
  choices: List<Bool>,
  is_in_reference: Bool = false,
}

pub spec fn read_page(pieces: [Piece], choices: [Bool], approved: [List<u8>]) -> Reader {
  last = pieces.last() else return Reader { choices }
  before = read_page(pieces[..pieces.size - 1], choices, approved)
  if last.is_blank {
    before.after_blank(last.bytes, approved)
  } else {
    before.after_markup(last.bytes, approved)
  }
}

// The reader hasn't been harmed, and isn't partway through a link that could yet harm it.
pub spec fn Reader.is_unharmed(self) -> Bool {
  @browser.state == :text or (@browser.state == :raw_text and @browser.tag == "noscript")
}

// Reads some of the template's own markup.
pub spec fn Reader.after_markup(self, markup: [u8], approved: [List<u8>]) -> Reader {
  last = markup.last() else return self
  @after_markup(markup[..markup.size - 1], approved).after(last, approved)
}

// Reads what was written for a blank. In SVG, a script's or a style's code is ordinary text.
pub spec fn Reader.after_blank(self, written: [u8], approved: [List<u8>]) -> Reader {
  is_code = @browser.state == :text and @tree.is_in_code()
  if is_code or @is_in_reference or @browser.is_in_unknown_attribute() {
    return Reader { ..self, browser: @browser.to(:harmed) }
  }

  Reader { ..self, browser: @browser.after_blank(written, approved) }
}

pub spec fn Reader.after(self, byte: u8, approved: [List<u8>]) -> Reader {
  next = Reader {
    ..self,
    browser: @browser.after(byte, approved),
    is_in_reference: byte == '&' or (@is_in_reference and continues_reference(byte)),
  }

  if @browser.ends_tag(byte) and next.browser.state != :harmed { next.after_tag() } else { next }
}

// Hands the tree builder the tag that the tokenizer has just finished.
pub spec fn Reader.after_tag(self) -> Reader {
  (name, is_end) = (@browser.tag, @browser.is_end_tag)
  browser = if @tree.is_in_code() and not @tree.ends_current(name, is_end) {
    @browser.to(:harmed)  // Elements inside a script or a style are left out.
  } else if not is_end and @tree.may_go_either_way(name) {
    @browser.to(if @choices.first() == true { :raw_text } else { :text })
  } else {
    @browser
  }

  Reader {
    ..self,
    browser,
    tree: @tree.after_tag(name, is_end),
    choices: @choices[min(1, @choices.size)..],
  }
}

pub spec fn Tree.may_go_either_way(self, name: [u8]) -> Bool {
  name == "noscript"
    or (holds_raw_text(name)
      and (@open.size > 0 or @may_have_anything_open or (@has_frameset and name != "noframes")))
}

// A container's end tag is sure to close it if it's the innermost, and has had no HTML inside it.
pub spec fn Tree.after_tag(self, name: [u8], is_end: Bool) -> Tree {
  Tree {
    open: if not is_end and is_container(name) {
      @open + [name]
    } else if is_end and @open.last() == name {
      @open[..@open.size - 1]
    } else {
      @open
    },
    current: if is_end { [] } else { name },
    has_frameset: @has_frameset or (not is_end and name == "frameset"),
    may_have_anything_open: @may_have_anything_open
      or (@is_at_integration_point() and not @ends_current(name, is_end)),
  }
}

pub spec fn Tree.ends_current(self, name: [u8], is_end: Bool) -> Bool {
  is_end and name == @current
}

pub spec fn Tree.is_in_code(self) -> Bool { @current == "script" or @current == "style" }

pub spec fn Tree.is_at_integration_point(self) -> Bool {
  @open.size > 0 and is_integration_point(@current)
}

// In SVG and MathML no element is raw. The insertion mode for <select> ignores most start tags, and
// so does the one for a <template> of columns. A <noscript> may hide any tag inside it.
pub spec fn is_container(name: [u8]) -> Bool {
  name == "svg" or name == "math" or name == "select" or name == "template" or name == "noscript"
}

// These are the elements of SVG and MathML that can hold HTML.
pub spec fn is_integration_point(name: [u8]) -> Bool {
  name == "foreignobject"
    or name == "desc"
    or name == "title"
    or name == "mi"
    or name == "mo"
    or name == "mn"
    or name == "ms"
    or name == "mtext"
    or name == "annotation-xml"
}
