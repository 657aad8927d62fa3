// A model of how a browser reads a page, and of the harm that a value could do to it. It's only for
// proofs, and shares nothing with the code that follows a template's markup.
//
// It's the HTML standard's tokenizer. States that differ only in the errors they report are merged,
// and the few that it leaves out count as harm. Here a start tag begins raw text if it usually
// does, and tree.stet overrules that.

import ./scheme_verdict { verdict }

pub spec type State =
  | text
  | tag_open
  | end_tag_open
  | tag_name
  | before_attribute_name
  | attribute_name
  | after_attribute_name
  | before_attribute_value
  | quoted_value(u8)
  | unquoted_value
  | markup_declaration
  | markup_declaration_dash
  | bogus_comment
  | comment_start
  | comment_start_dash
  | comment
  | comment_end_dash
  | comment_end
  | comment_end_bang
  | raw_text
  | raw_less_than
  | raw_end_tag(matched: Int)
  | script_escape_start
  | harmed  // Nothing leads out of this.

// `tag` and `attribute` are the latest names, in lower case. `value` is the latest quoted value, as
// it's written, and `has_blank` says whether any of it was supplied.
pub spec data Browser {
  state: State = :text,
  tag: List<u8> = [],
  is_end_tag: Bool = false,
  attribute: List<u8> = [],
  value: List<u8> = [],
  has_blank: Bool = false,
}

// A run of a page's bytes, which is either the template's own or was written for one blank.
pub spec data Piece { bytes: List<u8>, is_blank: Bool }

// Reads what was written for a blank. That does harm unless the browser is in text or in a harmless
// attribute, and no byte takes it anywhere else.
pub spec fn Browser.after_blank(self, written: [u8], approved: [List<u8>]) -> Browser {
  last = written.last()
    else return if @allows_blank() { Browser { ..self, has_blank: true } } else { @to(:harmed) }
  next = @after_blank(written[..written.size - 1], approved).after(last, approved)
  if next.state == @state { next } else { next.to(:harmed) }
}

pub spec fn Browser.allows_blank(self) -> Bool {
  match @state {
    :text => true
    :raw_text => @tag == "title" or @tag == "textarea" or @tag == "noscript"
    :quoted_value(_) =>
      not controls_page(@tag) and not holds_code(@attribute) and not holds_link_list(@attribute)
    else => false
  }
}

pub spec fn Browser.is_in_unknown_attribute(self) -> Bool {
  @state is :quoted_value(_) and not is_known(@attribute)
}

// By the attributes of these, a value could load code, restyle or redirect the page, or change a
// link elsewhere in it.
pub spec fn controls_page(tag: [u8]) -> Bool {
  tag == "script"
    or tag == "style"
    or tag == "base"
    or tag == "link"
    or tag == "meta"
    or tag == "object"
    or tag == "embed"
    or tag == "param"
    or tag == "applet"
    or tag == "animate"
    or tag == "set"
}

pub spec fn holds_code(attribute: [u8]) -> Bool {
  (attribute.size >= 2 and attribute[0] == 'o' and attribute[1] == 'n')
    or attribute == "srcdoc"
    or holds_css_with_links(attribute)
}

// A browser reads these as CSS in which `url(…)` is a link. All but the first are presentation
// attributes of SVG 2, and they're all of those whose grammar has a <url>.
spec fn holds_css_with_links(attribute: [u8]) -> Bool {
  attribute == "style"
    or attribute == "clip-path"
    or attribute == "cursor"
    or attribute == "fill"
    or attribute == "filter"
    or attribute == "marker-end"
    or attribute == "marker-mid"
    or attribute == "marker-start"
    or attribute == "mask"
    or attribute == "stroke"
}

pub spec fn holds_link(attribute: [u8]) -> Bool {
  attribute == "href"
    or attribute == "xlink:href"
    or attribute == "src"
    or attribute == "action"
    or attribute == "formaction"
    or attribute == "poster"
    or attribute == "cite"
    or attribute == "background"
    or attribute == "data"
    or attribute == "longdesc"
    or attribute == "manifest"
    or attribute == "usemap"
    or attribute == "xml:base"
}

pub spec fn holds_link_list(attribute: [u8]) -> Bool {
  attribute == "srcset"
    or attribute == "imagesrcset"
    or attribute == "ping"
    or attribute == "attributionsrc"
}

// Any other attribute may mean anything, to a browser or to the page's own scripts.
pub spec fn is_known(attribute: [u8]) -> Bool {
  opaque

  holds_link(attribute)
    or attribute.starts_with("data-")
    or attribute.starts_with("aria-")
    or holds_text(attribute)
    or holds_number(attribute)
    or holds_color(attribute)
    or holds_shape(attribute)
}

spec fn holds_text(attribute: [u8]) -> Bool {
  attribute is "abbr" | "align" | "alt" | "class" | "datetime" | "dir" | "dominant-baseline"
    or attribute is "download" | "font-family" | "font-style" | "font-weight" | "for" | "headers"
    or attribute is "hreflang" | "id" | "label" | "lang" | "list" | "name" | "placeholder" | "role"
    or attribute is "scope" | "srclang" | "summary" | "text-anchor" | "title" | "valign" | "value"
    or attribute is "xml:lang"
}

spec fn holds_number(attribute: [u8]) -> Bool {
  attribute is "border" | "cellpadding" | "cellspacing" | "cols" | "colspan" | "fill-opacity"
    or attribute is "flood-opacity" | "font-size" | "height" | "high" | "letter-spacing" | "low"
    or attribute is "max" | "maxlength" | "min" | "minlength" | "offset" | "opacity" | "optimum"
    or attribute is "pathlength" | "rows" | "rowspan" | "size" | "span" | "start" | "startoffset"
    or attribute is "step" | "stop-opacity" | "stroke-dasharray" | "stroke-dashoffset"
    or attribute is "stroke-miterlimit" | "stroke-opacity" | "stroke-width" | "tabindex"
    or attribute is "textlength" | "width" | "word-spacing"
}

spec fn holds_color(attribute: [u8]) -> Bool {
  attribute is "bgcolor" | "color" | "flood-color" | "lighting-color" | "stop-color"
}

spec fn holds_shape(attribute: [u8]) -> Bool {
  attribute is "coords" | "cx" | "cy" | "d" | "dx" | "dy" | "fr" | "fx" | "fy"
    or attribute is "gradienttransform" | "markerheight" | "markerwidth" | "patterntransform"
    or attribute is "points" | "preserveaspectratio" | "r" | "refx" | "refy" | "rotate" | "rx"
    or attribute is "ry" | "shape" | "stroke-linecap" | "stroke-linejoin" | "transform"
    or attribute is "transform-origin" | "viewbox" | "x" | "x1" | "x2" | "y" | "y1" | "y2"
}

pub spec fn holds_raw_text(tag: [u8]) -> Bool {
  tag == "script"
    or tag == "style"
    or tag == "title"
    or tag == "textarea"
    or tag == "iframe"
    or tag == "noembed"
    or tag == "noframes"
    or tag == "xmp"
}

pub spec fn Browser.after(self, byte: u8, approved: [List<u8>]) -> Browser {
  lower = byte.lower_ascii()
  is_letter = lower is 'a'..='z'
  ends_name = is_whitespace(byte) or byte is '/' | '>'
  match @state {
    :text => @in_text(byte)
    :tag_open => {
      if is_letter {
        return Browser { ..self, state: :tag_name, tag: [lower], is_end_tag: false }
      }

      match byte {
        '!' => @to(:markup_declaration)
        '/' => @to(:end_tag_open)
        '?' => @to(:bogus_comment)
        else => @in_text(byte)
      }
    }
    :end_tag_open => {
      if is_letter {
        return Browser { ..self, state: :tag_name, tag: [lower], is_end_tag: true }
      }

      @in_bogus_comment(byte)
    }
    :tag_name => if ends_name { @in_tag(byte) } else { Browser { ..self, tag: @tag + [lower] } }
    :before_attribute_name => @in_tag(byte)
    :attribute_name | :after_attribute_name => {
      if is_whitespace(byte) { return @to(:after_attribute_name) }
      if byte == '=' { return @to(:before_attribute_value) }
      if ends_name or @state == :after_attribute_name { return @in_tag(byte) }
      Browser { ..self, attribute: @attribute + [lower] }
    }
    :before_attribute_value => {
      if is_whitespace(byte) { return self }
      if byte == '>' { return @in_tag(byte) }
      if byte is not '"' | '\'' { return @to(:unquoted_value) }
      Browser { ..self, state: :quoted_value(byte), value: [], has_blank: false }
    }
    :quoted_value(quote) => {
      if byte != quote { return Browser { ..self, value: @value + [byte] } }
      is_bad_link = @has_blank and holds_link(@attribute) and verdict(@value, approved) == :unsafe
      @to(if is_bad_link { :harmed } else { :before_attribute_name })
    }
    :unquoted_value => if is_whitespace(byte) or byte == '>' { @in_tag(byte) } else { self }
    :markup_declaration => match byte {
      '-' => @to(:markup_declaration_dash)
      '[' => @to(:harmed)              // CDATA is left out.
      else => @in_bogus_comment(byte)  // A doctype ends as a bogus comment does.
    }
    :markup_declaration_dash => if byte == '-' {
      @to(:comment_start)
    } else {
      @in_bogus_comment(byte)
    }
    :bogus_comment => @in_bogus_comment(byte)
    :comment_start => @to(match byte {
      '-' => :comment_start_dash
      '>' => :text
      else => :comment
    })
    :comment_start_dash => @to(match byte {
      '-' => :comment_end
      '>' => :text
      else => :comment
    })
    :comment => @to(if byte == '-' { :comment_end_dash } else { :comment })
    :comment_end_dash => @to(if byte == '-' { :comment_end } else { :comment })
    :comment_end => @to(match byte {
      '>' => :text
      '!' => :comment_end_bang
      '-' => :comment_end
      else => :comment
    })
    :comment_end_bang => @to(match byte {
      '-' => :comment_end_dash
      '>' => :text
      else => :comment
    })
    :raw_text => @in_raw_text(byte)
    :raw_less_than => {
      if byte == '/' { return @to(:raw_end_tag(0)) }
      if byte == '!' and @tag == "script" { @to(:script_escape_start) } else { @in_raw_text(byte) }
    }
    :raw_end_tag(matched) => {
      if 0 <= matched < @tag.size and @tag[matched] == lower {
        return @to(:raw_end_tag(matched + 1))
      }

      if matched != @tag.size or not ends_name { return @in_raw_text(byte) }
      Browser { ..self, is_end_tag: true }.in_tag(byte)
    }

    // The states for `<!--` in a script are left out.
    :script_escape_start => if byte == '-' { @to(:harmed) } else { @in_raw_text(byte) }
    :harmed => self
  }
}

// Returns true if `byte` finishes a start tag or an end tag.
pub spec fn Browser.ends_tag(self, byte: u8) -> Bool {
  byte == '>' and match @state {
    :tag_name | :before_attribute_name | :attribute_name | :after_attribute_name => true
    :before_attribute_value | :unquoted_value => true
    :raw_end_tag(matched) => matched == @tag.size
    else => false
  }
}

spec fn Browser.in_tag(self, byte: u8) -> Browser {
  if is_whitespace(byte) or byte == '/' { return @to(:before_attribute_name) }
  if byte != '>' {
    return Browser { ..self, state: :attribute_name, attribute: [byte.lower_ascii()] }
  }

  if @is_end_tag { return @to(:text) }
  if @tag == "plaintext" { return @to(:harmed) }  // Its state is left out.
  @to(if holds_raw_text(@tag) { :raw_text } else { :text })
}

spec fn Browser.in_text(self, byte: u8) -> Browser {
  @to(if byte == '<' { :tag_open } else { :text })
}

spec fn Browser.in_raw_text(self, byte: u8) -> Browser {
  @to(if byte == '<' { :raw_less_than } else { :raw_text })
}

spec fn Browser.in_bogus_comment(self, byte: u8) -> Browser {
  @to(if byte == '>' { :text } else { :bogus_comment })
}

pub spec fn Browser.to(self, state: State) -> Browser { Browser { ..self, state } }

// After an `&`, these may be part of a name or a number that stands for another character.
pub spec fn continues_reference(byte: u8) -> Bool {
  byte is 'a'..='z' | 'A'..='Z' | '0'..='9' | '#'
}

spec fn is_whitespace(byte: u8) -> Bool { byte is 9 | 10 | 12 | 13 | 32 }
