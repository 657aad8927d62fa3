// Follows a template's markup a byte at a time, as a browser's tokenizer would, to learn what
// surrounds each blank.

part proofs/place, proofs/readings

import ./escape { Escaping }
import ./names { Attribute, Element, attribute_named, element_named }
import ./refusal { Reason }
import ./schemes { Schemes }

pub data Tag { element: Element, is_end: Bool }

// Names are kept in lower case, as far as they've been read.
pub type Place =
  | text
  | tag_open      // after <
  | end_tag_open  // after </
  | tag_name(List<u8>, is_end: Bool)
  | in_tag(Tag)
  | needs_gap(Tag)  // where branches meet, if one of them may have ended in the middle of a name
  | attribute_name(Tag, List<u8>)
  | after_attribute_name(Tag, Attribute)
  | before_value(Tag, Attribute)
  | unquoted_value(Tag)
  | quoted_value(Tag, quote: u8, Contents)
  | comment(CommentPart)
  | raw_text(Element)
  | raw_open(Element)                    // after <
  | raw_end_tag(Element, matched: Size)  // after </ and that many letters of the element's name
  | script_bang                          // after <! in a script

// What a quoted value is, as far as it has been read.
pub type Contents =
  | plain
  | link_start(List<u8>)  // only the template's own bytes, which may yet turn out to be a scheme
  | link_undecided        // the same, but the bytes aren't known, as they aren't after a blank
  | link_settled          // relative, or with an approved scheme, whatever follows
  | closed_to_blanks(Reason)

pub type CommentPart =
  | bang       // <!
  | bang_dash  // <!-
  | start      // <!--
  | start_dash
  | body
  | dash
  | two_dashes
  | two_dashes_bang
  | declaration  // a doctype or the like, which the first > ends

// Returns the place after one more byte of the template's own markup.
pub fn Place.after(take self, byte: u8, schemes: Schemes) -> Place fails Reason {
  claim if succeeds { (old self).steps_to(result, byte, schemes.names) }

  match take self {
    :text => after_text(byte)
    :tag_open => match byte {
      'a'..='z' | 'A'..='Z' => :tag_name([byte.lower_ascii()], false)
      '/' => :end_tag_open
      '!' => :comment(:bang)
      '?' => :comment(:declaration)
      else => after_text(byte)
    }
    :end_tag_open => match byte {
      'a'..='z' | 'A'..='Z' => :tag_name([byte.lower_ascii()], true)
      else => after_comment(:declaration, byte)
    }
    :tag_name(name, is_end) => {
      if not ends_name(byte) { return :tag_name(with_byte(name, byte), is_end) }
      after_in_tag(Tag { element: element_named(name), is_end }, byte)
    }
    :in_tag(tag) => {
      // In one branch, this may give a value to an attribute that we know nothing of.
      if byte == '=' { fail :unclear_attribute }
      after_in_tag(tag, byte)
    }
    :needs_gap(tag) => if ends_name(byte) {
      after_in_tag(tag, byte)
    } else {
      fail :unclear_attribute
    }
    :attribute_name(tag, name) => {
      if not ends_name(byte) and byte != '=' { return :attribute_name(tag, with_byte(name, byte)) }
      after_attribute_name(tag, attribute_named(name), byte)
    }
    :after_attribute_name(tag, attribute) => after_attribute_name(tag, attribute, byte)
    :before_value(tag, attribute) => {
      if is_space(byte) { return :before_value(tag, attribute) }
      if byte is '"' | '\'' { return :quoted_value(tag, byte, empty_value(tag, attribute)) }
      after_unquoted_value(tag, byte)
    }
    :unquoted_value(tag) => after_unquoted_value(tag, byte)
    :quoted_value(tag, quote, contents) => {
      if byte == quote { return :in_tag(tag) }
      :quoted_value(tag, quote, contents.after(byte, schemes))
    }
    :comment(part) => {
      // A CDATA section ends in one place inside SVG, and in another outside it.
      if part == :bang and byte == '[' { fail :unsupported_markup }
      after_comment(part, byte)
    }
    :raw_text(element) => after_raw_text(element, byte)
    :raw_open(element) => {
      if byte == '/' { return :raw_end_tag(element, 0) }
      if byte == '!' and element == :script { return :script_bang }
      after_raw_text(element, byte)
    }
    :raw_end_tag(element, matched) => {
      if element.name.get(matched) == byte.lower_ascii() {
        return :raw_end_tag(element, matched + 1)
      }

      if matched != element.name.size or not ends_name(byte) {
        return after_raw_text(element, byte)
      }

      after_in_tag(Tag { element, is_end: true }, byte)
    }
    :script_bang => {
      if byte == '-' { fail :comment_in_script }
      after_raw_text(:script, byte)
    }
  }
}

// Returns how to escape a blank that stands here, and the place after it.
pub fn Place.after_blank(self) -> (Escaping, Place) fails Reason {
  match self {
    :text | :raw_text(:title | :textarea) => (:text, self)
    :quoted_value(tag, quote, contents) => match contents {
      :plain => (:text, self)
      :link_start(start) => {
        escaping: Escaping = if start.is_empty() { :whole_link } else { :link_part }
        (escaping, :quoted_value(tag, quote, :link_undecided))
      }
      :link_undecided | :link_settled => (:link_part, self)
      :closed_to_blanks(reason) => fail reason
    }
    :raw_text(element) | :raw_open(element) | :raw_end_tag(element, _) => fail match element {
      :script => Reason.blank_in_script
      :style => Reason.blank_in_style
      :title | :textarea => Reason.blank_in_tag
      else => Reason.blank_in_raw_text
    }
    :script_bang => fail :blank_in_script
    :comment(_) => fail :blank_in_comment
    else => fail :blank_in_tag
  }
}

// Returns a place that stands for both, or none if they're different markup contexts.
pub fn Place.meet(self, other: Place) -> Place? {
  if @covers(other) { return self }

  parent = try @wider()
  if parent.covers(other) { return parent }

  grandparent = try parent.wider()
  if grandparent.covers(other) { grandparent } else { none }
}

// Returns true if what's safe to write here is also safe to write at `other`.
pub fn Place.covers(self, other: Place) -> Bool {
  if self == other { return true }

  parent = other.wider() else return false
  self == parent or parent.wider() == self
}

// Returns the place to follow a loop's body from. Only the first pass comes straight after a name
// or a link's first few bytes, so those are forgotten.
pub fn Place.as_loop_start(self) -> Place {
  is_unfinished = self is :tag_name(_, _)
    | :attribute_name(_, _)
    | :after_attribute_name(_, _)
    | :quoted_value(_, _, :link_start(_))
  if is_unfinished and @wider() is some(wider) { wider } else { self }
}

// Returns the same context with one detail forgotten. It accepts only the markup that means the
// same whatever that detail was. No place can be widened more than twice.
fn Place.wider(self) -> Place? {
  match self {
    :tag_name(name, is_end) => :needs_gap(Tag { element: element_named(name), is_end })
    :in_tag(tag) | :attribute_name(tag, _) => :needs_gap(tag)
    :after_attribute_name(tag, _) => :in_tag(tag)
    :quoted_value(tag, quote, :link_settled) => :quoted_value(tag, quote, :link_undecided)

    // The very start of a link is a context of its own, since a blank there is escaped differently.
    :quoted_value(tag, quote, :link_start(start)) if not start.is_empty() =>
      :quoted_value(tag, quote, :link_undecided)

    else => none
  }
}

// Returns the tag that a `>` would end here.
pub fn Place.unquoted_tag(self) -> Tag? {
  match self {
    :tag_name(name, is_end) => Tag { element: element_named(name), is_end }
    :in_tag(tag) | :needs_gap(tag) | :attribute_name(tag, _) | :unquoted_value(tag) => tag
    :after_attribute_name(tag, _) | :before_value(tag, _) => tag
    :raw_end_tag(element, matched) if matched == element.name.size => Tag { element, is_end: true }
    else => none
  }
}

// It's only true in a link that's open to blanks, and not if that byte has settled it, as a `/`
// does.
pub fn Place.is_after_first_byte_of_link(self) -> Bool {
  self is :quoted_value(_, _, :link_start(so_far)) and so_far.size == 1
}

// If the byte at `at` opens a link that the rest of `markup` doesn't end, returns where that link
// begins. That's just after the byte if it's a quote, and otherwise at the byte itself.
pub fn Place.start_of_open_link(self, markup: [u8], at: Size) -> Size? {
  require at < markup.size

  if self is not :before_value(_, :link) { return none }

  (byte, rest) = (markup[at], markup[at + 1..])
  if @begins_unquoted_value(byte) and not rest.any(ends_unquoted_value) { return at }
  if byte is '"' | '\'' and not rest.has(byte) { at + 1 } else { none }
}

// A link without quotes only begins with its first byte, so `start` has to have that.
pub fn Place.can_begin_link(self, start: [u8]) -> Bool {
  self is :quoted_value(_, _, _) or (start.first() is some(first) and @begins_unquoted_value(first))
}

fn Place.begins_unquoted_value(self, byte: u8) -> Bool {
  self is :before_value(_, _) and byte is not '"' | '\'' and not ends_unquoted_value(byte)
}

// Returns the offset of the byte in `markup` that ends the attribute's value that we're in.
pub fn Place.value_end(self, markup: [u8]) -> Size? {
  claim if result is some(end) { end < markup.size }

  match self {
    :quoted_value(_, quote, _) => markup.find(quote)
    :unquoted_value(_) => markup.find_where(ends_unquoted_value)
    else => none
  }
}

// Returns the raw element in which `byte` makes the text look like a tag or a comment, other than
// its own end tag.
pub fn Place.raw_lookalike(self, byte: u8) -> Element? {
  match self {
    :raw_open(element) if byte.is_letter() or byte is '!' | '?' => element
    :raw_end_tag(element, matched) => {
      is_own_end_tag = match element.name.get(matched) {
        some(letter) => byte.lower_ascii() == letter
        none => ends_name(byte)
      }

      if is_own_end_tag { none } else { element }
    }
    else => none
  }
}

fn after_text(byte: u8) -> Place {
  if byte == '<' { :tag_open } else { :text }
}

fn after_raw_text(element: Element, byte: u8) -> Place {
  if byte == '<' { :raw_open(element) } else { :raw_text(element) }
}

fn after_in_tag(tag: Tag, byte: u8) -> Place fails Reason {
  if is_space(byte) or byte == '/' { return :in_tag(tag) }
  if byte != '>' { return :attribute_name(tag, [byte.lower_ascii()]) }

  // Nothing ends this element, so the rest of the page would be shown as its source.
  if tag.element == :plaintext { fail :unsupported_markup }
  if tag.element.is_raw and not tag.is_end { :raw_text(tag.element) } else { :text }
}

fn after_attribute_name(tag: Tag, attribute: Attribute, byte: u8) -> Place fails Reason {
  if is_space(byte) { return :after_attribute_name(tag, attribute) }
  if byte == '=' { :before_value(tag, attribute) } else { after_in_tag(tag, byte) }
}

fn after_unquoted_value(tag: Tag, byte: u8) -> Place fails Reason {
  if ends_unquoted_value(byte) { after_in_tag(tag, byte) } else { :unquoted_value(tag) }
}

table after_comment(part: CommentPart, byte: u8) -> Place {
  :bang                               | '-' => :comment(:bang_dash)
  :bang_dash                          | '-' => :comment(:start)
  :body or :dash                      | '>' => :comment(:body)
  _                                   | '>' => :text
  :bang or :bang_dash or :declaration | _   => :comment(:declaration)
  :start                              | '-' => :comment(:start_dash)
  :body or :two_dashes_bang           | '-' => :comment(:dash)
  _                                   | '-' => :comment(:two_dashes)
  :two_dashes                         | '!' => :comment(:two_dashes_bang)
  _                                   | _   => :comment(:body)
}

fn empty_value(tag: Tag, attribute: Attribute) -> Contents {
  if tag.element == :script { return :closed_to_blanks(:blank_in_script) }
  if not tag.element.allows_blanks_in_tag { return :closed_to_blanks(:blank_in_page_setting) }

  match attribute {
    :ordinary => :plain
    :link => :link_start([])
    :link_list => :closed_to_blanks(:blank_in_link_list)
    :script => :closed_to_blanks(:blank_in_script)
    :style => :closed_to_blanks(:blank_in_style)
  }
}

// An `&` may begin a character reference, which could stand for any part of a scheme or its colon.
fn Contents.after(take self, byte: u8, schemes: Schemes) -> Contents fails Reason {
  match take self {
    :link_start(start) => match byte {
      '/' | '?' | '#' => :link_settled
      ':' if schemes.approves(start) => :link_settled
      ':' | '&' => :closed_to_blanks(:unapproved_scheme)
      else => :link_start(start + [byte])
    }
    :link_undecided => match byte {
      '/' | '?' | '#' => :link_settled
      ':' | '&' => fail :unclear_scheme
      else => :link_undecided
    }
    other => other
  }
}

fn with_byte(take name: List<u8>, byte: u8) -> List<u8> {
  name.push(byte.lower_ascii())
  name
}

fn is_space(byte: u8) -> Bool { byte is ' ' | '\t' | '\n' | '\r' | 12 }

fn ends_unquoted_value(byte: u8) -> Bool { is_space(byte) or byte == '>' }

fn ends_name(byte: u8) -> Bool { is_space(byte) or byte is '/' | '>' }
