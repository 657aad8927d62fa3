// How a place corresponds to the state of a browser that has read the same page.

part of place

import /src/escape { is_escaped, is_inert }
import /src/models/browser {
  Browser, Piece, State, controls_page, holds_code, holds_link, holds_link_list, holds_raw_text,
}
import /src/models/scheme_verdict {
  a_verdict_is_final, decides, undecided_until_a_byte_decides, verdict,
}
import /src/models/tree { is_container, is_integration_point }

// No place describes a browser that has been harmed.
pub spec fn Place.describes(self, browser: Browser, approved: [List<u8>]) -> Bool {
  state = browser.state
  match self {
    :text => state == :text
    :tag_open => state == :tag_open
    :end_tag_open => state == :end_tag_open
    :tag_name(name, is_end) =>
      state == :tag_name and browser.tag == name and browser.is_end_tag == is_end
    :in_tag(tag) => is_tag(tag, browser) and state is :before_attribute_name | :after_attribute_name
    :needs_gap(tag) => is_tag(tag, browser)
      and state is :tag_name | :before_attribute_name | :attribute_name | :after_attribute_name
    :attribute_name(tag, name) =>
      is_tag(tag, browser) and state == :attribute_name and browser.attribute == name
    :after_attribute_name(tag, attribute) => is_tag(tag, browser)
      and state == :after_attribute_name
      and is_attribute(attribute, browser.attribute)
    :before_value(tag, attribute) => is_tag(tag, browser)
      and state == :before_attribute_value
      and is_attribute(attribute, browser.attribute)
    :unquoted_value(tag) => is_tag(tag, browser) and state == :unquoted_value
    :quoted_value(tag, quote, contents) => is_tag(tag, browser)
      and state == :quoted_value(quote)
      and quote is '"' | '\''
      and contents.describes(browser, approved)
    :comment(part) => state == comment_state(part)
    :raw_text(element) => is_in(element, browser) and state == :raw_text
    :raw_open(element) => is_in(element, browser) and state == :raw_less_than
    :raw_end_tag(element, matched) => is_in(element, browser) and state == :raw_end_tag(matched)
    :script_bang => is_in(:script, browser) and state == :script_escape_start
  }
}

// Every browser that this place describes ends up as `next` describes.
pub spec fn Place.leads_by_blank(
  self,
  escaping: Escaping,
  next: Place,
  approved: [List<u8>],
) -> Bool {
  every browser: Browser {
    every piece: Piece {
      if @describes(browser, approved) and is_escaped(piece.bytes, escaping, approved) {
        next.describes(browser.after_blank(piece.bytes, approved), approved)
      }
    }
  }
}

spec fn Contents.describes(self, browser: Browser, approved: [List<u8>]) -> Bool {
  judged = verdict(browser.value, approved)
  match self {
    :plain => browser.allows_blank() and not holds_link(browser.attribute)
    :link_start(start) => browser.allows_blank()
      and not browser.has_blank
      and ((browser.value == start and judged == :undecided) or judged == :safe)  // if it's blocked
    :link_undecided => browser.allows_blank() and judged != :unsafe
    :link_settled => browser.allows_blank() and judged == :safe
    :closed_to_blanks(_) => not browser.has_blank
  }
}

pub spec fn is_tag(tag: Tag, browser: Browser) -> Bool {
  tag.is_end == browser.is_end_tag and is_element(tag.element, browser.tag)
}

spec fn is_in(element: Element, browser: Browser) -> Bool {
  element.is_raw and is_element(element, browser.tag)
}

pub spec fn is_element(element: Element, name: [u8]) -> Bool {
  element.is_raw == holds_raw_text(name)
    and (element == :plaintext) == (name == "plaintext")
    and element.allows_blanks_in_tag == not (controls_page(name) or name == "plaintext")
    and (element == :frameset) == (name == "frameset")
    and (element.role == :enclosure) == is_container(name)
    and (element.role == :html_holder) == is_integration_point(name)
    and if element.is_raw or element.role != :plain { name == spelling(element) }
}

pub spec fn spelling(element: Element) -> [u8] {
  if element == :annotation_xml { "annotation-xml" } else { element.name }
}

spec fn is_attribute(attribute: Attribute, name: [u8]) -> Bool {
  (if holds_code(name) { attribute is :script | :style })
    and (if holds_link_list(name) { attribute == :link_list })
    and if holds_link(name) { attribute != :ordinary }
}

spec fn comment_state(part: CommentPart) -> State {
  match part {
    :bang => :markup_declaration
    :bang_dash => :markup_declaration_dash
    :start => :comment_start
    :start_dash => :comment_start_dash
    :body => :comment
    :dash => :comment_end_dash
    :two_dashes => :comment_end
    :two_dashes_bang => :comment_end_bang
    :declaration => :bogus_comment
  }
}

proof fn inert_bytes_stay_put(browser: Browser, written: [u8], approved: [List<u8>]) {
  require browser.allows_blank(), every byte in written { is_inert(byte) }
  require if browser.state is :quoted_value(quote) { quote is '"' | '\'' }
  claim browser.after_blank(written, approved) == Browser {
    ..browser,
    has_blank: true,
    value: if browser.state is :quoted_value(_) { browser.value + written } else { browser.value },
  }

  if written.size > 0 {
    inert_bytes_stay_put(browser, written[..written.size - 1], approved)
  }
}

pub proof fn blanks_are_harmless(
  place: Place,
  escaping: Escaping,
  next: Place,
  approved: [List<u8>],
) {
  require place.after_blank() returns pair and pair.0 == escaping and pair.1 == next
  claim place.leads_by_blank(escaping, next, approved)

  prove every browser: Browser {
    every piece: Piece {
      if place.describes(browser, approved) and is_escaped(piece.bytes, escaping, approved) {
        next.describes(browser.after_blank(piece.bytes, approved), approved)
      }
    }
  } by {
    inert_bytes_stay_put(browser, piece.bytes, approved)

    // A value can't undo a scheme that was settled before it.
    a_verdict_is_final(browser.value, piece.bytes, approved)
  }
}
