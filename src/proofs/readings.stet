// How a place corresponds to a browser that reads the page in one of the other two ways.

part of place

// The browser took the start tag of the raw element that we're in for an ordinary one.
pub spec fn Place.describes_as_markup(self, browser: Browser) -> Bool {
  match self {
    :raw_text(element) => element.is_raw and browser.state == :text
    :raw_open(element) => element.is_raw and browser.state == :tag_open
    :raw_end_tag(element, matched) => element.is_raw
      and if matched == 0 {
        browser.state == :end_tag_open
      } else {
        browser.state == :tag_name
          and browser.is_end_tag
          and matched <= element.name.size
          and browser.tag == element.name.bytes[..matched]
      }
    else => false
  }
}

// The browser took a <noscript> that we're in for a raw element, and is looking for its end tag.
pub spec fn Place.describes_in_noscript(self, browser: Browser) -> Bool {
  state = browser.state
  browser.tag == "noscript" and match self {
    :tag_open => state == :raw_less_than
    :end_tag_open => state == :raw_end_tag(0)
    :tag_name(name, is_end) => state
      == if is_end and name.is_prefix_of(browser.tag) { :raw_end_tag(name.size) } else { :raw_text }
    :needs_gap(tag) => if ends_noscript(tag) {
      state == :raw_end_tag(browser.tag.size)
    } else {
      state == :raw_text or (state is :raw_end_tag(matched) and matched != browser.tag.size)
    }
    :in_tag(tag)
      | :attribute_name(tag, _)
      | :after_attribute_name(tag, _)
      | :before_value(tag, _)
      | :unquoted_value(tag)
      | :quoted_value(tag, _, _) => state == :raw_text and not ends_noscript(tag)
    :text | :comment(_) => state == :raw_text
    :raw_text(element) => element.is_raw and state == :raw_text
    :raw_open(element) => element.is_raw and state == :raw_less_than

    // No raw element has an s for its third letter.
    :raw_end_tag(element, matched) =>
      element.is_raw and (state == :raw_text or (state == :raw_end_tag(matched) and matched <= 2))
    :script_bang => false
  }
}

pub spec fn ends_noscript(tag: Tag) -> Bool { tag.is_end and tag.element == :noscript }

// Returns the raw element that we're inside, or the element whose end tag we're in.
pub spec fn Place.leaving(self) -> Element? {
  match self {
    :raw_text(element) | :raw_open(element) | :raw_end_tag(element, _) => element
    :script_bang => Element.script
    :in_tag(tag)
      | :needs_gap(tag)
      | :attribute_name(tag, _)
      | :after_attribute_name(tag, _)
      | :before_value(tag, _)
      | :unquoted_value(tag)
      | :quoted_value(tag, _, _) => if tag.is_end { tag.element } else { none }
    else => none
  }
}

spec fn Place.is_past_attribute_name(self) -> Bool {
  self is :after_attribute_name(_, _) | :before_value(_, _) | :quoted_value(_, _, _)
}

// What `after` promises of the next place, under each of the three readings.
pub spec fn Place.steps_to(self, next: Place, byte: u8, approved: [List<u8>]) -> Bool {
  @keeps_element(next, byte)
    and (if next.is_past_attribute_name() {
      self is :attribute_name(_, _) or @is_past_attribute_name()
    })
    and every browser: Browser { @keeps_reading(next, browser, byte, approved) }
}

pub spec fn Place.keeps_reading(
  self,
  next: Place,
  browser: Browser,
  byte: u8,
  approved: [List<u8>],
) -> Bool {
  after = browser.after(byte, approved)
  is_plain = @raw_lookalike(byte) is none
  (if @describes(browser, approved) { next.describes(after, approved) })
    and (if @describes_as_markup(browser) and is_plain {
      next.describes(after, approved) or next.describes_as_markup(after)
    })
    and if @describes_in_noscript(browser)
        and is_plain
        and (byte != '<' or self is :text | :raw_text(_)) {
          next.describes(after, approved) or next.describes_in_noscript(after)
        }
}

pub spec fn Place.keeps_element(self, next: Place, byte: u8) -> Bool {
  if byte == '>' and @unquoted_tag() is some(tag) {
    next
        == (if tag.element.is_raw and not tag.is_end {
          Place.raw_text(tag.element)
        } else {
          Place.text
        })
      and if @leaving() is some(element) { tag == Tag { element, is_end: true } }
  } else {
    if @leaving() is not none { next.leaving() == @leaving() }
  }
}

// A browser finishes a tag just where we do, unless a raw <noscript> hides it.
pub proof fn tags_end_together(place: Place, browser: Browser, byte: u8, approved: [List<u8>]) {
  require not place.describes_as_markup(browser) or place.raw_lookalike(byte) is none

  spec tag = if byte == '>' { place.unquoted_tag() } else { none }
  spec sees_tags = place.describes(browser, approved) or place.describes_as_markup(browser)
  claim if sees_tags { browser.ends_tag(byte) == (tag is not none) }
  claim if place.describes_in_noscript(browser) {
    browser.ends_tag(byte) == (tag is some(ended) and ends_noscript(ended))
  }

  claim if (sees_tags or place.describes_in_noscript(browser)) and browser.ends_tag(byte) {
    tag is some(ended) and is_tag(ended, browser.after(byte, approved))
  }
}
