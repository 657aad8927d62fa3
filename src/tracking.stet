// How far we can tell which elements a browser has open, which decides whether an element such as
// <textarea> begins raw text.
//
// A browser ignores </svg> and </math> while some HTML is open inside them, and it takes all of its
// rules for building a tree to know when that HTML has ended. So we stop trusting those end tags.

import ./names { Element }
import ./place { Tag }

pub type Tracking =
  | intact                   // no enclosure is open, apart from those that we know of
  | in_html_holder(Element)  // the same, if the next tag is this element's end tag
  | after_frameset           // a browser may ignore every raw element but <noframes>, for good
  | lost                     // any enclosure may be open, for good

// `enclosures` are those that are open before the tag.
pub fn Tracking.after(self, tag: Tag, enclosures: [Element]) -> Tracking {
  if self is :in_html_holder(holder) {
    return if tag.is_end and tag.element == holder { :intact } else { :lost }
  }

  if tag.is_end or self == :lost { return self }
  if tag.element == :frameset { return :after_frameset }
  if enclosures.is_empty() or tag.element.role != :html_holder { return self }
  if self == :intact { :in_html_holder(tag.element) } else { :lost }
}

// Returns true if a raw element that's in no enclosure is sure to hold raw text.
pub fn Tracking.vouches_for(self, element: Element) -> Bool {
  self == :intact or (self == :after_frameset and element == :noframes)
}

pub fn Tracking.meet(self, other: Tracking) -> Tracking {
  if self == other { self } else { :lost }
}

pub fn Tracking.covers(self, other: Tracking) -> Bool { self == other or self == :lost }
