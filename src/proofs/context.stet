// How a context corresponds to a reader that has read the same page, whatever it chose on the way.

part of context

import /src/escape { blocked_link, is_escaped }
import /src/models/browser { Browser, Piece, is_known }
import /src/models/scheme_verdict { verdict }
import /src/models/tree { Reader, Tree }
import /src/place { ends_noscript, is_element, is_tag, spelling, tags_end_together }

// No context describes a reader that has been harmed.
pub spec fn Context.describes(self, reader: Reader, approved: [List<u8>]) -> Bool {
  opaque

  (browser, tree) = (reader.browser, reader.tree)
  are_among(tree.open, @enclosures)
    and tracks(@tracking, tree)
    and @keeps_trail_of(reader)
    and (if tree.is_in_code() {
      @place.leaving() is some(element) and element.name == tree.current
    })
    and (@place.describes(browser, approved)
      or (@place.describes_as_markup(browser)
        and @place.leaving() is some(element)
        and @doubts(element))
      or (@place.describes_in_noscript(browser)
        and tree.open.last() == "noscript"
        and tree.current == "noscript"))
}

spec fn Context.keeps_trail_of(self, reader: Reader) -> Bool {
  browser = reader.browser
  is_in_attribute = browser.state is :attribute_name
      | :after_attribute_name
      | :before_attribute_value
      | :quoted_value(_)
    and @place is not :in_tag(_) | :needs_gap(_)
  (if is_in_attribute and not is_known(browser.attribute) { @trail.is_in_unlisted_attribute })
    and if reader.is_in_reference { @trail.is_after_ampersand }
}

// What NOTES.md counts as one markup context.
pub spec fn Context.is_same_as(self, other: Context) -> Bool {
  @enclosures == other.enclosures and in_outline(@place) == in_outline(other.place)
}

// Anywhere between the attributes of one tag is the same, and so is any point of one link after its
// very start, as long as it's still open to blanks.
spec fn in_outline(place: Place) -> Place {
  match place {
    :tag_name(_, _) | :needs_gap(_) | :attribute_name(_, _) | :after_attribute_name(_, _) =>
      place.unquoted_tag().map(tag => Place.in_tag(tag)) else place
    :quoted_value(tag, quote, :link_settled) => :quoted_value(tag, quote, :link_undecided)
    :quoted_value(tag, quote, :link_start(start)) if start.size > 0 =>
      :quoted_value(tag, quote, :link_undecided)
    else => place
  }
}

// The next four say that every reader which one context describes ends up as the other describes.
pub spec fn Context.leads_by_markup(
  self,
  markup: [u8],
  next: Context,
  approved: [List<u8>],
) -> Bool {
  every reader: Reader {
    if @describes(reader, approved) {
      next.describes(reader.after_markup(markup, approved), approved)
    }
  }
}

pub spec fn Context.leads_by_blocked_link(
  self,
  start: [u8],
  next: Context,
  approved: [List<u8>],
) -> Bool {
  every reader: Reader {
    if @describes(reader, approved) {
      next.describes(
        reader.after_markup(blocked_link, approved).after_markup(start, approved),
        approved,
      )
    }
  }
}

// A piece's bytes have no limit, so this covers a value that's too large to keep.
pub spec fn Context.leads_by_blank(
  self,
  escaping: Escaping,
  next: Context,
  approved: [List<u8>],
) -> Bool {
  every reader: Reader {
    every piece: Piece {
      if @describes(reader, approved) and is_escaped(piece.bytes, escaping, approved) {
        next.describes(reader.after_blank(piece.bytes, approved), approved)
      }
    }
  }
}

pub spec fn Context.leads_by_jump(self, next: Context, approved: [List<u8>]) -> Bool {
  every reader: Reader {
    if @describes(reader, approved) { next.describes(reader, approved) }
  }
}

pub spec fn Context.stands_for(self, other: Context) -> Bool {
  @covers(other) and @tracking.covers(other.tracking) and @trail.covers(other.trail)
}

pub proof fn a_wider_context_describes_more(narrow: Context, wide: Context, approved: [List<u8>]) {
  claim if wide.stands_for(narrow) { narrow.leads_by_jump(wide, approved) }
}

pub proof fn a_reader_in_text_is_unharmed(context: Context, approved: [List<u8>]) {
  require context.place == :text
  claim every reader: Reader {
    if context.describes(reader, approved) { reader.is_unharmed() }
  }
}

// In quotes, a link that begins with `#` is relative, so it's safe to go on with it in any way.
// Without them, a browser ends up in the same state whether or not `#blocked` comes first.
pub proof fn a_link_may_be_blocked(
  context: Context,
  start: [u8],
  next: Context,
  approved: [List<u8>],
) {
  require context.place.can_begin_link(start), context.leads_by_markup(start, next, approved)
  claim context.leads_by_blocked_link(start, next, approved)

  prove every reader: Reader {
    if context.describes(reader, approved) {
      next.describes(
        reader.after_markup(blocked_link, approved).after_markup(start, approved),
        approved,
      )
    }
  } by {
    if context.place is :quoted_value(_, _, _) {
      a_prefix_changes_nothing_in_quotes(context, reader, blocked_link, approved)
    } else {
      a_first_byte_hides_the_prefix(context, reader, start, approved)
    }
  }
}

// Here and below, `prefix` is as much of `#blocked` as has been read.
proof fn a_prefix_changes_nothing_in_quotes(
  context: Context,
  reader: Reader,
  prefix: [u8],
  approved: [List<u8>],
) {
  require context.place is :quoted_value(_, _, _), context.describes(reader, approved)
  require prefix.first() == '#', every byte in prefix { byte is '#' | 'a'..='z' }

  spec after = reader.after_markup(prefix, approved)
  claim context.describes(after, approved)
  claim if after.browser.state is :quoted_value(_) {
    verdict(after.browser.value, approved) != :undecided
  }

  if prefix.size > 1 {
    a_prefix_changes_nothing_in_quotes(context, reader, prefix[..prefix.size - 1], approved)
  }
}

proof fn a_first_byte_hides_the_prefix(
  context: Context,
  reader: Reader,
  start: [u8],
  approved: [List<u8>],
) {
  require context.place is :before_value(_, _), context.place.can_begin_link(start)
  require context.describes(reader, approved)
  claim reader.after_markup(blocked_link, approved).after_markup(start, approved)
    == reader.after_markup(start, approved)

  if start.size > 1 {
    a_first_byte_hides_the_prefix(context, reader, start[..start.size - 1], approved)
  } else {
    a_prefix_begins_an_unquoted_value(context, reader, blocked_link, approved)
  }
}

proof fn a_prefix_begins_an_unquoted_value(
  context: Context,
  reader: Reader,
  prefix: [u8],
  approved: [List<u8>],
) {
  require context.place is :before_value(_, _), context.describes(reader, approved)
  require prefix.size > 0, every byte in prefix { byte is '#' | 'a'..='z' }

  claim reader.after_markup(prefix, approved)
    == if reader.browser.state == :raw_text {
      reader
    } else {
      Reader { ..reader, browser: reader.browser.to(:unquoted_value) }
    }

  if prefix.size > 1 {
    a_prefix_begins_an_unquoted_value(context, reader, prefix[..prefix.size - 1], approved)
  }
}

spec fn tracks(tracking: Tracking, tree: Tree) -> Bool {
  tracking == :lost
    or (not tree.may_have_anything_open
      and (if tree.has_frameset { tracking == :after_frameset })
      and if tree.is_at_integration_point() {
        tracking is :in_html_holder(holder) and spelling(holder) == tree.current
      })
}

// The names are those of some of the enclosures, in the same order. A reader doesn't see the ones
// that begin in a raw <noscript>.
spec fn are_among(names: [List<u8>], enclosures: [Element]) -> Bool {
  name = names.last() else return true
  innermost = enclosures.last() else return false
  rest = if innermost.name == name { names[..names.size - 1] } else { names }
  are_among(rest, enclosures[..enclosures.size - 1])
}

proof fn fewer_are_among(names: [List<u8>], enclosures: [Element]) {
  require are_among(names, enclosures), names.size > 0
  claim are_among(names[..names.size - 1], enclosures)

  if enclosures.last() is some(innermost) {
    (rest, outer) = (names[..names.size - 1], enclosures[..enclosures.size - 1])
    if innermost.name != names[names.size - 1] { fewer_are_among(names, outer) }

    if rest.size > 0 { fewer_are_among(rest, outer) }
  }
}

proof fn noscript_is_among(names: [List<u8>], enclosures: [Element]) {
  require are_among(names, enclosures), names.last() == "noscript"
  claim enclosures.has(:noscript)

  if enclosures.last() is some(innermost) and innermost != :noscript {
    noscript_is_among(names, enclosures[..enclosures.size - 1])
  }
}

// What `follow_tag` does to the enclosures.
spec fn changes_enclosures(before: [Element], tag: Tag, after: [Element]) -> Bool {
  if tag.element.role != :enclosure {
    after == before
  } else if tag.is_end {
    before == after + [tag.element]
  } else {
    after == before + [tag.element]
  }
}

proof fn a_seen_tag_stays_enclosed(
  before: [Element],
  tag: Tag,
  after: [Element],
  tree: Tree,
  name: [u8],
) {
  require changes_enclosures(before, tag, after),
    is_element(tag.element, name),
    are_among(tree.open, before)
  claim are_among(tree.after_tag(name, tag.is_end).open, after)

  if tag.is_end and tag.element.role != :enclosure and tree.open.last() == name {
    fewer_are_among(tree.open, before)
  }
}

proof fn a_hidden_tag_stays_enclosed(
  before: [Element],
  tag: Tag,
  after: [Element],
  names: [List<u8>],
) {
  require changes_enclosures(before, tag, after), are_among(names, before)
  require names.last() == "noscript", not ends_noscript(tag)
  claim are_among(names, after)

  fewer_are_among(names, before)
}

proof fn a_seen_tag_is_tracked(before: Context, tag: Tag, tree: Tree, name: [u8]) {
  require is_element(tag.element, name), are_among(tree.open, before.enclosures)
  require tracks(before.tracking, tree)
  claim tracks(before.tracking.after(tag, before.enclosures), tree.after_tag(name, tag.is_end))
}

// What `follow` does with a byte that it accepts.
spec fn Context.steps_to(self, next: Context, byte: u8, approved: [List<u8>]) -> Bool {
  not @is_ambiguous(byte)
    and @place.steps_to(next.place, byte, approved)
    and next.trail == @trail.after(byte, next.place)
    and if byte == '>' and @place.unquoted_tag() is some(tag) {
      changes_enclosures(@enclosures, tag, next.enclosures)
        and next.tracking == @tracking.after(tag, @enclosures)
    } else {
      next.enclosures == @enclosures and next.tracking == @tracking
    }
}

proof fn a_byte_is_followed(
  before: Context,
  after: Context,
  byte: u8,
  reader: Reader,
  approved: [List<u8>],
) {
  require before.steps_to(after, byte, approved), before.describes(reader, approved)
  claim after.describes(reader.after(byte, approved), approved)

  (browser, tree) = (reader.browser, reader.tree)
  next = browser.after(byte, approved)
  if tree.open.last() == "noscript" { noscript_is_among(tree.open, before.enclosures) }
  tags_end_together(before.place, browser, byte, approved)
  if byte == '>' and before.place.unquoted_tag() is some(tag) {
    if browser.ends_tag(byte) {
      prove is_tag(tag, next)
      a_seen_tag_stays_enclosed(before.enclosures, tag, after.enclosures, tree, next.tag)
      a_seen_tag_is_tracked(before, tag, tree, next.tag)
      prove after.describes(reader.after(byte, approved), approved)
    } else {
      a_hidden_tag_stays_enclosed(before.enclosures, tag, after.enclosures, tree.open)
      prove after.describes(reader.after(byte, approved), approved)
    }
  } else {
    prove not browser.ends_tag(byte)
    prove after.describes(reader.after(byte, approved), approved)
  }
}
