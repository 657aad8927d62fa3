// A page that's being written, which can't outgrow its limit.
//
// An item that may yet be left out is written to a page of its own. If that outgrows its limit, the
// rest is only measured, to learn whether the item is left out or makes the whole page too large.

part proofs/page

import ./context { Context }
import ./escape {
  Escaping, add_value, any_value_is_escaped, blocked_link, is_escaped, least_size, measure_value,
}
import ./link { Link }
import ./models/browser { Piece }
import ./models/draft { OpenLink }
import ./models/tree { read_page }
import ./models/value_bytes { escaped }
import ./paths { Amount }
import ./schemes { Schemes }
import ./values { RenderError }

// Only an item's page has a `room`, which is the most that it may come to and be shown. `unkept`
// counts the bytes that were only measured, and `link` is the one that's being written, if any.
pub type Page {
  pub readonly size_limit: u64,
  pub readonly room: Amount? = none,
  pub readonly bytes: List<u8> = [],
  unkept: u64 = 0,
  link: Link? = none,
  link_start: Size = 0,
  pub readonly history: ProofOnly<History> = proof_only(History {}),
}
  claim @bytes.size <= @size_limit and if @room is some(room) { @size_limit <= room }
  claim @bytes.size + @unkept <= min(@history.whole.size, u64.max_value())
  claim @bytes.size + @unkept == @history.whole.size
    or (@room is some(room) and @bytes.size + @unkept > room)
  claim if @unkept == 0 {
    @bytes == @history.whole
  } else {
    @room is not none and @bytes.size + @unkept > @size_limit
  }
  claim @history.before + @history.whole == @history.pieces.flat_map(piece => piece.bytes)
  claim (@link is none) == (@history.open_link is none)
  claim if @link is some(link) and @history.open_link is some(open) {
    (link.describes(open.address)
        or (@unkept > 0 and @room is some(room) and @bytes.size + @unkept > room))
      and 0 <= open.start <= @history.whole.size
      and (@unkept > 0 or open.start == @link_start)
      and @history.blocked_pieces.flat_map(piece => piece.bytes)
        == @history.before
          + (@history.whole[..open.start] + blocked_link.bytes + @history.whole[open.start..])
  }

pub fn Page.new(size_limit: u64) -> Page { Page { size_limit } }

// The context describes every reader of this page, whether or not its link is then blocked.
pub spec fn Page.is_in(self, context: Context, approved: [List<u8>]) -> Bool {
  every choices: List<Bool> {
    context.describes(read_page(@history.pieces, choices, approved), approved)
      and (@history.open_link is none
        or context.describes(read_page(@history.blocked_pieces, choices, approved), approved))
  }
}

// Wherever a blank leads from a context of the earlier page, this page is there.
pub spec fn Page.is_blank_after(
  self,
  earlier: Page,
  escaping: Escaping,
  approved: [List<u8>],
) -> Bool {
  every context: Context {
    every next: Context {
      if context.leads_by_blank(escaping, next, approved) and earlier.is_in(context, approved) {
        @is_in(next, approved)
      }
    }
  }
}

// An item's page takes any number of bytes.
pub spec fn Page.refuses(self, whole: [u8]) -> Bool { @room is none and whole.size > @size_limit }

pub fn Page.add_markup(edit self, markup: [u8]) fails RenderError {
  claim @setting() == (old self).setting()
  spec longer = old @history.whole + markup
  claim if @refuses(longer) { fails :too_large } else { succeeds and @history.whole == longer }
  claim if succeeds {
    @history.pieces == old @history.pieces + [Piece { bytes: markup, is_blank: false }]
      and @history.blocked_pieces
        == old @history.blocked_pieces + [Piece { bytes: markup, is_blank: false }]
      and identical(@history.open_link, (old @history.open_link).map(open => open.after(markup)))
  }

  if @can_keep(markup.size) {
    // Many links begin with just a `/`, and pushing that is faster.
    if markup is [byte] { @bytes.push(byte) } else { @bytes.extend(markup) }
  } else {
    @unkept = @unkept_after(u64(markup.size))
  }

  if edit @link is some(link) { link.add(markup) }
  @history = proof_only(@history.after_markup(markup))
}

// A page of plain text is slower if this isn't inlined.
pub inline fn Page.add_blank(edit self, value: [u8], escaping: Escaping, schemes: Schemes)
    fails RenderError {
  claim @setting() == (old self).setting()
  spec written = escaped(value, escaping, schemes.names)
  spec longer = old @history.whole + written
  claim if @refuses(longer) { fails :too_large } else { succeeds and @history.whole == longer }
  claim if succeeds {
    identical(
      @history.open_link,
      (old @history.open_link).map(open => open.after_blank(written, escaping)),
    )
  }

  claim if succeeds { @is_blank_after(old self, escaping, schemes.names) }

  proof a_blank_is_read(self, value, escaping, schemes)

  // Checking first keeps a huge value from taking the memory that the limit was meant to save.
  (start, least) = (@bytes.size, least_size(value, escaping, schemes))
  var is_kept = @can_keep(least)
  if is_kept {
    add_value(edit @bytes, value, escaping, schemes)
    is_kept = u64(@bytes.size) <= @size_limit
  }

  if is_kept {
    if edit @link is some(link) { link.add(@bytes[start..]) }
  } else {
    @bytes.truncate(start)
    (@unkept, @link) = @measured(value, escaping, schemes)
  }

  if edit @link is some(link) {
    link.add_seam()
    if escaping == :link_part { link.add_encoded_blank() }
  }

  @history = proof_only(@history.after_blank(written, escaping))
}

// Returns `unkept` and `link` as they are after a value that can't be kept.
fn Page.measured(self, value: [u8], escaping: Escaping, schemes: Schemes) -> (u64, Link?)
    fails RenderError {
  // A value that's sure to be too long isn't read.
  at_least = @unkept_after(u64(least_size(value, escaping, schemes)))
  if @is_over_with(at_least) { return (at_least, @link) }

  var link = @link
  size = measure_value(edit link, value, escaping, schemes)
  (@unkept_after(u64(size)), link)
}

// Adds the two parts of a shortened blank.
pub fn Page.add_texts(edit self, texts: ([u8], [u8]), schemes: Schemes) fails RenderError {
  claim @setting() == (old self).setting()
  spec first = escaped(texts.0, :text, schemes.names)
  spec second = escaped(texts.1, :text, schemes.names)
  spec longer = old @history.whole + first + second
  claim if @refuses(longer) { fails :too_large } else { succeeds and @history.whole == longer }
  claim if succeeds {
    identical(
      @history.open_link,
      (old @history.open_link).map(
        open => open.after_blank(first, :text).after_blank(second, :text)
      ),
    )
  }

  claim if succeeds {
    every context: Context {
      if context.leads_by_blank(:text, context, schemes.names)
          and (old self).is_in(context, schemes.names) {
        @is_in(context, schemes.names)
      }
    }
  }

  @add_blank(texts.0, :text, schemes)
  @add_blank(texts.1, :text, schemes)
}

// Notes that the template has a directive here.
pub fn Page.add_seam(edit self) {
  claim identical(@history.open_link, (old @history.open_link).map(open => open.after_seam()))
  claim @history.pieces == old @history.pieces
  claim @history.blocked_pieces == old @history.blocked_pieces

  if edit @link is some(link) { link.add_seam() }
  @history = proof_only(@history.after_seam())
}

pub fn Page.begin_link(edit self) {
  claim @history.pieces == old @history.pieces
  claim @history.blocked_pieces
    == @history.pieces + [Piece { bytes: blocked_link.bytes, is_blank: false }]
  claim identical(@history.open_link, some(OpenLink { start: @history.whole.size }))

  @link = Link.new()
  @link_start = @bytes.size
  @history = proof_only(@history.with_link_begun())
}

// Blocks the link if a value has steered it. All that was written stays, so a page only ever grows.
pub fn Page.end_link(edit self) fails RenderError {
  claim @setting() == (old self).setting()
  spec ended = if old @history.open_link is some(open) {
    open.ended(old @history.whole)
  } else {
    old @history.whole
  }

  claim if @refuses(ended) { fails :too_large } else { succeeds and @history.whole == ended }
  claim if succeeds {
    @history.open_link is none
      and (@history.pieces == old @history.pieces
        or (old @history.open_link is not none and @history.pieces == old @history.blocked_pieces))
  }

  if @link is some(link) and link.is_steered() {
    if @can_keep(blocked_link.size) {
      @bytes.replace_range(@link_start, @link_start, copy blocked_link.bytes)
    } else {
      @unkept = @unkept_after(u64(blocked_link.size))
    }
  }

  @link = none
  @history = proof_only(@history.with_link_ended())
}

// Returns an empty page for the next item. It keeps no more than could be added to this one.
pub fn Page.new_item(self, room: Amount) -> Page {
  claim result.setting().follows(self) and result.room == room
  claim result.history.whole == []
    and result.history.pieces == @history.pieces
    and result.history.open_link is none

  spare = if @unkept == 0 { @size_limit - u64(@bytes.size) } else { 0 }
  Page {
    size_limit: min(u64(room), spare),
    room,
    history: proof_only(
      History { before: @history.before + @history.whole, pieces: @history.pieces }
    ),
  }
}

// What never changes about a page.
pub spec data Setting { size_limit: Int, room: Amount?, before: List<u8> }

pub spec fn Page.setting(self) -> Setting {
  Setting { size_limit: @size_limit, room: @room, before: @history.before }
}

// This is an item's page, and whatever it's too large to keep is too large for its room or for
// `outer`.
pub spec fn Setting.follows(self, outer: Page) -> Bool {
  @before == outer.history.before + outer.history.whole
    and @room is some(room)
    and @size_limit >= min(room, outer.size_limit - outer.history.whole.size)
}

// Adds the whole item and returns the room that it leaves, or returns none if it doesn't fit.
pub fn Page.add_item(edit self, item: Page) -> Amount? fails RenderError {
  proved require item.setting().follows(self)

  claim @setting() == (old self).setting()
  spec longer = old @history.whole + item.history.whole
  claim if item.room is some(room) and item.history.whole.size <= room {
    if @refuses(longer) {
      fails :too_large
    } else {
      succeeds
        and result is some(left)
        and left == room - item.history.whole.size
        and @history.whole == longer
        and @history.pieces == item.history.pieces
    }
  } else {
    succeeds
      and result is none
      and @history.whole == old @history.whole
      and @history.pieces == old @history.pieces
  }

  claim @history.open_link is none

  // An item begins and ends in text.
  @link = none
  @history = proof_only(History { ..@history, open_link: none })

  room = item.room else never
  if item.is_over_with(item.unkept) { return none }

  size = u64(item.bytes.size) + item.unkept
  if item.unkept == 0 and @can_keep(item.bytes.size) {
    @bytes.extend(item.bytes)
  } else {
    @unkept = @unkept_after(size)
  }

  @history = proof_only(History { ..@history, whole: longer, pieces: item.history.pieces })
  room - Int(size)
}

fn Page.can_keep(self, size: Size) -> Bool {
  @unkept == 0 and u64(@bytes.size + size) <= @size_limit
}

// Returns `unkept` as it is after more bytes that can't be kept. Once an item is over its room, it
// doesn't matter by how much.
fn Page.unkept_after(self, size: u64) -> u64 fails RenderError {
  require size < 1 << 63

  if @room is none { fail :too_large }
  if @is_over_with(@unkept) { @unkept } else { @unkept + size }
}

fn Page.is_over_with(self, unkept: u64) -> Bool {
  @room is some(room) and i128(unkept) > room - @bytes.size
}

pub fn Page.into_bytes(take self) -> List<u8> { @bytes }
