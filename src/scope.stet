// The renderer's view of the caller's data: its record, and where each running loop has got to.

import ./models/draft { amount_at, inside, value_at }
import ./paths { Amount, Limit, Limits, Path }
import ./values { Field, RenderError, Value }

// The values that a template can reach at one moment of rendering.
pub type Scope { pub readonly record: [Field], pub readonly loops: List<Loop> = [] }

// `is_shown` is about the item at `at`. A loop stays at the last item that it tried until it ends.
// `room` is what's left of its `within`.
pub data Loop {
  items: [Value],
  max: Amount,
  room: Amount,
  at: Size = 0,
  shown_before: Size = 0,
  is_shown: Bool,
} where shown_before <= at < items.size and shown_before + Int(is_shown) <= max

pub fn Loop.shown(self) -> Size { @shown_before + Int(@is_shown) }

pub fn Scope.new(record: [Field]) -> Scope { Scope { record } }

// This changes nothing. With `edit self`, the result borrows the caller's data and not the scope.
pub fn Scope.find(edit self, path: Path) -> Value fails RenderError {
  from self
  claim identical(self, old self)
  claim if succeeds { identical(value_at(path, @record, @loops), some(result)) }

  claim if fails error {
    value_at(path, @record, @loops) is none and error == :missing_field(path.written)
  }

  var value: Value = match path.origin {
    :record => :record(@record)
    :loop_item(depth) => {
      running = @loops.get(depth) else panic("an item is only named inside its loop")
      running.items[running.at]
    }
    :loop_rest(depth) => {
      running = @loops.get(depth) else panic("the rest is only named inside its loop")
      :number(running.items.size - running.shown())
    }
  }

  for at, name in path.fields {
    invariant identical(inside(value, path.fields[at..]), value_at(path, @record, @loops))

    :record(fields) = value else fail :missing_field(path.written)
    field = fields.first_where(field => field.name == name) else fail :missing_field(path.written)
    value = field.value
  }

  value
}

// Moves to the first item of a list, or returns false if it has none.
pub fn Scope.begin_loop(edit self, list: Path, limits: Limits) -> Bool fails RenderError {
  :list(items) = @find(list) else fail :wrong_kind(list.written)
  max = @amount_of(limits.max)
  room = @amount_of(limits.within)
  if items.is_empty() { return false }

  @loops.push(Loop { items, max, room, is_shown: max > 0 })
  true
}

fn Scope.amount_of(edit self, limit: Limit) -> Amount fails RenderError {
  claim identical(self, old self)
  claim if succeeds { result == amount_at(limit, @record, @loops) }
  claim if fails error {
    amount_at(limit, @record, @loops) fails other and other == error
  }

  match limit {
    :fixed(amount) => amount
    :named(path) => {
      :number(number) = @find(path) else fail :wrong_kind(path.written)
      Amount.of(number) else fail :wrong_kind(path.written)
    }
  }
}

pub fn Scope.innermost(self) -> read Loop {
  require @loops.size > 0

  @loops[@loops.size - 1]
}

// Takes the room that the innermost loop's item has left, or none if it didn't fit.
pub fn Scope.end_item(edit self, room_left: Amount?) {
  require @loops.size > 0

  edit running = @loops[@loops.size - 1]
  if room_left is some(room) { running.room = room } else { running.is_shown = false }
}

// Moves the innermost loop to its next item, or returns false if there's none to try.
pub fn Scope.next_item(edit self) -> Bool {
  require @loops.size > 0

  edit running = @loops[@loops.size - 1]
  if running.at + 1 == running.items.size or running.shown() == running.max { return false }

  running = Loop { ..running, at: running.at + 1, shown_before: running.shown(), is_shown: true }
  true
}

pub fn Scope.end_loop(edit self) {
  _ = @loops.pop() else panic("a loop's end is only reached from inside it")
}
