// The caller's data, which is read where it lies.

import ./draft { inside, value_at }

// Text may be any bytes. It's taken as UTF-8, but doesn't have to be valid.
pub type Value = text([u8]) | number(Int) | flag(Bool) | list([Value]) | record([Field])

pub data Field { name: [u8], value: Value }

pub fn Value.is_true(self) -> Bool {
  match self {
    :text(text) => not text.is_empty()
    :number(number) => number != 0
    :flag(flag) => flag
    :list(items) => not items.is_empty()
    :record(fields) => not fields.is_empty()
  }
}

// Where a template finds a value. `written` is how the template spells that, for error messages,
// with each of a fragment's arguments replaced by what was passed for it.
pub data Path { origin: Origin, fields: List<Text>, written: Text }

// The page's record, or the current item of one of the running loops, where 0 is the outermost.
pub type Origin = record | loop_item(depth: Size)

// The last two hold the name that the template asked for, such as `job.owner`.
pub type RenderError = too_large | missing_field(Text) | wrong_kind(Text)

// Returns a line for the server's log.
export fn RenderError.describe(self) -> Text {
  match self {
    :too_large => "the page is over its size limit"
    :missing_field(name) => "the record has no {name}"
    :wrong_kind(name) => "{name} is the wrong kind of value for its place in the template"
  }
}

// The values that a template can reach at one moment of rendering.
pub type Scope { pub readonly record: [Field], pub readonly loops: List<Loop> = [] }

pub data Loop { items: [Value], at: Size = 0 } where at < items.size

pub fn Scope.new(record: [Field]) -> Scope { Scope { record } }

// This changes nothing. With `edit self`, the result borrows the caller's data and not the scope.
pub fn Scope.find(edit self, path: Path) -> Value fails RenderError {
  from self
  claim identical(self, old self)
  claim if succeeds { identical(value_at(path, @record, @loops), some(result)) }
  claim if fails error {
    value_at(path, @record, @loops) is none and error == :missing_field(path.written)
  }

  var value: Value = match path.origin {
    :record => :record(@record)
    :loop_item(depth) => {
      running = @loops.get(depth) else panic("an item is only named inside its loop")
      running.items[running.at]
    }
  }

  for at, name in path.fields {
    invariant identical(inside(value, path.fields[at..]), value_at(path, @record, @loops))

    :record(fields) = value else fail :missing_field(path.written)
    field = fields.first_where(field => field.name == name) else fail :missing_field(path.written)
    value = field.value
  }

  value
}

// Moves to the first item of a list, or returns false if it has none.
pub fn Scope.begin_loop(edit self, list: Path) -> Bool fails RenderError {
  :list(items) = @find(list) else fail :wrong_kind(list.written)
  if items.is_empty() { return false }

  @loops.push(Loop { items })
  true
}

// Moves the innermost loop to its next item, or ends it and returns false.
pub fn Scope.next_item(edit self) -> Bool {
  running = @loops.pop() else panic("a loop's end is only reached from its body")
  if running.at + 1 == running.items.size { return false }

  @loops.push(Loop { ..running, at: running.at + 1 })
  true
}
