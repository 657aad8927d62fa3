// The caller's data, which is read where it lies, and the errors that rendering it can give.

// Text may be any bytes. It's taken as UTF-8, but doesn't have to be valid.
pub type Value = text([u8]) | number(Int) | flag(Bool) | list([Value]) | record([Field])

pub data Field { name: [u8], value: Value }

pub fn Value.is_true(self) -> Bool {
  match self {
    :text(text) => not text.is_empty()
    :number(number) => number != 0
    :flag(flag) => flag
    :list(items) => not items.is_empty()
    :record(fields) => not fields.is_empty()
  }
}

// The last two hold the name that the template asked for, such as `job.owner`.
pub type RenderError = too_large | missing_field(Text) | wrong_kind(Text)

// Returns a line for the server's log.
export fn RenderError.describe(self) -> Text {
  match self {
    :too_large => "the page is over its size limit"
    :missing_field(name) => "the record has no {name}"
    :wrong_kind(name) => "{name} is the wrong kind of value for its place in the template"
  }
}
