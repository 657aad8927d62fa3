// What the tests of whole templates share.

import random
import /src/refusal { Refusal }
import /src/values { Field, Value }
import /src/walk { Fragment }
import /stencil { Template, compile }

pub const white_space: List<Text> = [" ", "\t", "\n", "\u{c}", "\r"]

pub fn compiled(source: [u8], fragments: [Fragment] = []) -> Template fails Refusal {
  compile(source, fragments, ["https", "ipp"], 100_000)
}

pub fn page(source: [u8], record: [Field], fragments: [Fragment] = []) -> Text {
  compiled(source, fragments).render(record, 1_000_000).into_text()
    else panic("a page is always UTF-8")
}

// The record has just the text `v`, the flag `a` and an empty list `xs`.
pub fn page_for(source: Str, v: Str = "x", a: Bool = false) -> Text {
  page(source, [text("v", v), flag("a", a), list("xs", [])])
}

// The page renders at a size limit of just its own size, and at no smaller one.
pub fn expect_exactly(template: Template, record: [Field], expected: [u8]) {
  expect template.render(record, u64.max_value()) == expected
  expect template.render(record, u64(expected.size)) == expected
  for limit in 0..expected.size { expect template.render(record, u64(limit)) fails :too_large }
}

pub fn pick(edit rng: random.Rng, choices: [Text]) -> Text { choices[rng.below(choices.size)] }

pub fn text(name: [u8], value: [u8]) -> Field { Field { name, value: :text(value) } }

pub fn number(name: [u8], value: Int) -> Field { Field { name, value: :number(value) } }

pub fn record(name: [u8], fields: [Field]) -> Field { Field { name, value: :record(fields) } }

pub fn flag(name: [u8], value: Bool) -> Field { Field { name, value: :flag(value) } }

pub fn list(name: [u8], items: [Value]) -> Field { Field { name, value: :list(items) } }
