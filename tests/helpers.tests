import /src/refusal { Refusal }
import /src/values { Field, Value }
import /stencil { Template, compile }

pub fn compiled(source: [u8]) -> Template fails Refusal { compile(source, ["https", "ipp"]) }

pub fn page(source: [u8], record: [Field]) -> Text {
  compiled(source).render(record, 1_000_000).into_text() else panic("a page is always UTF-8")
}

pub fn text(name: [u8], value: [u8]) -> Field { Field { name, value: :text(value) } }

pub fn number(name: [u8], value: Int) -> Field { Field { name, value: :number(value) } }

pub fn record(name: [u8], fields: [Field]) -> Field { Field { name, value: :record(fields) } }

pub fn flag(name: [u8], value: Bool) -> Field { Field { name, value: :flag(value) } }

pub fn list(name: [u8], items: [Value]) -> Field { Field { name, value: :list(items) } }
