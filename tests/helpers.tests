import /src/refusal { Refusal }
import /src/values { Field, Value }
import /src/walk { Fragment }
import /stencil { Template, compile }

pub fn compiled(source: [u8], fragments: [Fragment] = []) -> Template fails Refusal {
  compile(source, fragments, ["https", "ipp"], 100_000)
}

pub fn page(source: [u8], record: [Field], fragments: [Fragment] = []) -> Text {
  compiled(source, fragments).render(record, 1_000_000).into_text()
    else panic("a page is always UTF-8")
}

pub fn text(name: [u8], value: [u8]) -> Field { Field { name, value: :text(value) } }

pub fn number(name: [u8], value: Int) -> Field { Field { name, value: :number(value) } }

pub fn record(name: [u8], fields: [Field]) -> Field { Field { name, value: :record(fields) } }

pub fn flag(name: [u8], value: Bool) -> Field { Field { name, value: :flag(value) } }

pub fn list(name: [u8], items: [Value]) -> Field { Field { name, value: :list(items) } }
