// A blank may only be in an attribute that the library knows.

import /src/refusal { Refusal }
import ./helpers { compiled, page, text }

test "a blank is refused in an attribute that isn't listed" {
  source = each(
    `<img lowsrc="{{v}}">`,
    `<iframe SANDBOX="{{v}}"></iframe>`,
    `<iframe allow="{{v}}"></iframe>`,
    `<a x:href="{{v}}">`,
    `<b hx-get="{{v}}">`,
    `<b @click="{{v}}">`,
    `<b title="a" database = 'b {{v}}'>`,
  )
  expect compiled(source) fails Refusal { reason: :unlisted_attribute, .. }
}

test "a listed attribute is escaped as text" {
  name = each(
    "title",
    "ALT",
    "class",
    "id",
    "name",
    "value",
    "for",
    "placeholder",
    "lang",
    "datetime",
    "colspan",
    "max",
    "width",
    "x",
    "d",
    "points",
    "viewBox",
    "transform",
    "color",
    "data-job",
    "aria-label",
  )
  expect page("<p {name}=" + `"{{v}}">`, [text("v", `a"b`)]) == "<p {name}=" + `"a&quot;b">`
}

const readme: [u8] = embed "../README.md"

test "every attribute that README.md lists takes a blank" {
  start = each("- **Links:**", "- **Text:**", "- **Numbers:**", "- **Colors:**", "- **Shapes:**")
  line = readme.split('\n').first_where(line => line.starts_with(start)) else panic("it has a list")
  for word in line[start.size..].split(',') {
    name = word.trim_chars(ascii_set(" `"))
    expect compiled(concat(["<p ", name, `="{{v}}">`])) succeeds
  }
}

test "any other reason to refuse a template comes first" {
  expect compiled(each(`<b onclick="{{v}}">`, `<b a="{{v}}" onclick="{{v}}">`)) fails Refusal {
    reason: :blank_in_script,
    ..,
  }

  expect compiled(`<meta content="{{v}}">`) fails Refusal { reason: :blank_in_page_setting, .. }
  expect compiled(`<b a={{v}}>`) fails Refusal { reason: :blank_in_tag, .. }
}

test "an attribute with no blank may have any name, whichever branch or pass writes it" {
  source = each(
    `<iframe sandbox="{{if a}}allow-forms{{end}}" title="{{v}}"></iframe>`,
    `<a {{if a}}title="{{v}}{{else}}rel="help{{end}}">{{v}}`,
    `<a {{if a}}title={{else}}rel={{end}}"help">`,
    `<a {{if a}}title {{else}}rel {{end}}="help">`,
    `<a title="{{for v in vs}}b" rel="{{end}}">`,
    `<a rel="{{for v in vs}}" title="{{v}}{{end}}">`,
  )
  expect compiled(source) succeeds
}

test "a blank is refused if any branch or pass puts it in an attribute that isn't listed" {
  source = each(
    `<a {{if a}}title="{{else}}rel="{{end}}{{v}}">`,
    `<a {{if a}}rel={{else}}title={{end}}"{{v}}">`,
    `<a {{if a}}title {{else}}rel {{end}}="{{v}}">`,
    `<a title="{{for v in vs}}{{v}}" rel="{{end}}">`,
    `<a title={{for v in vs}}"{{v}}" rel={{end}}"">`,
    `<a title="{{for v in vs}}" rel="{{end}}{{v}}">`,
    `<a rel="{{for v in vs}}" title="{{end}}{{v}}">`,
  )
  expect compiled(source) fails Refusal { reason: :unlisted_attribute, .. }
}
