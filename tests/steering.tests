// A value mustn't send a link anywhere that the template's author didn't allow.

import /src/compiler { Fragment }
import /src/values { Field, RenderError, Value }
import ./helpers { compiled, flag, list, page, text }

// Returns what's written between the quotes.
fn href(link: Str, record: [Field]) -> Text {
  written = page(`<a href="` + link + `">`, record)
  written[`<a href="`.size..written.size - `">`.size]
}

test "a whole link that begins with two slashes is blocked" {
  link = each("//evil.example/x", "///evil.example", "//")
  expect href(`{{u}}`, [text("u", link)]) == "#blocked"
}

test "a whole link may have two slashes later on, and may climb" {
  link = each("/jobs//1", "../jobs", "https://other.example//x", "/", "/a/%2e%2e/..")
  expect href(`{{u}}`, [text("u", link)]) == link
}

test "a link is blocked if it begins with two slashes that the template didn't put together" {
  (link, a) = each(
    (`/{{a}}/{{b}}`, ""),
    (`/{{if a}}{{a}}{{end}}/{{b}}`, ""),
    (`/{{if a}}{{a}}{{end}}/evil.example`, ""),
    (`/{{for x in xs}}{{x}}{{end}}/evil.example`, ""),
    (`/{{if a}}/{{b}}{{end}}`, "yes"),
    (`{{a}}/{{b}}`, "/"),
  )
  expect href(link, [text("a", a), text("b", "evil.example"), list("xs", [])])
    == "#blocked//evil.example"
}

test "other slashes at the start of a link are kept" {
  values = [text("a", "lab"), text("b", "evil.example"), text("h", "cdn.example"), text("no", "")]
  expect href(`//{{h}}/x`, values) == "//cdn.example/x"
  expect href(`/{{a}}/{{b}}`, values) == "/lab/evil.example"
  expect href(`{{no}}/{{b}}`, values) == "/evil.example"
  expect href(`{{no}}//{{h}}`, values) == "//cdn.example"
  expect href(`https:/{{no}}/{{h}}`, values) == "https://cdn.example"
  expect href(`/{{if no}}a{{end}}/b`, values) == "//b"

  rest = [Fragment { name: "rest", source: `/{{h}}` }]
  expect page(`<a href="/{{! a comment }}{{use rest}}">`, values, rest)
    == `<a href="//cdn.example">`
}

test "a slash counts however a browser lets it be spelled" {
  start = each("/", " /", "\u{1}\n/", "/\t", "/&Tab;", "/&#10;")
  second = each("/", "\\", "\r/", "&sol;", "&bsol;", "&#47;", "&#X02f", `&#4{{if b}}7{{end}};`)
  values = [text("a", ""), flag("b", true)]
  expect href(start + `{{a}}` + second, values).starts_with("#blocked" + start)
  expect href(`\{{a}}\`, values) == `#blocked\\`
}

test "a reference that isn't a slash doesn't count as one" {
  second = each("&sol", "&Sol;", "&solidus;", "&#;", "&#x;", "&#470;", "&#4294967343;", "&amp;#47;")
  expect href(`/{{a}}` + second, [text("a", "")]) == "/" + second
}

test "a missing field in a blocked link is still an error" {
  expect href(`/{{a}}/{{b}}`, [text("a", "")]) fails RenderError.missing_field("b")
}

test "each link is judged alone, wherever its quotes are" {
  items = [Value.text(""), :text("a"), :text("")]
  values = [list("xs", items), flag("on", true), text("no", "")]
  expect page(`<a href="/{{for x in xs}}{{x}}/b"><a href="/{{end}}">`, values)
    == `<a href="#blocked//b"><a href="/a/b"><a href="#blocked//b"><a href="/">`
  expect page(`<a href="/{{for x in xs}}/b"><a href="/{{x}}{{end}}">`, values)
    == `<a href="#blocked//b"><a href="#blocked//b"><a href="/a/b"><a href="/">`
  expect page(`<a {{if on}}href='/{{else}}src='/b{{end}}{{no}}/"' title='/{{no}}/'>`, values)
    == `<a href='#blocked//"' title='//'>`
}

test "the size limit counts a blocked link as it's written" {
  template = compiled(`<a href="/{{a}}/b">`)
  expect template.render([text("a", "")], 22) == `<a href="#blocked//b">`
  expect template.render([text("a", "")], u64(each(0..22))) fails :too_large
}
