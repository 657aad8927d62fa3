import /src/refusal { Refusal }
import /src/values { RenderError }
import /stencil { compile }
import ./helpers { compiled, expect_exactly, number, page, record, text }

test "one value is escaped differently in each place" {
  source = `<a href="{{v}}" title='{{v}}'>{{ v }}</a><img src="/preview/{{v}}">`
  expect page(source, [text("v", "/a b&'")])
    == `<a href="/a%20b&amp;%27" title='/a b&amp;&#39;'>`
      + `/a b&amp;&#39;</a><img src="/preview/%2Fa%20b%26%27">`
}

test "a scheme can't be put together from two values" {
  values = [text("a", "javascript"), text("b", ":alert(1)")]
  expect page(`<a href="{{a}}{{b}}">`, values) == `<a href="javascript%3Aalert%281%29">`
}

test "a blank may name a number, or a field of a record" {
  expect page(`{{job.pages}}`, [record("job", [number("pages", Int.min_value())])])
    == "-9223372036854775808"
}

test "the first of two fields with one name is used" {
  expect page(`{{a}}`, [text("a", "1"), text("a", "2")]) == "1"
}

test "a value that looks like a template is only text" {
  expect page(`{{a}}`, [text("a", `{{b}}`)]) == `{{b}}`
}

test "a comment writes nothing, and four braces write two" {
  expect page(`a{{! <script> }}b {{{{c}} { }`, []) == `ab {{c}} { }`
  expect page("", []) == ""
}

test "a missing field or a value of the wrong kind is an error" {
  expect page(`{{job.name}}`, []) fails RenderError.missing_field("job.name")
  expect page(`{{job.name}}`, [text("job", "a")]) fails RenderError.missing_field("job.name")
  expect page(`{{job}}`, [record("job", [])]) fails RenderError.wrong_kind("job")
  expect RenderError.missing_field("job.name").describe() == "the record has no job.name"
}

test "a page renders at any limit that it fits, and at no other" (value: List<u8>) {
  source = each(`<p>{{v}}</p>`, `{{v}}`, `<a href="{{v}}">`, `<a href="/{{v}}">`)
  template = compiled(source)
  whole = template.render([text("v", value)], u64.max_value())
  expect_exactly(template, [text("v", value)], whole)
}

test "a blocked link takes only the room of what's written in its place" {
  link = "javascript:" + "a".repeat(1000)
  expect_exactly(compiled(`<a href="{{v}}">`), [text("v", link)], `<a href="#blocked">`)
}

test "a refusal says where the fault is" {
  _ = compiled("<p>\n<script>go(" + `{{job}})</script>`) catch refusal {
    expect refusal.describe()
      == "line 2, column 12: a blank can't be in a script, an event handler or srcdoc"
    return
  }

  expect false
}

test "faults in the source are refused" {
  expect compiled(`<a href="{{a}}b:">`) fails Refusal { reason: :unclear_scheme, column: 16, .. }
  expect compiled(['a', 0xff]) fails Refusal { reason: :not_utf8, column: 2, .. }
  expect compiled(`a{{b}`) fails Refusal { reason: :unclosed_braces, column: 2, .. }
  expect compile("", [], ["javascript"], 0) fails Refusal { reason: :bad_scheme, line: 0, .. }
}

test "braces have to hold something that makes sense" {
  source = each(`{{}}`, `{{a b}}`, `{{a.}}`, `{{.a}}`, `{{a-b}}`, `{{{raw}}}`)
  expect compiled(source) fails Refusal { reason: :bad_directive, .. }
}

test "a template has to end in text" {
  source = each("<", "<p", `<p a="`, "<!--", "<script>", "<title>")
  expect compiled(source) fails Refusal { reason: :unfinished_markup, .. }
}
