import /src/refusal { Refusal }
import /src/values { RenderError, Value }
import ./helpers { compiled, list, number, page, text }

test "a loop writes its body for each item, in order" (numbers: List<u8>) {
  items = numbers.map(n => Value.number(n))
  expect page(`[{{for n in ns}}{{n}},{{end}}]`, [list("ns", items)])
    == "[" + numbers.map(n => "{n},").join("") + "]"
}

test "an inner loop sees the outer one's item, and the page's record" {
  source = `{{for job in jobs}}{{for file in job.files}}{{host}}/{{job.id}}/{{file}} {{end}}{{end}}`
  (files, more_files) = ([Value.text("a"), :text("<")], [Value.text("c")])
  first = [number("id", 1), list("files", files)]
  second = [number("id", 2), list("files", [])]
  third = [number("id", 3), list("files", more_files)]
  jobs = [Value.record(first), :record(second), :record(third)]
  expect page(source, [text("host", "h"), list("jobs", jobs)]) == "h/1/a h/1/&lt; h/3/c "
}

test "an item's name hides another only inside its loop" {
  inner = [Value.number(1), :number(2)]
  expect page(
    `{{for a in a}}{{for a in a}}{{a}}{{end}}{{if a}}+{{end}}{{end}}{{for b in c}}{{b}}{{end}}{{b}}`,
    [list("a", [:list(inner), :list([])]), list("c", inner), text("b", ".")],
  ) == "12+12."
}

test "only a list can be looped over, and a list can't be written" {
  expect page(`{{for a in b}}{{end}}`, [text("b", "")]) fails RenderError.wrong_kind("b")
  expect page(`{{b}}`, [list("b", [])]) fails RenderError.wrong_kind("b")
  expect page(`{{for a in b}}{{a.c}}{{end}}`, [
    list("b", [:number(1)]),
  ]) fails RenderError.missing_field("a.c")
}

test "a loop may build a query, a path or a tag's attributes" {
  items = [Value.text("a&"), :text("b")]
  values = [list("vs", items)]
  expect page(`<a href="?{{for v in vs}}v={{v}}&amp;{{end}}">`, values)
    == `<a href="?v=a%26&amp;v=b&amp;">`
  expect page(`<a href="jobs{{for v in vs}}/{{v}}{{end}}">`, values) == `<a href="jobs/a%26/b">`
  expect page(`<p{{for v in vs}} x="{{v}}"{{end}}>`, values) == `<p x="a&amp;" x="b">`
}

test "a loop whose body ends in another context is refused" {
  source = each(
    `{{for v in vs}}{{v}}<script>{{end}}</script>`,
    `<p title="{{for v in vs}}{{v}}" onclick="{{end}}">`,
    `<a href="{{for v in vs}}{{v}}{{end}}">`,
    `<p {{for v in vs}}click="{{v}}" on{{end}}>`,
  )
  expect compiled(source) fails Refusal { reason: :loop_changes_context, .. }
}

test "a loop that begins after an attribute's value can't end in a name" {
  expect compiled(`<option value="a"{{for v in vs}} selected{{end}}>`) fails Refusal {
    reason: :loop_changes_context,
    ..,
  }

  expect page(`<option value="a" {{for v in vs}}selected {{end}}>`, [list("vs", [:number(1)])])
    == `<option value="a" selected >`
}

test "a loop has to be well formed" {
  expect compiled(`{{for a in b}}{{else}}{{end}}`) fails Refusal { reason: :stray_directive, .. }
  expect compiled(`{{for a in b}}`) fails Refusal { reason: :unclosed_block, .. }
  expect compiled(each(`{{for a}}`, `{{for a.b in c}}`, `{{for end in c}}`)) fails Refusal {
    reason: :bad_directive,
    ..,
  }
}

test "a page that outgrows its limit in a loop is an error" {
  items = List.filled(1000, Value.text("abc"))
  template = compiled(`{{for a in vs}}{{for b in vs}}{{for c in vs}}{{c}}{{end}}{{end}}{{end}}`)
  expect template.render([list("vs", items)], 10_000) fails :too_large
}
