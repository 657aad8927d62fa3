import /src/refusal { Refusal }
import /src/values { RenderError }
import ./helpers { compiled, flag, number, page, record, text }

test "a condition chooses one branch" {
  (a, b) = (each(true, false), each(true, false))
  source = `{{if a}}1{{if not b}}2{{else}}3{{end}}{{else}}4{{if b}}5{{end}}{{end}}.`
  expected = if a and b { "13." } else if a { "12." } else if b { "45." } else { "4." }
  expect page(source, [flag("a", a), flag("b", b)]) == expected
}

test "what's empty or zero is false, and the rest is true" {
  source = `{{if v}}yes{{else}}no{{end}}`
  expect page(source, [each(text("v", ""), number("v", 0), record("v", []))]) == "no"
  expect page(source, [each(text("v", "0"), number("v", -1), record("v", [flag("a", false)]))])
    == "yes"
}

test "a field has to be there only if it's reached" {
  expect page(`{{if a}}{{b}}{{end}}`, [flag("a", false)]) == ""
  expect page(`{{if a}}{{end}}`, []) fails RenderError.missing_field("a")
  expect page(`{{a}}`, [flag("a", true)]) fails RenderError.wrong_kind("a")
}

test "branches that end in different contexts are refused" {
  source = each(
    `{{if a}}<a href="{{end}}`,
    `{{if a}}<b>{{else}}<b {{end}}`,
    `{{if a}}<script>{{end}}`,
    `{{if a}}<title>{{else}}<textarea>{{end}}`,
    `{{if a}}<!--{{end}}`,
    `{{if a}}<{{end}}`,
    `<{{if a}}script{{else}}p{{end}}>`,
    `<a {{if a}}href="{{else}}title="{{end}}`,
    `<a title={{if a}}"{{else}}'{{end}}`,
    `<a href="{{if a}}/jobs/{{end}}{{v}}">`,
    `<a href="{{if a}}https:{{else}}javascript:{{end}}{{v}}">`,
  )
  expect compiled(source) fails Refusal { reason: :branches_differ, .. }
}

test "the second branch starts from where the first did" {
  source = `<a href="{{if a}}/{{v}}{{else}}{{v}}{{end}}">`
  expect page(source, [flag("a", true), text("v", "a:b")]) == `<a href="/a%3Ab">`
  expect page(source, [flag("a", false), text("v", "a:b")]) == `<a href="#blocked">`
}

test "a branch may add an attribute" {
  source = each(
    `<input {{if a}}checked{{end}} name="{{v}}">`,
    `<input{{if a}} checked{{end}}{{if not a}} disabled{{end}} name="{{v}}">`,
    `<input {{if a}}checked {{end}}name="{{v}}">`,
  )
  expect page(source, [flag("a", true), text("v", "<")]) == `<input checked name="&lt;">`
}

test "an attribute can't be named by one branch and finished after it" {
  source = each(
    `<a {{if a}}on{{end}}click="{{v}}">`,
    `<a {{if a}}onclick{{else}}title{{end}}="{{v}}">`,
    `<a {{if a}}onclick {{end}} ="x y="{{v}}">`,
    `<{{if a}}scr{{else}}p{{end}}ipt>`,
  )
  expect compiled(source) fails Refusal { reason: :unclear_attribute, .. }
}

test "branches may choose a link, but can't spell a scheme" {
  expect page(`<a href="{{if a}}a.html{{else}}/b{{end}}?c&amp;d">`, [flag("a", true)])
    == `<a href="a.html?c&amp;d">`
  expect compiled(`<a href="{{if a}}javascript{{else}}/b{{end}}:{{v}}">`) fails Refusal {
    reason: :unclear_scheme,
    ..,
  }
}

test "branches may choose a link with an unapproved scheme only if they also close it" {
  expect compiled(`<a href="{{if a}}{{v}}{{else}}mailto:b{{end}}">`) fails Refusal {
    reason: :branches_differ,
    ..,
  }

  expect page(`<a href={{if a}}"{{v}}"{{else}}"mailto:b"{{end}}>`, [flag("a", false)])
    == `<a href="mailto:b">`
}

test "an unquoted value is a context of its own" {
  expect compiled(`<td {{if a}}colspan=2{{end}}>`) fails Refusal { reason: :branches_differ, .. }
  expect compiled(`<td {{if a}}colspan="2"{{end}}>`) succeeds
}

test "a script may have a condition, but no blank in either branch" {
  expect page(`<script>{{if a}}go(){{end}}</script>`, [flag("a", true)]) == "<script>go()</script>"
  expect compiled(`<script>{{if a}}{{else}}{{v}}{{end}}</script>`) fails Refusal {
    reason: :blank_in_script,
    ..,
  }
}

test "blocks have to be well formed" {
  expect compiled(each(`{{end}}`, `{{else}}`, `{{if a}}{{else}}{{else}}{{end}}`)) fails Refusal {
    reason: :stray_directive,
    ..,
  }

  expect compiled(`ab{{if a}}{{if b}}{{end}}`) fails Refusal {
    reason: :unclosed_block,
    column: 3,
    ..,
  }

  expect compiled(each(`{{if}}`, `{{if not}}`, `{{if a b}}`, `{{end if}}`)) fails Refusal {
    reason: :bad_directive,
    ..,
  }
}
