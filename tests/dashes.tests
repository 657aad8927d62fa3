// A dash just inside the braces drops the template's white space on that side.

import /src/refusal { Reason, Refusal }
import ./helpers { compiled, flag, page, text }

fn page_for(source: Str, v: Str = "x") -> Text { page(source, [text("v", v), flag("a", true)]) }

test "a first dash drops the whole run of white space before it" {
  expect page_for(`[ {{- v}} ]`) == "[x ]"
  expect page_for(`[ {{-v}} ]`) == "[x ]"
  expect page_for("[&#32; \t\u{c}\r\n" + `{{- v}}]`) == "[&#32;x]"
  expect page_for("<pre>a\n" + `{{- v}}</pre>`) == "<pre>ax</pre>"
  expect page_for(` {{- v}}`) == "x"
}

test "a run ends at a blank, a directive or a comment" {
  expect page_for(`[ {{if a}} {{- v}}{{end}}]`) == "[ x]"
  expect page_for(`[ {{! note }} {{- v}}]`) == "[ x]"
  expect page_for(`[{{v}} {{- v}}]`, " x ") == "[ x  x ]"
}

test "a comment takes only the first dash, and four braces take neither" {
  expect page_for(`[ {{-! note }} ]`) == "[ ]"
  expect page_for(`[{{! note -}} ]`) == "[ ]"
  expect page_for(`[ {{-! note -}} ]`) == "[ ]"
  expect page_for(`[ {{{{- ]`) == `[ {{- ]`
  expect page_for(`[ {{{{ {{- v}}]`) == `[ {{x]`
}

test "a dash drops white space in a tag or an attribute" {
  job = `<p class="job {{- if a}} held {{- end}}">`
  expect page(job, [flag("a", true)]) == `<p class="job held">`
  expect page(job, [flag("a", false)]) == `<p class="job">`

  input = `<input {{- if a}} checked {{- end}}>`
  expect page(input, [flag("a", true)]) == "<input checked>"
  expect page(input, [flag("a", false)]) == "<input>"
}

test "a blank with only dropped white space before it is at the start of its link" {
  link = "<a href=\"\n  " + `{{- v}}">`
  expect page_for(link, "https://print.example/help") == `<a href="https://print.example/help">`
  expect page_for(link, each("javascript:a", "//evil.example")) == `<a href="#blocked">`
  expect page_for("<a href=\"/jobs?name=\n  " + `{{- v}}">`, "a b") == `<a href="/jobs?name=a%20b">`
}

test "markup is judged as it stands without the dropped white space" {
  (source, reason) = each(
    (`& {{- v}}`, Reason.blank_after_ampersand),
    (`< {{- v}}`, Reason.blank_in_tag),
    (`<scr {{-! }}ipt>{{v}}</script>`, Reason.blank_in_script),
    (`<p o {{-! }}nclick="{{v}}">`, Reason.blank_in_script),
    (`<a href="java {{-! }}script:{{v}}">`, Reason.unapproved_scheme),
  )
  expect compiled(source) fails refusal and refusal.reason == reason
}

test "dropped white space neither parts two slashes nor hides a steered link" {
  expect page_for(`<a href="/ {{-! }}/{{v}}">`) == `<a href="//x">`
  expect page_for(`<a href="/ {{- v}}/b">`, "") == `<a href="#blocked//b">`
  expect page_for(`<a href="/a/ {{- v}}/b">`, "..") == `<a href="#blocked/a/../b">`
}

test "a dash anywhere else, or with nothing else, is refused" {
  source = each(`{{-}}`, `{{- -}}`, `{{-- v}}`, `{{ - v}}`, `{{v - }}`, `{{a-b}}`, `{{- ! note}}`)
  expect compiled(source) fails Refusal { reason: :bad_directive, .. }
}
