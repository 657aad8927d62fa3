// A dash just inside the braces drops the template's white space on that side.

import /src/refusal { Reason, Refusal }
import /src/values { Value }
import /src/walk { Fragment }
import /stencil { compile }
import ./helpers { compiled, expect_exactly, list, page, page_for, text }

test "a first dash drops the whole run of white space before it" {
  expect page_for(`[ {{- v}} ]`) == "[x ]"
  expect page_for(`[ {{-v}} ]`) == "[x ]"
  expect page_for("[&#32; \t\u{c}\r\n" + `{{- v}}]`) == "[&#32;x]"
  expect page_for("<pre>a\n" + `{{- v}}</pre>`) == "<pre>ax</pre>"
  expect page_for(` {{- v}}`) == "x"
}

test "a last dash drops the whole run after it" {
  expect page_for(`[ {{v-}} ]`) == "[ x]"
  expect page_for(`[ {{- v -}} ]`) == "[x]"
  expect page_for(`[ {{-v max 2-}} ]`, "abc") == "[a…]"
  expect page_for(`[{{v -}}` + " \t\u{c}\r\n&#32;]") == "[x&#32;]"
  expect page_for(`{{v -}} `) == "x"
}

test "a value keeps its own white space" {
  expect page_for(`[ {{- v -}} ]`, " x ") == "[ x ]"
  expect page_for(`[{{v -}} {{- v -}} {{- v}}]`, "\t\n") == "[\t\n\t\n\t\n]"
}

test "a run ends at any other character" {
  other = each("\u{b}", "\u{0}", "\u{85}", "\u{a0}", "\u{2028}", "\u{3000}", "-")
  expect page_for("[ {other} " + `{{- v -}}` + " {other} ]") == "[ {other}x{other} ]"
}

test "a run ends at a blank, a directive or a comment" {
  expect page_for(`[ {{if a}} {{- v}}{{end}}]`, a: true) == "[ x]"
  expect page_for(`[ {{! note }} {{- v}}]`) == "[ x]"
  expect page_for(`[{{v}} {{- v}}]`, " x ") == "[ x  x ]"
  expect page_for(`[{{if a}}{{v -}} {{end}} ]`, a: true) == "[x ]"
  expect page_for(`[{{v -}} {{! note }} ]`) == "[x ]"
}

test "a dash never reaches into or out of a fragment" {
  fragments = [
    Fragment { name: "f", source: "\n(" + `{{v}}` + ")\n" },
    Fragment { name: "g", source: `{{- v -}}` },
  ]
  expect page(`[ {{- use f -}} ]`, [text("v", "x")], fragments) == "[\n(x)\n]"
  expect page(`[ {{use g}} ]`, [text("v", "x")], fragments) == "[ x ]"
  expect page(`[ {{-use g v=w-}} ]`, [text("w", "y")], fragments) == "[y]"
}

test "each part of a choice may have dashes" {
  source = `[ {{- if a -}} yes {{- else -}} no {{- end -}} ]`
  expect page_for(source, a: true) == "[yes]"
  expect page_for(source, a: false) == "[no]"
}

test "what's dropped doesn't count toward the page's size limit, or a loop's within" {
  template = compiled(
    [
      `<ul>`,
      `  {{- for x in xs within 20 -}}`,
      `    <li>{{x}}</li>`,
      `  {{- more n -}}`,
      `    <li>+{{n}}</li>`,
      `  {{- end -}}`,
      `</ul>`,
    ].join("\n")
  )
  letters = [Value.text("a"), :text("b"), :text("c")]
  expect_exactly(template, [list("xs", letters)], "<ul><li>a</li><li>b</li><li>+1</li></ul>")
}

test "what's dropped counts toward the size limit for compiling" {
  _ = compile(`[ {{- v -}} ]`, [], [], 13)
  expect compile(`[ {{- v -}} ]`, [], [], 12) fails Refusal { reason: :source_too_large, .. }

  fragments = [Fragment { name: "f", source: ` {{- v -}} ` }]
  _ = compile(`{{use f}}{{use f}}`, fragments, [], 40)
  expect compile(`{{use f}}{{use f}}`, fragments, [], 39) fails Refusal {
    reason: :source_too_large,
    ..,
  }
}

test "what's dropped counts toward a refusal's line and column" {
  (last_line, reason, column) = each(
    (`  {{else}}`, Reason.stray_directive, 3),
    (`  {{- if a}}`, Reason.unclosed_block, 3),
    (`  {{- v`, Reason.unclosed_braces, 3),
    (`  <![ {{- v}}`, Reason.unsupported_markup, 5),
    (`  <b {{-! }}`, Reason.unfinished_markup, 13),
  )
  expect compiled("a\n\n  " + `{{- v -}}` + "\n" + last_line) fails refusal
    and refusal == Refusal { reason, line: 4, column }
}

test "a comment takes only the first dash, and four braces take neither" {
  expect page_for(`[ {{-! note }} ]`) == "[ ]"
  expect page_for(`[{{! note -}} ]`) == "[ ]"
  expect page_for(`[ {{-! note -}} ]`) == "[ ]"
  expect page_for(`[ {{{{- ]`) == `[ {{- ]`
  expect page_for(`[ {{{{ {{- v}}]`) == `[ {{x]`
  expect page_for(`[{{v -}} {{{{ ]`) == `[x{{ ]`
  expect page_for(`[{{{{-}} ]`) == `[{{-}} ]`
}

test "a dash drops white space in a tag or an attribute" {
  job = `<p class="job {{- if a}} held {{- end}}">`
  expect page_for(job, a: true) == `<p class="job held">`
  expect page_for(job, a: false) == `<p class="job">`

  input = `<input {{- if a}} checked {{- end}}>`
  expect page_for(input, a: true) == "<input checked>"
  expect page_for(input, a: false) == "<input>"
  expect page_for(`<input {{- if a -}} checked {{- end}}>`, a: true) == "<inputchecked>"
}

test "a blank with only dropped white space before it is at the start of its link" {
  link = "<a href=\"\n  " + `{{- v -}}` + "\n\">"
  expect page_for(link, "https://print.example/help") == `<a href="https://print.example/help">`
  expect page_for(link, each("javascript:a", "//evil.example")) == `<a href="#blocked">`
  expect page_for(`<a href="{{if a -}} {{v}}{{else}}/{{end}}">`, "/a/b", a: true)
    == `<a href="/a/b">`
  expect page_for("<a href=\"/jobs?name=\n  " + `{{- v}}">`, "a b") == `<a href="/jobs?name=a%20b">`
}

test "markup is judged as it stands without the dropped white space" {
  (source, reason) = each(
    (`& {{- v}}`, Reason.blank_after_ampersand),
    (`< {{- v}}`, Reason.blank_in_tag),
    (`<scr {{-! }}ipt>{{v}}</script>`, Reason.blank_in_script),
    (`<p o {{-! }}nclick="{{v}}">`, Reason.blank_in_script),
    (`<a href="java {{-! }}script:{{v}}">`, Reason.unapproved_scheme),
  )
  expect compiled(source) fails refusal and refusal.reason == reason
}

test "dropped white space neither parts two slashes nor hides a steered link" {
  expect page_for(`<a href="/ {{-! }}/{{v}}">`) == `<a href="//x">`
  expect page_for(`<a href="/ {{- v}}/b">`, "") == `<a href="#blocked//b">`
  expect page_for(`<a href="/a/ {{- v}}/b">`, "..") == `<a href="#blocked/a/../b">`
  expect page_for(`<a href="/a/{{v -}} ./b">`, ".") == `<a href="#blocked/a/../b">`
}

test "a dash anywhere else, or with nothing else, is refused" {
  source = each(
    `{{-}}`,
    `{{--}}`,
    `{{- -}}`,
    `{{-- v}}`,
    `{{v --}}`,
    `{{ - v}}`,
    `{{v - }}`,
    `{{a-b}}`,
    `{{v max -2-}}`,
    `{{- ! note}}`,
    `{{--! note}}`,
  )
  expect compiled(source) fails Refusal { reason: :bad_directive, .. }
}
