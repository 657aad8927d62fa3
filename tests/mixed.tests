// Templates in which several rules meet.

import /src/refusal { Reason, Refusal }
import /src/values { Value }
import /src/walk { Fragment }
import /stencil { compile }
import ./helpers { compiled, expect_exactly, flag, list, page, text }

test "of several faults, the one that's reported is always the same" {
  (source, reason, column) = each(
    (`<b rel="{{v}}">R&{{v}}`, Reason.unlisted_attribute, 9),
    (`R&{{v}}<b rel="{{v}}">`, Reason.blank_after_ampersand, 3),
    (`<b rel="&{{v}}">`, Reason.unlisted_attribute, 10),
    (`{{for x in xs}}{{x}}&{{end}}<b rel="{{v}}">`, Reason.unlisted_attribute, 37),
    (`<a href=" {{v}}">R&{{v}}{{end}}`, Reason.stray_directive, 25),
  )
  expect compiled(source) fails refusal and refusal == Refusal { reason, line: 1, column }
}

test "a loop may both lose track and end in an &, and its source counts only once" {
  source = `{{for x in xs}}<br>{{x}}<frameset>&{{end}}`
  expect page(source, [list("xs", [:text("a"), :text("b")])]) == "<br>a<frameset>&<br>b<frameset>&"
  expect compile(source, [], ["https"], 42) succeeds
  expect compile(source, [], ["https"], 41) fails Refusal { reason: :source_too_large, .. }
  expect compiled(source.replace("<br>", "")) fails refusal
    and refusal == Refusal { reason: :blank_after_ampersand, line: 1, column: 16 }
}

test "one run of markup may end a link and begin another, with quotes or without" {
  values = [flag("a", false), text("e", "")]
  expect page(`<a href=/{{if a}}x{{end}}/b><img src="/{{e}}/c"><a href=/{{if a}}x{{end}}d>`, values)
    == `<a href=#blocked//b><img src="#blocked//c"><a href=/d>`
  expect page(`<img src=/{{if a}}x{{end}}/>`, values) == "<img src=#blocked//>"
}

test "a loop's within counts blocked links and shortened blanks as they're written" {
  (room, expected) = each(
    ("45", `<a href="#blocked/../">..<a href="/abc/">a…+1`),
    ("44", `<a href="#blocked/../">..+2`),
    ("24", `<a href="/abc/">a…+2`),
  )
  source = `{{for x in xs within $}}<a href="/{{x}}/">{{x max 2}}{{more n}}+{{n}}{{end}}`
  template = compiled(source.replace("$", room))
  long = "<".repeat(300)
  xs = [Value.text(long), :text(".."), :text("abc")]
  expect_exactly(template, [list("xs", xs)], expected)
}

test "a blank that touches a host can change it, and any scheme can have parted slashes" {
  (link, v, written) = each(
    (`https://print.example{{v}}/x`, ".evil.example", "https://print.example.evil.example/x"),
    (`https://{{v}}/jobs`, "print.example:631", "https://print.example%3A631/jobs"),
    (`https://{{e}}/{{v}}`, "evil.example", "https:///evil.example"),
    (`a_b:/{{if a}}x{{end}}/c`, "", "#blockeda_b://c"),
  )
  expect page(`<a href="` + link + `">`, [text("v", v), text("e", ""), flag("a", false)])
    == `<a href="` + written + `">`
}

test "a column counts bytes, and only a line feed begins a line" {
  expect compiled(`é{{v`) fails refusal
    and refusal == Refusal { reason: :unclosed_braces, line: 1, column: 3 }
  expect compiled("a\r\nb\r" + `{{end}}`) fails refusal
    and refusal == Refusal { reason: :stray_directive, line: 2, column: 3 }
}

test "a fragment's markup is only judged where it's used" {
  fragments = [Fragment { name: "f", source: `<script>{{v}}` }]
  expect page("ok", [], fragments) == "ok"
  expect compiled(`{{use f}}`, fragments) fails refusal
    and refusal == Refusal { reason: :blank_in_script, fragment: "f", line: 1, column: 9 }
}
