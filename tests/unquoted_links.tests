// A link without quotes is blocked exactly when it would be with them.

import /src/refusal { Refusal }
import /src/values { Value }
import /src/walk { Fragment }
import ./helpers { compiled, expect_exactly, flag, list, page, page_for, white_space }

test "a link without quotes is blocked if it begins with two parted slashes" {
  source = `<a href=/{{if a}}lab{{end}}/jobs>`
  expect page_for(source) == "<a href=#blocked//jobs>"
  expect page_for(source, a: true) == "<a href=/lab/jobs>"
  expect page_for(`<form action=/{{for x in xs}}lab{{end}}/jobs>`) == "<form action=#blocked//jobs>"
  expect page_for(`<script src=/{{if a}}lab{{end}}/a.js></script>`)
    == "<script src=#blocked//a.js></script>"
}

test "so is one that has them straight after its scheme" {
  source = `<a href=http:/{{if a}}lab{{end}}/jobs>`
  expect page_for(source) == "<a href=#blockedhttp://jobs>"
  expect page_for(source, a: true) == "<a href=http:/lab/jobs>"
}

test "it may begin in a branch or a fragment" {
  expect page_for(`<a href={{if a}}/lab{{else}}/{{end}}/jobs class=x>`)
    == "<a href=#blocked//jobs class=x>"

  root = [Fragment { name: "root", source: " /" }]
  expect page(`<a href={{use root}}{{if a}}lab{{end}}/jobs>`, [flag("a", false)], root)
    == "<a href= #blocked//jobs>"
}

test "it begins after its own =, and ends only at white space or a >" {
  expect page_for(`<a id="b"href=/{{if a}}lab{{end}}/c="d"/>`) == `<a id="b"href=#blocked//c="d"/>`
  expect page_for(`<a href=/b=/{{if a}}lab{{end}}/c>`) == "<a href=/b=//c>"

  gap = each(white_space + [">"])
  expect page_for(`<a href=/{{if a}}lab{{end}}` + gap + "/x>") == "<a href=/{gap}/x>"
}

test "only the branch or the pass that began a link without quotes is blocked" {
  source = `<a {{if a}}href=/{{else}}title=/{{end}}/x>`
  expect page_for(source, a: true) == "<a href=#blocked//x>"
  expect page_for(source) == "<a title=//x>"

  twice = [Value.number(1), :number(2)]
  expect page(`<a title=/{{for x in xs}}/x><a href=/{{end}}>`, [list("xs", twice)])
    == "<a title=//x><a href=#blocked//x><a href=/>"
}

test "other slashes without quotes are kept" {
  expect page_for(`<a href=//print.example/{{if a}}lab{{end}}/jobs>`)
    == "<a href=//print.example//jobs>"
  expect page_for(`<a title=/{{if a}}lab{{end}}/jobs>`) == "<a title=//jobs>"
  expect page_for(`<a href=/{{! a comment }}/print.example>`) == "<a href=//print.example>"
}

test "the size limit counts a blocked link without quotes as it's written" {
  template = compiled(`<a href=/{{if a}}lab{{end}}/jobs>`)
  expect_exactly(template, [flag("a", false)], "<a href=#blocked//jobs>")
}

test "so does a loop's within" {
  template = compiled(`{{for x in xs within 22}}<a href=/{{if x}}lab{{end}}/jobs>{{end}}`)
  expect_exactly(template, [list("xs", [:flag(false), :flag(true)])], "<a href=/lab/jobs>")
}

test "a link without quotes takes no blank" {
  source = each(`<a href={{v}}>`, `<a href=/{{v}}>`, `<a href=/{{if a}}{{v}}{{end}}>`)
  expect compiled(source) fails Refusal { reason: :blank_in_tag, .. }
}
