// A limited loop shows what it has room for, and counts the rest.

import /src/refusal { Refusal }
import /src/values { RenderError, Value }
import ./helpers { compiled, flag, list, number, page, record, text }

fn letters() -> List<Value> { [:text("a"), :text("b"), :text("c"), :text("d"), :text("e")] }

test "max ends a loop, and later items aren't tried" {
  source = `{{for x in xs max 2}}[{{x}}]{{end}}`
  expect page(source, [list("xs", letters())]) == "[a][b]"
  expect page(source, [list("xs", [:text("a")])]) == "[a]"
  expect page(source, [list("xs", [:text("a"), :text("b"), :flag(true)])]) == "[a][b]"
  expect page(`{{for x in xs max 0}}{{missing}}{{end}}`, [list("xs", letters())]) == ""
}

test "a limit may be the name of a number, which is looked up outside the loop" {
  xs = letters()
  expect page(`{{for x in xs max x}}{{x}}{{end}}`, [list("xs", xs), number("x", 3)]) == "abc"
  expect page(`{{for x in xs max a.b}}{{x}}{{end}}`, [
    list("xs", xs),
    record("a", [number("b", Int.max_value())]),
  ]) == "abcde"
  expect page(`{{for m in ms}}({{for x in xs max m}}{{x}}{{end}}){{end}}`, [
    list("xs", xs),
    list("ms", [:number(2), :number(0), :number(1)]),
  ]) == "(ab)()(a)"
}

test "a limit is read even for an empty list" {
  source = `{{for x in xs max m}}[{{x}}]{{end}}`
  wrong = each(number("m", -1), text("m", "2"), flag("m", true))
  expect page(source, [list("xs", []), wrong]) fails RenderError.wrong_kind("m")
  expect page(source, [list("xs", [])]) fails RenderError.missing_field("m")
  expect page(source, [text("xs", "")]) fails RenderError.wrong_kind("xs")
}

test "a loop with max may be wherever a loop may" {
  (start, end) = each((`<p title="`, `">`), ("<title>", "</title>"), ("<select>", "</select>"))
  expect page(start + `{{for x in xs max 9}}{{x}}{{end}}` + end, [list("xs", letters())])
    == start + "abcde" + end
}

test "a loop that max skips still parts two slashes" {
  values = [list("xs", [:text("lab")]), text("b", "evil.example")]
  expect page(`<a href="/{{for x in xs max 0}}{{x}}{{end}}/{{b}}">`, values)
    == `<a href="#blocked//evil.example">`
}

test "a malformed limit is refused" {
  limits = each("max -1", "max +1", "max", "max 9223372036854775808", "max 1 max 2", "max end", "2")
  expect compiled(`{{for x in xs ` + limits + `}}{{end}}`) fails Refusal {
    reason: :bad_directive,
    ..,
  }
}
