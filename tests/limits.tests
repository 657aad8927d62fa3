// A limited loop shows what it has room for, and counts the rest.

import /src/refusal { Reason, Refusal }
import /src/values { RenderError, Value }
import /src/walk { Fragment }
import ./helpers { compiled, flag, list, number, page, record, text }

fn letters() -> List<Value> { [:text("a"), :text("b"), :text("c"), :text("d"), :text("e")] }

test "max ends a loop, and later items aren't tried" {
  source = `{{for x in xs max 2}}[{{x}}]{{end}}`
  expect page(source, [list("xs", letters())]) == "[a][b]"
  expect page(source, [list("xs", [:text("a")])]) == "[a]"
  expect page(source, [list("xs", [:text("a"), :text("b"), :flag(true)])]) == "[a][b]"
  expect page(`{{for x in xs max 0}}{{missing}}{{end}}`, [list("xs", letters())]) == ""
}

test "a limit may be the name of a number, which is looked up outside the loop" {
  xs = letters()
  expect page(`{{for x in xs max x}}{{x}}{{end}}`, [list("xs", xs), number("x", 3)]) == "abc"
  expect page(`{{for x in xs max a.b}}{{x}}{{end}}`, [
    list("xs", xs),
    record("a", [number("b", Int.max_value())]),
  ]) == "abcde"
  expect page(`{{for m in ms}}({{for x in xs max m}}{{x}}{{end}}){{end}}`, [
    list("xs", xs),
    list("ms", [:number(2), :number(0), :number(1)]),
  ]) == "(ab)()(a)"
}

test "a limit is read even for an empty list" {
  source = `{{for x in xs max m}}[{{x}}]{{end}}`
  wrong = each(number("m", -1), text("m", "2"), flag("m", true))
  expect page(source, [list("xs", []), wrong]) fails RenderError.wrong_kind("m")
  expect page(source, [list("xs", [])]) fails RenderError.missing_field("m")
  expect page(source, [text("xs", "")]) fails RenderError.wrong_kind("xs")
}

test "a loop with max may be wherever a loop may" {
  (start, end) = each((`<p title="`, `">`), ("<title>", "</title>"), ("<select>", "</select>"))
  expect page(start + `{{for x in xs max 9}}{{x}}{{end}}` + end, [list("xs", letters())])
    == start + "abcde" + end
}

test "a loop that max skips still parts two slashes" {
  values = [list("xs", [:text("lab")]), text("b", "evil.example")]
  expect page(`<a href="/{{for x in xs max 0}}{{x}}{{end}}/{{b}}">`, values)
    == `<a href="#blocked//evil.example">`
}

test "a malformed limit is refused" {
  limits = each("max -1", "max +1", "max", "max 9223372036854775808", "max 1 max 2", "max end", "2")
  expect compiled(`{{for x in xs ` + limits + `}}{{end}}`) fails Refusal {
    reason: :bad_directive,
    ..,
  }
}

test "a limit that begins with a digit has to be all digits" {
  start = each("max ", "within ", "max 1 within ")
  limit = each("10k", "1.5", "60_000", "0x10", "1e3")
  expect compiled(`{{for x in xs ` + start + limit + `}}{{end}}`) fails Refusal {
    reason: :bad_directive,
    ..,
  }
}

test "any other name may still begin with a digit" {
  xs = letters()
  values = [list("xs", xs), record("page", [number("2", 3)]), number("10k", 1)]
  expect page(`{{10k}}`, values) == "1"
  expect page(`{{for x in xs max page.2}}{{x}}{{end}}`, values) == "abc"

  some_of = [Fragment { name: "some_of", source: `{{for x in xs max m2}}{{x}}{{end}}` }]
  expect page(`{{use some_of m2=10k}}`, values, some_of) == "a"
}

test "the more part is written once, if any items weren't shown" {
  source = `{{for x in xs max 2}}[{{x}}]{{more n}}+{{n}}{{end}}`
  expect page(source, [list("xs", letters())]) == "[a][b]+3"
  expect page(source, [list("xs", [:text("a"), :text("b")])]) == "[a][b]"
  expect page(source, [list("xs", [])]) == ""
  expect page(source, [list("xs", [:text("a"), :text("b"), :flag(true)])]) == "[a][b]+1"
  expect page(source.replace("2", "m"), [list("xs", letters()), number("m", 0)]) == "+5"
}

test "the more part and its fragments see the count, and not the item" {
  xs = letters()
  values = [list("within", xs[..3]), number("max", 1), text("x", "top"), text("more", "!")]
  expect page(`{{for x in within max max}}{{x}}{{more more}} {{more}} {{x}}{{end}}`, values)
    == "a 2 top"

  rest = [Fragment { name: "rest", source: `{{for y in within max more}}{{y}}{{more}}{{end}}` }]
  expect page(`{{for x in within max 1}}{{more more}}{{use rest}}{{end}}{{more}}`, values, rest)
    == "a2b2!"
  expect page(
    `{{for x in within max 1}}{{more n}}{{n.a}}{{end}}`,
    values,
  ) fails RenderError.missing_field("n.a")
}

test "more belongs directly in a limited loop, once" {
  source = each(
    `{{more n}}`,
    `{{for x in xs}}{{more n}}{{end}}`,
    `{{for x in xs max 1}}{{more n}}{{more m}}{{end}}`,
    `{{for x in xs max 1}}{{more n}}{{else}}{{end}}`,
    `{{for x in xs max 1}}{{if x}}{{more n}}{{end}}{{end}}`,
    `{{for x in xs max 1}}{{use rest}}{{end}}`,
  )
  rest = [Fragment { name: "rest", source: `{{more n}}` }]
  expect compiled(source, rest) fails Refusal { reason: :stray_directive, .. }
}

test "more takes any name that an item may have" {
  source = each(`{{more end}}`, `{{more a.b}}`, `{{more a b}}`)
  expect compiled(source) fails Refusal { reason: :bad_directive, .. }
}

test "the more part is held to the rules of an if after the loop" {
  (source, reason) = each(
    (`{{for x in xs max 1}}{{x}}{{more n}}<b title="{{end}}">`, Reason.branches_differ),
    (`{{for x in xs max 1}}<b title="{{more n}}">{{end}}`, Reason.loop_changes_context),
    (`{{for x in xs max 1}}<br>{{x}}&{{more n}}{{n}}{{end}}`, Reason.blank_after_ampersand),
    (`&{{for x in xs max 1}}<br>{{more n}}{{n}}{{end}}`, Reason.blank_after_ampersand),
    (`{{for x in xs max 1}}{{more n}}&{{end}}{{v}}`, Reason.blank_after_ampersand),
  )
  expect compiled(source) fails refusal and refusal.reason == reason
}

test "each end of a more part parts two slashes" {
  link = each(
    `/{{for x in xs max 1}}{{more n}}/{{end}}b`,
    `{{no}}{{for x in xs max 1}}/{{more n}}/{{end}}b`,
    `{{no}}{{for x in xs max 1}}{{more n}}/{{end}}/b`,
  )
  expect page(`<a href="` + link + `">`, [list("xs", letters()), text("no", "")])
    == `<a href="#blocked//b">`
}
