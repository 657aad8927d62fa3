// A loop with `within` leaves out each item that doesn't fit in what's left.

import /src/refusal { Reason, Refusal }
import /src/values { RenderError, Value }
import ./helpers { compiled, expect_exactly, list, number, page, text }

fn bracketed(limits: Str) -> Text {
  `{{for x in xs ` + limits + `}}[{{x}}]{{more n}}+{{n}}{{end}}`
}

test "an item that doesn't fit is left out whole, and the next is tried" {
  second = "<".repeat(each(2, 1_000_000))
  xs = [Value.text("aa"), :text(second), :text("b"), :text("c"), :text("d")]
  expect_exactly(compiled(bracketed("within 10")), [list("xs", xs)], "[aa][b][c]+2")
  expect_exactly(compiled(bracketed("max 2 within 10")), [list("xs", xs)], "[aa][b]+3")
  expect_exactly(compiled(bracketed("within w")), [list("xs", xs), number("w", 0)], "+5")
}

test "an item that's left out never makes the page too large" {
  first = each("a".repeat(200), "<".repeat(25))
  expect_exactly(
    compiled(bracketed("within 100")),
    [list("xs", [:text(first), :text("b")])],
    "[b]+1",
  )
}

test "an item that writes nothing always fits" {
  xs = [Value.text("a"), :text("")]
  expect page(`{{for x in xs within 0}}{{x}}{{more n}}{{n}}{{end}}`, [list("xs", xs)]) == "1"
}

test "a blocked link counts as it's finally written" {
  source = `{{for x in xs within 28}}<a href="/j/{{x}}">k</a>{{more n}}+{{n}}{{end}}`
  xs = [Value.text(".."), :text("a")]
  expect_exactly(compiled(source), [list("xs", xs)], `<a href="/j/a">k</a>+1`)
  expect_exactly(compiled(source), [list("xs", xs[..1])], `+1`)
  expect_exactly(
    compiled(source.replace("28", "29")),
    [list("xs", xs)],
    `<a href="#blocked/j/..">k</a>+1`,
  )
}

test "an item that's left out still has to have its fields" {
  job = [text("name", "toolong")]
  expect page(`{{for j in js within 3}}{{j.name}}{{j.id}}{{end}}`, [
    list("js", [:record(job)]),
  ]) fails RenderError.missing_field("j.id")
}

test "max is read before within" {
  source = bracketed("max m within w")
  expect page(source, [list("xs", [])]) fails RenderError.missing_field("m")
  expect page(source, [list("xs", []), number("m", 0)]) fails RenderError.missing_field("w")
  expect page(source, [
    list("xs", []),
    number("m", 0),
    number("w", -1),
  ]) fails RenderError.wrong_kind("w")
}

test "all that an inner loop writes counts toward the outer item" {
  inner = `{{for x in p within 3}}{{x}}{{more n}}+{{n}}{{end}}`
  (first, second, third) = (
    [Value.text("ab"), :text("cd"), :text("e")],
    [Value.text("fgh"), :text("i")],
    [Value.text("j")],
  )
  ps = [Value.list(first), :list(second), :list(third)]
  expect_exactly(
    compiled(`{{for p in ps within 12}}(` + inner + `){{more n}} and {{n}}{{end}}`),
    [list("ps", ps)],
    "(abe+1)(j) and 1",
  )
}

test "an inner loop goes by its own limits, even once the outer item is too long" {
  source =
    `{{for p in xs within 1}}long{{for x in xs within w}}{{x}}{{more n}}{{gone}}{{end}}{{end}}`
  xs = [Value.text("<")]
  expect_exactly(compiled(source), [list("xs", xs), number("w", 4)], "")
  expect page(source, [list("xs", xs), number("w", 3)]) fails RenderError.missing_field("gone")
}

test "a loop with within has to begin in ordinary text" {
  items = `{{for x in xs within 9}}{{x}}{{end}}`
  around = each(
    `<p title="$">`,
    `<a href="/$">`,
    "<p $>",
    "<$",
    "<title>$</title>",
    "<script>$</script>",
    "<!--$-->",
  )
  expect compiled(around.replace("$", items)) fails Refusal { reason: :within_outside_text, .. }
  expect compiled("<select>{items}</select>") succeeds
}

test "a loop with within is held to the rules of any loop" {
  (source, reason) = each(
    (`{{for x in xs within 9 max 2}}{{end}}`, Reason.bad_directive),
    (`{{for x in xs within 9223372036854775808}}{{end}}`, Reason.bad_directive),
    (`{{for x in xs within 9}}<b {{end}}>`, Reason.loop_changes_context),
    (`{{for x in xs within 9}}<svg>{{end}}`, Reason.loop_changes_context),
    (`{{for x in xs within 9}}{{x}}&{{end}}`, Reason.blank_after_ampersand),
    (`&{{for x in xs within 9}}<br>{{more n}}{{n}}{{end}}`, Reason.blank_after_ampersand),
  )
  expect compiled(source) fails refusal and refusal.reason == reason
}
