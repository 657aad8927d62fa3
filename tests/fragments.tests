import /src/refusal { Refusal }
import /src/values { RenderError, Value }
import /src/walk { Fragment }
import /stencil { compile }
import ./helpers { compiled, list, page, record, text }

fn fragment(name: [u8], source: [u8]) -> Fragment { Fragment { name, source } }

test "a fragment is escaped for each place that it's used in" {
  source = `{{use it}}<a href="{{use it}}"><a href="?{{use it}}">`
  expect page(source, [text("v", "a:<")], [fragment("it", `{{v}}`)])
    == `a:&lt;<a href="#blocked"><a href="?a%3A%3C">`
}

test "a fragment's blank is refused in a script, and the refusal names the fragment" {
  fragments = [fragment("outer", `{{use inner}}`), fragment("inner", "\n " + `{{v}}`)]
  expect compiled(`{{use outer}}<script>{{use outer}}</script>`, fragments) fails Refusal {
    reason: :blank_in_script,
    fragment: "inner",
    line: 2,
    column: 2,
  }

  expect Refusal { reason: :not_utf8, fragment: "row", line: 2, column: 3 }.describe()
    == "fragment row, line 2, column 3: a template has to be UTF-8"
}

test "the markup that a fragment leaves open carries on after it" {
  fragments = [fragment("open", "<script>")]
  expect compiled(`{{use open}}{{v}}</script>`, fragments) fails Refusal {
    reason: :blank_in_script,
    fragment: "",
    ..,
  }

  expect compiled(`{{if a}}{{use open}}{{end}}`, fragments) fails Refusal {
    reason: :branches_differ,
    ..,
  }
}

test "a fragment sees the items of the loops around it, and may have loops of its own" {
  fragments = [fragment("row", `{{for b in vs}}{{a}}{{b}} {{end}}`)]
  items = [Value.number(1), :number(2)]
  expect page(`{{for a in vs}}{{use row}}{{end}}`, [list("vs", items)], fragments) == "11 12 21 22 "
}

test "arguments give values other names, only inside the fragment" {
  fragments = [fragment("pair", `({{a}} {{b}})`), fragment("name", `{{use pair a=of.name}}`)]
  job = [text("name", "memo")]
  values = [text("a", "1"), text("b", "2"), record("job", job)]
  expect page(`{{use pair a=b b=a}}{{use name of=job}}{{a}}`, values, fragments) == "(2 1)(memo 2)1"
}

test "an error names the field that was passed to a fragment" {
  fragments = [fragment("head", `{{title}}`)]
  expect page(
    `{{use head title=printer}}`,
    [text("title", "a")],
    fragments,
  ) fails RenderError.missing_field("printer")

  jobs = [Value.record([list("name", [])])]
  expect page(
    `{{for job in jobs}}{{use head title=job.name}}{{end}}`,
    [list("jobs", jobs)],
    fragments,
  ) fails RenderError.wrong_kind("job.name")
}

test "a block ends in the source that began it" {
  expect compiled(`{{use it}}{{end}}`, [fragment("it", `{{if a}}`)]) fails Refusal {
    reason: :unclosed_block,
    fragment: "it",
    ..,
  }

  expect compiled(`{{if a}}{{use it}}`, [fragment("it", `{{end}}`)]) fails Refusal {
    reason: :stray_directive,
    fragment: "it",
    ..,
  }
}

test "a fragment has to be there once, and can't contain itself" {
  expect compiled(`{{use a}}`) fails Refusal { reason: :unknown_fragment, .. }
  expect compiled("", [fragment("a", "1"), fragment("a", "2")]) fails Refusal {
    reason: :duplicate_fragment,
    fragment: "a",
    ..,
  }

  expect compiled(`{{use a}}`, [
    fragment("a", `{{use b}}`),
    fragment("b", `{{use a}}`),
  ]) fails Refusal { reason: :fragment_uses_itself, fragment: "b", .. }
  expect compiled(`{{use a}}`, [fragment("a", [0xff])]) fails Refusal {
    reason: :not_utf8,
    fragment: "a",
    ..,
  }

  expect compiled(each(`{{use}}`, `{{use a b}}`, `{{use a b=}}`, `{{use a if=b}}`)) fails Refusal {
    reason: :bad_directive,
    ..,
  }
}

test "each use of a fragment counts toward the source's limit" {
  (source, fragments) = (`{{use a}}{{use a}}`, [fragment("a", "12345")])
  expect compile(source, fragments, [], 28) succeeds
  expect compile(source, fragments, [], 27) fails Refusal { reason: :source_too_large, .. }
}

test "fragments that double at each level are stopped by that limit" {
  names = List.filled_by(61, level => "f{level}")
  sources = List.filled_by(60, level => (`{{use ` + names[level + 1] + `}}`).repeat(2)) + [""]
  fragments = List.filled_by(61, level => fragment(names[level], sources[level]))
  expect compiled(`{{use f0}}`, fragments) fails Refusal { reason: :source_too_large, .. }
}
