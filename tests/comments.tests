// A comment ends at its first }}, so it mustn't look as if it hid a blank or a directive.

import /src/refusal { Refusal }
import /src/walk { Fragment }
import ./helpers { compiled, page }

test "a comment that holds two opening braces is refused" {
  source = each(
    `{{! <td>{{name}}</td><td>{{pin}}</td> }}`,
    `{{! note` + "\n" + `<p>{{v}}</p>`,
    `{{! {{{{ }}`,
    `{{!{{}}`,
  )
  expect compiled(source) fails Refusal { reason: :braces_in_comment, line: 1, column: 1, .. }
}

test "the refusal points at the comment's own braces" {
  source = "a\n " + `{{-! {{v}} }}`
  expect compiled(source) fails refusal
    and refusal == Refusal { reason: :braces_in_comment, line: 2, column: 2 }
  expect compiled(`{{use f}}`, [Fragment { name: "f", source }]) fails refusal
    and refusal == Refusal { reason: :braces_in_comment, fragment: "f", line: 2, column: 2 }
}

test "a comment may hold single braces, and ends at its first two closing ones" {
  expect page(`a{{! { b } { {c }}d`, []) == "ad"
  expect page(`a{{!{}}d`, []) == "ad"
  expect page(`{{! a }}{{{{v}}`, []) == `{{v}}`
  expect page(`{{! a }} b }}`, []) == ` b }}`
}

test "a comment with no end is unclosed, whatever it holds" {
  expect compiled(`{{! a {{b`) fails Refusal { reason: :unclosed_braces, column: 1, .. }
}
