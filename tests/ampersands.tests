// A value mustn't finish a character reference that the template began.

import random
import /src/refusal { Reason, Refusal }
import /src/values { Value }
import /src/walk { Fragment }
import ./helpers { compiled, flag, list, page, text }
import ./ways { Vocabulary, random_ways }

test "a blank that could join an & is refused" {
  source = each(
    `R&{{v}}`,
    `&#{{n}};`,
    `<title>R&D{{v}}</title>`,
    `<p title='&#x2{{v}}'>`,
    `<a href="?a=1&{{key}}=2">`,
    `R&{{! a comment }}{{v}}`,
    `{{if a}}R&{{end}}{{v}}`,
    `{{for x in xs}}{{x}}&{{end}}`,
    `{{for x in xs}}{{for y in ys}}a{{y}}{{end}}&{{end}}`,
  )
  expect compiled(source) fails Refusal { reason: :blank_after_ampersand, .. }
  expect Reason.blank_after_ampersand.message.contains("write &amp;")
}

test "the refusal points at the blank, even if the & comes later in a loop" {
  fragments = [Fragment { name: "item", source: `ab{{x}}` }, Fragment { name: "and", source: "&" }]
  expect compiled(`{{for x in xs}}{{use item}}{{use and}}{{end}}`, fragments) fails Refusal {
    reason: :blank_after_ampersand,
    fragment: "item",
    line: 1,
    column: 3,
  }
}

test "an & that no blank can join is written as it stands" {
  items = [Value.text("a"), :text("b")]
  values = [text("v", "copy"), text("n", "2"), flag("a", true), list("xs", items)]
  expect page(`R&amp;{{v}}`, values) == "R&amp;copy"
  expect page(`R&D {{v}}`, values) == "R&D copy"
  expect page(`<a href="?a=1&page={{n}}">`, values) == `<a href="?a=1&page=2">`
  expect page(`{{if a}}R&D{{end}}<br>{{v}}`, values) == "R&D<br>copy"
  expect page(`{{for x in xs}}<br>{{x}}&{{end}}`, values) == "<br>a&<br>b&"
  expect page(`{{if a}}&{{else}}{{v}}{{end}}`, values) == "&"
}

test "a blank after an & keeps any other reason to refuse it" {
  expect compiled(`<script>a&{{v}}</script>`) fails Refusal { reason: :blank_in_script, .. }
  expect compiled(`<a href="&{{v}}">`) fails Refusal { reason: :unapproved_scheme, .. }
}

fn has_joined_blank(written: Str) -> Bool {
  written.replace("a", "").replace("Z", "").replace("9", "").replace("#", "").contains("&$")
}

test "a template is refused exactly if some way through it lets a blank join an &" (seed: u32) {
  vocabulary = Vocabulary {
    markup: ["&", "&", "a", "Z", "9", "#", ";", "é"],
    limits: ["max 2", "within 2"],
  }

  var rng = random.new(seed)
  for _ in 0..20 {
    ways = random_ways(edit rng, vocabulary, 0)
    if ways.pages.any(written => has_joined_blank(written)) {
      expect compiled(ways.source) fails Refusal { reason: :blank_after_ampersand, .. }
    } else {
      expect compiled(ways.source) succeeds
    }
  }
}
