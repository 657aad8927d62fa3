// After white space, a blank would be a part of its link, though it looks like the whole of it.

import random
import /src/refusal { Reason, Refusal }
import /src/walk { Fragment }
import ./helpers { compiled, flag, page, pick, text, white_space }
import ./ways { Vocabulary, random_ways }

test "a blank with only white space before it in its link is refused" {
  expect compiled(`<a href=" {{url}}">`) fails refusal
    and refusal == Refusal { reason: :blank_after_space, line: 1, column: 11 }
  expect compiled("<a href=\"\n\t " + `{{url}}">`) fails refusal
    and refusal == Refusal { reason: :blank_after_space, line: 2, column: 3 }
  expect Reason.blank_after_space.message.contains("dash")
}

test "it's refused if that can be so by any branch, loop or fragment" {
  source = each(
    `<a href=" {{! note }}{{url}}">`,
    `<a href=" {{if a}}/x/{{end}}{{v}}">`,
    `<a href="{{if a}}/x/{{else}} {{end}}{{v}}">`,
    `<a href=" {{for x in xs}}/{{end}}{{v}}">`,
    `<a href="a{{for x in xs}}{{x}}"><a href=" {{end}}">`,
    `<a href=" {{use f}}">`,
  )
  fragments = [Fragment { name: "f", source: `{{- url}}` }]
  expect compiled(source, fragments) fails Refusal { reason: :blank_after_space, .. }
}

test "the refusal points at the first such blank, even if its space comes later in a loop" {
  source = `<a href="a{{for x in xs}}{{x}}"><a href=" {{end}}{{v}}">`
  expect compiled(source) fails Refusal { reason: :blank_after_space, column: 26, .. }
}

test "any other reason to refuse the template comes first" {
  (source, reason) = each(
    (`<a href=" {{url max 5}}">`, Reason.shortened_in_link),
    (`<script src=" {{url}}"></script>`, Reason.blank_in_script),
    (`<link href=" {{url}}">`, Reason.blank_in_page_setting),
    (`<a href=" {{v}}:{{v}}">`, Reason.unclear_scheme),
    (`<a href="{{if a}} {{else}}/&{{end}}{{v}}">`, Reason.blank_after_ampersand),
    (`<a href=" {{url}}">{{for x in xs}}{{x}}&{{end}}`, Reason.blank_after_ampersand),
    (`<a href=" {{url}}" rel="{{v}}">`, Reason.unlisted_attribute),
    (`<a href=" {{url}}"`, Reason.unfinished_markup),
  )
  expect compiled(source) fails refusal and refusal.reason == reason
}

test "other white space is written as it stands, unless a dash drops it" {
  (source, written) = each(
    ("<a href=\"\n  " + `{{- url}}">`, `<a href="https://print.example/help">`),
    (`<a href=" /jobs/{{v}}">`, `<a href=" /jobs/a%20b">`),
    (`<a href="{{e}} {{v}}">`, `<a href=" a%20b">`),
    (`<a href=" {{if a}}/x{{end}}">`, `<a href=" ">`),
    (`<a href=" " src="{{v}}">`, `<a href=" " src="a%20b">`),
    (`<a href= "{{v}}">`, `<a href= "a%20b">`),
    (`<a title=" {{v}}">`, `<a title=" a b">`),
  )
  url = text("url", "https://print.example/help")
  expect page(source, [url, flag("a", false), text("e", ""), text("v", "a b")]) == written
}

fn has_blank_after_space(link: Str) -> Bool {
  (before, after) = link.cut('$')
  after is not none and before != "" and before.chars.all(char => white_space.has("{char}"))
}

test "a template is refused exactly if some way through it puts only white space before a blank" (
  seed: u32,
) {
  next_link = `"><a href="`
  spaces: List<Text> = [" "] + white_space
  others: List<Text> = ["\u{b}", "\u{a0}", "a", "/", next_link, next_link + " "]
  vocabulary = Vocabulary { markup: spaces + others, limits: ["max 2"] }
  var rng = random.new(seed)
  for _ in 0..20 {
    (start, ways) = (pick(edit rng, ["", " ", "a"]), random_ways(edit rng, vocabulary, 0))
    links =
      ways.pages.flat_map(written => (start + written).split_text(next_link).map(link => "{link}"))
    is_broken = links.any(link => has_blank_after_space(link))
    _ = compiled(`<a href="` + start + ways.source + `">`) catch refusal {
      expect refusal.reason is :branches_differ | :loop_changes_context
        or (is_broken and refusal.reason == :blank_after_space)
      continue
    }

    expect not is_broken
  }
}
