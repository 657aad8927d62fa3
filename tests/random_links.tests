// Builds links at random from awkward markup, blanks and directives, and checks that just the right
// ones are blocked.

import random
import ./helpers { compiled, flag, list, pick, text }
import ./marked_links { blank_mark, cleaned, climbs, leaves_host, link_markup, seam_mark, unmarked }

// A whole link keeps each of these as it is, unless it's blocked.
const values: List<Text> = [
  "", "", "", ".", ".", "..", "/", "/", "a", "2e", "e", "/a/.", "/%2e", "/%2", "//a", "?", "https:",
  "https:/", "https://a",
]

// Each of these writes its $ once.
const directives: List<Text> = [
  `{{if on}}${{end}}`,
  `{{if on}}${{else}}${{end}}`,
  `{{if not on}}${{else}}${{end}}`,
  `{{for x in one}}${{end}}`,
  `{{for x in one max 1}}${{more n}}${{end}}`,
  `{{for x in one max 0}}${{more n}}${{end}}`,
]

// `marked` is what the source writes, before the link is blocked for being steered.
data MarkedLink { source: Text = "", marked: Text = "", has_blank: Bool = false }

// A blank's name is the position of its value.
fn random_link(edit rng: random.Rng) -> MarkedLink {
  var link = MarkedLink {}
  for _ in 0..=rng.below(7) {
    match rng.below(8) {
      0..=2 => {
        at = rng.below(values.size)
        is_whole_link = not link.has_blank and link.marked.replace(seam_mark, "").is_empty()
        link.source += `{{` + "v{at}" + `}}`
        link.marked += if not is_whole_link {
          blank_mark + values[at].percent_encode() + seam_mark
        } else if values[at].starts_with("//") {
          "#blocked"
        } else {
          values[at] + seam_mark
        }

        link.has_blank = true
      }
      3 => {
        markup = pick(edit rng, ["", "/", "."])
        link.source += pick(edit rng, directives).replace("$", markup)
        link.marked += seam_mark + markup + seam_mark
      }
      else => {
        markup = pick(edit rng, link_markup)
        link.source += markup
        link.marked += markup
      }
    }
  }

  link
}

test "a link is blocked exactly if a value steers it" (seed: u32) {
  set_time_limit(120s)
  names = List.filled_by(values.size, at => "v{at}")
  record = List.filled_by(values.size, at => text(names[at], values[at]))
    + [flag("on", true), list("one", [:number(1)])]
  var rng = random.new(seed)
  for _ in 0..100 {
    link = random_link(edit rng)
    template = compiled(`<a href="` + link.source + `">`) catch refusal {
      if refusal.reason == :blank_after_space {
        expect link.has_blank and unmarked(link.marked).bytes[0].is_space()
      } else {
        expect refusal.reason is :unapproved_scheme | :unclear_scheme | :branches_differ
          | :loop_changes_context
      }

      continue
    }

    as_read = cleaned(link.marked)
    is_steered = leaves_host(as_read) or climbs(as_read)
    expected = (if is_steered { "#blocked" } else { "" }) + unmarked(link.marked)
    expect template.render(record, 1000) == `<a href="` + expected + `">`
  }
}
