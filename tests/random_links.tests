// Builds links at random from awkward pieces, and checks that just the right ones are blocked. Each
// is read whole, as the URL standard says, after an independent decoder of character references.

import html
import random
import url
import ./helpers { compiled, flag, list, text }

const markup_pieces: List<Text> = [
  "/",
  "/",
  "/",
  "/",
  "\\",
  " ",
  "\t",
  "\r\n",
  "\u{c}",
  ".",
  ".",
  "..",
  "%2e",
  "%2E",
  "%2",
  "%",
  "e",
  "a",
  "?",
  "#",
  "https:",
  "https://",
  "&sol;",
  "&bsol;",
  "&#47;",
  "&period;",
  "&#x2E;",
  "&amp;",
  "&quest;",
  "&num;",
  "&percnt;",
  "&Tab;",
  "&NewLine;",
  "&#32;",
  "&#0;",
  "&#303;",
  "&#;",
  "&sol/",
  "&#046/",
]

// A whole link keeps each of these as it is, unless it's blocked.
const values: List<Text> = [
  "", "", "", ".", ".", "..", "/", "/", "a", "2e", "e", "/a/.", "/%2e", "/%2", "//a", "?", "https:",
]

// Each of these writes its $ once.
const directives: List<Text> = [
  `{{if on}}${{end}}`,
  `{{if on}}${{else}}${{end}}`,
  `{{if not on}}${{else}}${{end}}`,
  `{{for x in one}}${{end}}`,
  `{{for x in one max 1}}${{more n}}${{end}}`,
  `{{for x in one max 0}}${{more n}}${{end}}`,
]

// These are written into a link to show where it has a percent-encoded blank, and any directive.
const blank_mark = "□"
const seam_mark = "¦"

data Sample { source: Text = "", marked: Text = "", has_blank: Bool = false }

// A blank's name is the position of its value.
fn random_sample(edit rng: random.Rng) -> Sample {
  var sample = Sample {}
  for _ in 0..=rng.below(7) {
    match rng.below(8) {
      0..=2 => {
        at = rng.below(values.size)
        is_whole_link = not sample.has_blank and sample.marked.replace(seam_mark, "").is_empty()
        sample.source += `{{` + "v{at}" + `}}`
        sample.marked += if not is_whole_link {
          blank_mark + values[at].percent_encode() + seam_mark
        } else if values[at].starts_with("//") {
          "#blocked"
        } else {
          values[at] + seam_mark
        }

        sample.has_blank = true
      }
      3 => {
        markup = ["", "/", "."][rng.below(3)]
        sample.source += directives[rng.below(directives.size)].replace("$", markup)
        sample.marked += seam_mark + markup + seam_mark
      }
      else => {
        markup = markup_pieces[rng.below(markup_pieces.size)]
        sample.source += markup
        sample.marked += markup
      }
    }
  }

  sample
}

fn unmarked(link: Str) -> Text { link.replace(blank_mark, "").replace(seam_mark, "") }

fn is_spaces(link: Str) -> Bool { unmarked(link).bytes.all(byte => byte <= ' ') }

// Returns the link as a browser has it. Its marks stay, even among the spaces that are trimmed.
fn cleaned(marked: Str) -> Text {
  chars = html.unescape(marked).replace("\\", "/").char_list()
  parts = chars.map(char => "{char}")
  var link = ""
  for at, part in parts {
    is_trimmed = is_spaces(parts[..at].join("")) or is_spaces(parts[at..].join(""))
    if part is "\t" | "\n" | "\r" or (is_trimmed and part.bytes[0] <= ' ') { continue }
    link += part
  }

  link
}

fn leaves_host(link: Str) -> Bool {
  unmarked(link).starts_with("//") and not link[link.find_or_end('/')..].starts_with("//")
}

fn climbs(link: Str) -> Bool {
  var path = link[..link.find_in_or_end(ascii_set("?#"))]
  if unmarked(path).starts_with("https:") { path = path[path.find_or_end(':') + 1..] }

  segments = path.split('/').list()
  after_host = if unmarked(path).starts_with("//") { 3 } else { 0 }
  segments[after_host..].any(segment => {
    among_others = "/a/{unmarked(segment)}/b"
    segment.contains(blank_mark) and url.remove_dot_segments(among_others) != among_others
  })
}

test "a link is blocked exactly if a value steers it" (seed: u32) {
  set_time_limit(120s)
  names = List.filled_by(values.size, at => "v{at}")
  record = List.filled_by(values.size, at => text(names[at], values[at]))
    + [flag("on", true), list("one", [:number(1)])]
  var rng = random.new(seed)
  for _ in 0..100 {
    sample = random_sample(edit rng)
    template = compiled(`<a href="` + sample.source + `">`) catch refusal {
      expect refusal.reason is :unapproved_scheme | :unclear_scheme | :branches_differ
        | :loop_changes_context
      continue
    }

    link = cleaned(sample.marked)
    is_steered = leaves_host(link) or climbs(link)
    expected = (if is_steered { "#blocked" } else { "" }) + unmarked(sample.marked)
    expect template.render(record, 1000) == `<a href="` + expected + `">`
  }
}
