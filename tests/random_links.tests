// Builds links at random from awkward pieces, and checks that just the right ones are blocked. Each
// is read whole, as the URL standard says, after an independent decoder of character references.

import html
import random
import url
import ./helpers { compiled, flag, list, pick, text, white_space }

const markup_pieces: List<Text> = [
  "/",
  "/",
  "/",
  "/",
  "\\",
  " ",
  "\t",
  "\r\n",
  "\u{c}",
  ".",
  ".",
  "..",
  "%2e",
  "%2E",
  "%2",
  "%",
  "e",
  "a",
  "?",
  "#",
  "https:",
  "https://",
  "https:/",
  "http:",
  "HTTP:/",
  "http&colon;/",
  "web+a&#58;",
  "&sol;",
  "&bsol;",
  "&#47;",
  "&period;",
  "&#x2E;",
  "&amp;",
  "&quest;",
  "&num;",
  "&percnt;",
  "&Tab;",
  "&NewLine;",
  "&#32;",
  "&#0;",
  "&#303;",
  "&#;",
  "&sol/",
  "&#046/",
]

// A whole link keeps each of these as it is, unless it's blocked.
const values: List<Text> = [
  "", "", "", ".", ".", "..", "/", "/", "a", "2e", "e", "/a/.", "/%2e", "/%2", "//a", "?", "https:",
  "https:/", "https://a",
]

// Each of these writes its $ once.
const directives: List<Text> = [
  `{{if on}}${{end}}`,
  `{{if on}}${{else}}${{end}}`,
  `{{if not on}}${{else}}${{end}}`,
  `{{for x in one}}${{end}}`,
  `{{for x in one max 1}}${{more n}}${{end}}`,
  `{{for x in one max 0}}${{more n}}${{end}}`,
]

// These are written into a link to show where it has a percent-encoded blank, and any directive.
const blank_mark = "□"
const seam_mark = "¦"

data Sample { source: Text = "", marked: Text = "", has_blank: Bool = false }

// A blank's name is the position of its value.
fn random_sample(edit rng: random.Rng) -> Sample {
  var sample = Sample {}
  for _ in 0..=rng.below(7) {
    match rng.below(8) {
      0..=2 => {
        at = rng.below(values.size)
        is_whole_link = not sample.has_blank and sample.marked.replace(seam_mark, "").is_empty()
        sample.source += `{{` + "v{at}" + `}}`
        sample.marked += if not is_whole_link {
          blank_mark + values[at].percent_encode() + seam_mark
        } else if values[at].starts_with("//") {
          "#blocked"
        } else {
          values[at] + seam_mark
        }

        sample.has_blank = true
      }
      3 => {
        markup = pick(edit rng, ["", "/", "."])
        sample.source += pick(edit rng, directives).replace("$", markup)
        sample.marked += seam_mark + markup + seam_mark
      }
      else => {
        markup = pick(edit rng, markup_pieces)
        sample.source += markup
        sample.marked += markup
      }
    }
  }

  sample
}

fn unmarked(link: Str) -> Text { link.replace(blank_mark, "").replace(seam_mark, "") }

fn is_spaces(link: Str) -> Bool { unmarked(link).bytes.all(byte => byte <= ' ') }

// Returns the link as a browser has it. Its marks stay, even among the spaces that are trimmed.
fn cleaned(marked: Str) -> Text {
  chars = html.unescape(marked).replace("\\", "/").char_list()
  parts = chars.map(char => "{char}")
  var link = ""
  for at, part in parts {
    is_trimmed = is_spaces(parts[..at].join("")) or is_spaces(parts[at..].join(""))
    if part is "\t" | "\n" | "\r" or (is_trimmed and part.bytes[0] <= ' ') { continue }
    link += part
  }

  link
}

// As NOTES.md says, a scheme is all that comes before a colon, unless a /, ? or # comes first.
fn without_scheme(link: Str) -> Str {
  end = link.find_in_or_end(ascii_set(":/?#"))
  if link.get(end) == ':' { link[end + 1..] } else { link }
}

fn leaves_host(link: Str) -> Bool {
  rest = without_scheme(link)
  unmarked(rest).starts_with("//") and not rest[rest.find_or_end('/')..].starts_with("//")
}

fn climbs(link: Str) -> Bool {
  path = without_scheme(link[..link.find_in_or_end(ascii_set("?#"))])
  segments = path.split('/').list()
  after_host = if unmarked(path).starts_with("//") { 3 } else { 0 }
  segments[after_host..].any(segment => {
    among_others = "/a/{unmarked(segment)}/b"
    segment.contains(blank_mark) and url.remove_dot_segments(among_others) != among_others
  })
}

test "a link is blocked exactly if a value steers it" (seed: u32) {
  set_time_limit(120s)
  names = List.filled_by(values.size, at => "v{at}")
  record = List.filled_by(values.size, at => text(names[at], values[at]))
    + [flag("on", true), list("one", [:number(1)])]
  var rng = random.new(seed)
  for _ in 0..100 {
    sample = random_sample(edit rng)
    template = compiled(`<a href="` + sample.source + `">`) catch refusal {
      if refusal.reason == :blank_after_space {
        expect sample.has_blank and unmarked(sample.marked).bytes[0].is_space()
      } else {
        expect refusal.reason is :unapproved_scheme | :unclear_scheme | :branches_differ
          | :loop_changes_context
      }

      continue
    }

    link = cleaned(sample.marked)
    is_steered = leaves_host(link) or climbs(link)
    expected = (if is_steered { "#blocked" } else { "" }) + unmarked(sample.marked)
    expect template.render(record, 1000) == `<a href="` + expected + `">`
  }
}

// These show where a link begins, and where any attribute's value ends.
const link_mark = "«"
const end_mark = "»"

fn Sample.then(self, next: Sample) -> Sample {
  Sample { source: @source + next.source, marked: @marked + next.marked }
}

fn plain(markup: Str) -> Sample { Sample { source: markup, marked: markup } }

fn seam(directive: Str) -> Sample { Sample { source: directive, marked: seam_mark } }

fn skipped(sample: Sample) -> Sample { Sample { source: sample.source } }

// White space would end a value that has no quotes.
fn random_word(edit rng: random.Rng) -> Sample {
  words = markup_pieces.filter(piece => not piece.is_blank()) + ["=", "href=/"]
  plain(if rng.below(2) == 0 { "/" } else { pick(edit rng, words) })
}

fn choice(first: Sample, second: Sample, takes_first: Bool) -> Sample {
  branches = if takes_first {
    seam(`{{if on}}`).then(first).then(seam(`{{else}}`)).then(skipped(second))
  } else {
    seam(`{{if not on}}`).then(skipped(first)).then(seam(`{{else}}`)).then(second)
  }

  branches.then(seam(`{{end}}`))
}

// An attribute as far as the first word of its value, which a branch may choose.
fn random_opening(edit rng: random.Rng, quote: Str) -> Sample {
  (name, mark) = [("href", link_mark), ("SRC", link_mark), ("title", "")][rng.below(3)]
  start = pick(edit rng, white_space) + name + pick(edit rng, ["=", " = "]) + quote
  word = random_word(edit rng)
  Sample { source: start, marked: start + mark }.then(
    if rng.below(4) > 0 { word } else { choice(word, random_word(edit rng), rng.below(2) == 0) }
  )
}

// This begins and ends in a value, though they may be those of different attributes or tags.
fn random_values(edit rng: random.Rng, tag: (Str, Str), quote: Str, depth: Int) -> Sample {
  var sample = Sample {}
  for _ in 0..rng.below(5 - depth) {
    sample = sample.then(match rng.below(if depth < 2 { 8 } else { 5 }) {
      0 | 1 => random_word(edit rng)
      2 => Sample { source: `{{! a comment }}` }
      3 | 4 => {
        gap = quote + if rng.below(2) == 0 { "" } else { tag.1 + tag.0 }
        Sample { source: gap, marked: end_mark + gap }.then(random_opening(edit rng, quote))
      }
      5 | 6 => choice(
        random_values(edit rng, tag, quote, depth + 1),
        random_values(edit rng, tag, quote, depth + 1),
        rng.below(2) == 0,
      )
      else => {
        (body, passes) = (random_values(edit rng, tag, quote, depth + 1), rng.below(3))
        Sample {
          source: `{{for x in two max ` + "{passes}" + `}}` + body.source + `{{end}}`,
          marked: seam_mark + (body.marked + seam_mark).repeat(passes),
        }
      }
    })
  }

  sample
}

fn with_links_blocked(marked: Str) -> Text {
  var page = ""
  for part in marked.split_text(end_mark) {
    (before, after) = part.cut_text(link_mark)
    link = after else ""
    page += unmarked(before + (if leaves_host(cleaned(link)) { "#blocked" } else { "" }) + link)
  }

  page
}

test "every link is found, whatever its tag and its quotes, and wherever its ends are" (seed: u32) {
  set_time_limit(120s)
  tags: List<(Str, Str)> = [("<a", ">"), ("<link", ">"), ("<script", "></script>")]
  var rng = random.new(seed)
  for _ in 0..30 {
    (tag, quote) = (tags[rng.below(tags.size)], pick(edit rng, ["", "", "'", "\""]))
    sample = plain(tag.0)
      .then(random_opening(edit rng, quote))
      .then(random_values(edit rng, tag, quote, 0))
    ending = quote + tag.1
    template = compiled(sample.source + ending) catch _ {
      // Only where a blank could go do branches have to agree on what the value is.
      expect tag.0 == "<a" and quote != ""
      continue
    }

    expect template.render([flag("on", true), list("two", [:number(1), :number(2)])], 100_000)
      == with_links_blocked(sample.marked) + ending
  }
}
