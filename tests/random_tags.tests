// Builds tags at random, whose links begin and end inside branches and loops, and checks that the
// compiler finds each link.

import random
import ./helpers { compiled, flag, list, pick, white_space }
import ./marked_links { cleaned, leaves_host, link_markup, seam_mark, unmarked }

// These show where a link begins, and where any attribute's value ends.
const link_mark = "«"
const end_mark = "»"

// Some of a template's source, and what it writes before any link is blocked.
data Stretch { source: Text = "", marked: Text = "" }

fn Stretch.then(self, next: Stretch) -> Stretch {
  Stretch { source: @source + next.source, marked: @marked + next.marked }
}

fn plain(markup: Str) -> Stretch { Stretch { source: markup, marked: markup } }

fn seam(directive: Str) -> Stretch { Stretch { source: directive, marked: seam_mark } }

fn skipped(stretch: Stretch) -> Stretch { Stretch { source: stretch.source } }

// White space would end a value that has no quotes.
fn random_word(edit rng: random.Rng) -> Stretch {
  words = link_markup.filter(piece => not piece.is_blank()) + ["=", "href=/"]
  plain(if rng.below(2) == 0 { "/" } else { pick(edit rng, words) })
}

fn choice(first: Stretch, second: Stretch, takes_first: Bool) -> Stretch {
  branches = if takes_first {
    seam(`{{if on}}`).then(first).then(seam(`{{else}}`)).then(skipped(second))
  } else {
    seam(`{{if not on}}`).then(skipped(first)).then(seam(`{{else}}`)).then(second)
  }

  branches.then(seam(`{{end}}`))
}

// An attribute as far as the first word of its value, which a branch may choose.
fn random_opening(edit rng: random.Rng, quote: Str) -> Stretch {
  (name, mark) = [("href", link_mark), ("SRC", link_mark), ("title", "")][rng.below(3)]
  start = pick(edit rng, white_space) + name + pick(edit rng, ["=", " = "]) + quote
  word = random_word(edit rng)
  Stretch { source: start, marked: start + mark }.then(
    if rng.below(4) > 0 { word } else { choice(word, random_word(edit rng), rng.below(2) == 0) }
  )
}

// This begins and ends in a value, though they may be those of different attributes or tags.
fn random_values(edit rng: random.Rng, tag: (Str, Str), quote: Str, depth: Int) -> Stretch {
  var stretch = Stretch {}
  for _ in 0..rng.below(5 - depth) {
    stretch = stretch.then(match rng.below(if depth < 2 { 8 } else { 5 }) {
      0 | 1 => random_word(edit rng)
      2 => Stretch { source: `{{! a comment }}` }
      3 | 4 => {
        gap = quote + if rng.below(2) == 0 { "" } else { tag.1 + tag.0 }
        Stretch { source: gap, marked: end_mark + gap }.then(random_opening(edit rng, quote))
      }
      5 | 6 => choice(
        random_values(edit rng, tag, quote, depth + 1),
        random_values(edit rng, tag, quote, depth + 1),
        rng.below(2) == 0,
      )
      else => {
        (body, passes) = (random_values(edit rng, tag, quote, depth + 1), rng.below(3))
        Stretch {
          source: `{{for x in two max ` + "{passes}" + `}}` + body.source + `{{end}}`,
          marked: seam_mark + (body.marked + seam_mark).repeat(passes),
        }
      }
    })
  }

  stretch
}

fn with_links_blocked(marked: Str) -> Text {
  var page = ""
  for part in marked.split_text(end_mark) {
    (before, after) = part.cut_text(link_mark)
    link = after else ""
    page += unmarked(before + (if leaves_host(cleaned(link)) { "#blocked" } else { "" }) + link)
  }

  page
}

test "every link is found, whatever its tag and its quotes, and wherever its ends are" (seed: u32) {
  set_time_limit(120s)
  tags: List<(Str, Str)> = [("<a", ">"), ("<link", ">"), ("<script", "></script>")]
  var rng = random.new(seed)
  for _ in 0..30 {
    (tag, quote) = (tags[rng.below(tags.size)], pick(edit rng, ["", "", "'", "\""]))
    stretch = plain(tag.0)
      .then(random_opening(edit rng, quote))
      .then(random_values(edit rng, tag, quote, 0))
    ending = quote + tag.1
    template = compiled(stretch.source + ending) catch _ {
      // Only where a blank could go do branches have to agree on what the value is.
      expect tag.0 == "<a" and quote != ""
      continue
    }

    expect template.render([flag("on", true), list("two", [:number(1), :number(2)])], 100_000)
      == with_links_blocked(stretch.marked) + ending
  }
}
