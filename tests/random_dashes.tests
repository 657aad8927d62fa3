// Builds sources with dashes at random, and takes out their white space by a plain reading of the
// rules. Each has to compile to the very steps of the source that's left, which has no dashes.

import random
import /src/compiler
import /src/plan { Step }
import /src/refusal { Refusal }
import /src/schemes { Schemes }
import /src/walk { Fragment }
import ./helpers { pick, white_space }

data Part {
  written: Text,
  plain: Text,   // how it's written without its dashes
  markup: Text,  // what it adds to the steps' markup, unless it's dropped
  drops_before: Bool = false,
  drops_after: Bool = false,
}

// A source with no dashes, the offset that each of its bytes came from, and all of its markup.
data Undashed { source: Text = "", origins: List<Int> = [], markup: Text = "" }

const markup_pieces: List<Text> = [
  "a",
  "-",
  `}}`,
  `{{{{`,
  "\u{b}",
  "\u{a0}",
  "&#32;",
  "&",
  "/",
  "<",
  "<![",
  "<pre>",
  "<p",
  ">",
]

// Each $ is filled with more parts.
const shapes: List<List<Text>> = [
  ["v"],
  ["v max 2"],
  ["use f"],
  ["use f v=w"],
  ["!"],
  ["! note "],
  ["if a", "$", "end"],
  ["if not a", "$", "else", "$", "end"],
  ["for v in vs", "$", "end"],
  ["for v in vs max m within 9", "$", "more n", "$", "end"],
  ["<a href='", "$", "'>"],
  ["<p title='", "$", "'>"],
]

fn markup(text: Str) -> Part {
  Part { written: text, plain: text, markup: text.replace(`{{{{`, `{{`) }
}

fn random_braces(edit rng: random.Rng, inside: Str) -> Part {
  (first, last) = (pick(edit rng, ["", "-"]), pick(edit rng, ["", "-"]))
  is_comment = inside.starts_with("!")
  gap = if is_comment { "" } else { pick(edit rng, ["", " ", "\n"]) }
  Part {
    written: `{{` + first + gap + inside + gap + last + `}}`,
    plain: `{{` + inside + `}}`,
    markup: if inside.starts_with("use") { "\t\n" } else { "" },
    drops_before: first == "-",
    drops_after: last == "-" and not is_comment,
  }
}

fn random_parts(edit rng: random.Rng, depth: Int) -> List<Part> {
  var parts = List<Part>()
  for _ in 0..rng.below(if depth == 0 { 12 } else { 5 }) {
    match rng.below(if depth < 3 { 7 } else { 5 }) {
      0..=3 => parts.push(markup(pick(edit rng, white_space)))
      4 => parts.push(markup(pick(edit rng, markup_pieces)))
      else => for word in shapes[rng.below(shapes.size)] {
        parts += if word == "$" {
          random_parts(edit rng, depth + 1)
        } else if word.has('\'') {
          [markup(word)]
        } else {
          [random_braces(edit rng, word)]
        }
      }
    }
  }

  parts
}

fn is_dropped(parts: [Part], at: Int) -> Bool {
  before = parts[..at].last_where(part => not white_space.has(part.written))
  after = parts[at..].first_where(part => not white_space.has(part.written))
  white_space.has(parts[at].written)
    and ((before?.drops_after else false) or (after?.drops_before else false))
}

fn without_dashes(parts: [Part]) -> Undashed {
  var left = Undashed {}, offset = 0
  for at, part in parts {
    if not is_dropped(parts, at) {
      left.source += part.plain
      left.origins += List.filled_by(part.plain.size, byte => offset + byte)
      left.markup += part.markup
    }

    offset += part.written.size
  }

  left.origins.push(offset)
  left
}

fn steps_of(source: Str) -> List<Step> fails Refusal {
  fragments = [Fragment { name: "f", source: "\t" + `{{v}}` + "\n" }]
  schemes = Schemes.of([]) else panic("there's no scheme to refuse")
  compiler.compile(source, fragments, schemes, 100_000).steps
}

fn offset_of(refusal: Refusal, source: Str) -> Int {
  source.split('\n').list()[..refusal.line - 1].sum(line => line.size + 1) + refusal.column - 1
}

test "dashes do just what taking out their white space would" (seed: u32) {
  set_time_limit(120s)
  var rng = random.new(seed)
  for _ in 0..40 {
    parts = random_parts(edit rng, 0)
    source = parts.map(part => part.written).join("")
    plain = without_dashes(parts)
    steps = steps_of(plain.source) catch wanted {
      expect steps_of(source) fails refusal
        and if wanted.fragment.is_empty() {
          refusal.reason == wanted.reason
            and offset_of(refusal, source) == plain.origins[offset_of(wanted, plain.source)]
        } else {
          refusal == wanted
        }

      continue
    }

    expect steps_of(source) == steps
    expect steps.flat_map(step => if step is :markup(run) | :begin_link(run) { run } else { [] })
      == plain.markup
  }
}
