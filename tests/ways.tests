// Builds sources at random, and lists every way through their branches and loops.

import random
import ./helpers { pick }

// What a source is built from: its markup, and the limits that its loops may have.
pub data Pieces { markup: List<Text>, limits: List<Text> }

// A source, and all that it can write with up to two passes of each loop. A $ stands for a blank.
pub data Sample { source: Text, pages: List<Text> }

fn joined(starts: [Text], ends: [Text]) -> List<Text> {
  Set.of(starts.flat_map(start => ends.map(end => start + end))).keys()
}

pub fn random_sample(edit rng: random.Rng, pieces: Pieces, depth: Int) -> Sample {
  var sample = Sample { source: "", pages: [""] }
  for _ in 0..rng.below(4 - depth) {
    part = match rng.below(if depth < 2 { 10 } else { 5 }) {
      0 | 1 => Sample { source: `{{v}}`, pages: ["$"] }
      2..=4 => {
        markup = pick(edit rng, pieces.markup)
        Sample { source: markup, pages: [markup] }
      }
      5 | 6 => {
        (first, second) =
          (random_sample(edit rng, pieces, depth + 1), random_sample(edit rng, pieces, depth + 1))
        Sample {
          source: `{{if a}}` + first.source + `{{else}}` + second.source + `{{end}}`,
          pages: first.pages + second.pages,
        }
      }
      7 => {
        (body, more) =
          (random_sample(edit rng, pieces, depth + 1), random_sample(edit rng, pieces, depth + 1))
        begin = `{{for v in vs ` + pick(edit rng, pieces.limits) + `}}`
        at_most_once = body.pages + [""]
        Sample {
          source: begin + body.source + `{{more n}}` + more.source + `{{end}}`,
          pages: joined(joined(at_most_once, at_most_once), more.pages + [""]),
        }
      }
      else => {
        body = random_sample(edit rng, pieces, depth + 1)
        at_most_once = body.pages + [""]
        Sample {
          source: `{{for v in vs}}` + body.source + `{{end}}`,
          pages: joined(at_most_once, at_most_once),
        }
      }
    }

    sample = Sample { source: sample.source + part.source, pages: joined(sample.pages, part.pages) }
  }

  sample
}
