// Builds sources at random, and lists every way through their branches and loops.

import random
import ./helpers { pick }

// What a source is built from: its markup, and the limits that its loops may have.
pub data Vocabulary { markup: List<Text>, limits: List<Text> }

// A source, and all that it can write with up to two passes of each loop. A $ stands for a blank.
pub data Ways { source: Text, pages: List<Text> }

fn joined(starts: [Text], ends: [Text]) -> List<Text> {
  Set.of(starts.flat_map(start => ends.map(end => start + end))).keys()
}

pub fn random_ways(edit rng: random.Rng, vocabulary: Vocabulary, depth: Int) -> Ways {
  var ways = Ways { source: "", pages: [""] }
  for _ in 0..rng.below(4 - depth) {
    part = match rng.below(if depth < 2 { 10 } else { 5 }) {
      0 | 1 => Ways { source: `{{v}}`, pages: ["$"] }
      2..=4 => {
        markup = pick(edit rng, vocabulary.markup)
        Ways { source: markup, pages: [markup] }
      }
      5 | 6 => {
        (first, second) = (
          random_ways(edit rng, vocabulary, depth + 1),
          random_ways(edit rng, vocabulary, depth + 1),
        )
        Ways {
          source: `{{if a}}` + first.source + `{{else}}` + second.source + `{{end}}`,
          pages: first.pages + second.pages,
        }
      }
      7 => {
        (body, more) = (
          random_ways(edit rng, vocabulary, depth + 1),
          random_ways(edit rng, vocabulary, depth + 1),
        )
        begin = `{{for v in vs ` + pick(edit rng, vocabulary.limits) + `}}`
        at_most_once = body.pages + [""]
        Ways {
          source: begin + body.source + `{{more n}}` + more.source + `{{end}}`,
          pages: joined(joined(at_most_once, at_most_once), more.pages + [""]),
        }
      }
      else => {
        body = random_ways(edit rng, vocabulary, depth + 1)
        at_most_once = body.pages + [""]
        Ways {
          source: `{{for v in vs}}` + body.source + `{{end}}`,
          pages: joined(at_most_once, at_most_once),
        }
      }
    }

    ways = Ways { source: ways.source + part.source, pages: joined(ways.pages, part.pages) }
  }

  ways
}
