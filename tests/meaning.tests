// Builds well-formed templates at random as trees, and compares each page with what a plain
// recursive reading of the tree gives. This covers the parser, and how names and jumps are
// resolved.

import random
import /src/compiler { Fragment }
import /src/values { Field, RenderError, Value }
import ./helpers { compiled, list, record, text }

// A name, or a name and one of its fields.
data Name { first: Text, field: Text? }

type Node =
  | markup(Text)
  | blank(Name)
  | choice(Name, is_negated: Bool, List<Node>, List<Node>)
  | repeat(item: Text, Name, List<Node>)
  | fragment(List<(Text, Name)>, List<Node>)

// There are few names, so that they often hide one another.
fn random_word(edit rng: random.Rng) -> Text { ["a", "b", "c"][rng.below(3)] }

fn random_name(edit rng: random.Rng) -> Name {
  Name {
    first: random_word(edit rng),
    field: if rng.below(4) == 0 { random_word(edit rng) } else { none },
  }
}

fn random_nodes(edit rng: random.Rng, depth: Int) -> List<Node> {
  List.filled_by(rng.below(4), _ => match rng.below(if depth < 4 { 8 } else { 3 }) {
    0 => Node.markup("({rng.below(100)})")
    1 | 2 => :blank(random_name(edit rng))
    3 | 4 => :choice(
      random_name(edit rng),
      rng.below(2) == 0,
      random_nodes(edit rng, depth + 1),
      random_nodes(edit rng, depth + 1),
    )
    5 | 6 =>
      :repeat(random_word(edit rng), random_name(edit rng), random_nodes(edit rng, depth + 1))
    else => :fragment(
      List.filled_by(rng.below(3), _ => (random_word(edit rng), random_name(edit rng))),
      random_nodes(edit rng, depth + 1),
    )
  })
}

fn Name.written(self) -> Text {
  if @field is some(field) { "{@first}.{field}" } else { @first }
}

fn braced(inside: Str) -> Text { `{{` + inside + `}}` }

// Adds the source of each fragment to `fragments`, where its position gives its name.
fn source_of(nodes: [Node], edit fragments: List<Text>) -> Text {
  var source = ""
  for node in nodes {
    source += match node {
      :markup(markup) => markup
      :blank(name) => braced(name.written())
      :choice(name, is_negated, first, second) => braced(
        (if is_negated { "if not " } else { "if " }) + name.written()
      )
        + source_of(first, edit fragments)
        + (if second.is_empty() { "" } else { braced("else") + source_of(second, edit fragments) })
        + braced("end")
      :repeat(item, name, body) =>
        braced("for {item} in {name.written()}") + source_of(body, edit fragments) + braced("end")
      :fragment(arguments, body) => {
        inner = source_of(body, edit fragments)
        fragments.push(inner)
        written = arguments.map(((to, name)) => " {to}={name.written()}").join("")
        braced("use f{fragments.size - 1}{written}")
      }
    }
  }

  source
}

// An argument that names nothing has no value, which is an error only once it's used.
data Named { name: Text, value: Value?, passed_from: Text? = none }

// An error names a field of the record or of a loop's item, and never a fragment's argument.
fn Name.as_reported(self, scope: [Named]) -> Text {
  named = scope.last_where(each => each.name == @first) else return @written()
  Name { ..self, first: named.passed_from else @first }.written()
}

fn found(name: Name, scope: [Named]) -> Value? {
  from scope

  value = try (try scope.last_where(named => named.name == name.first)).value
  wanted = name.field else return value
  :record(fields) = value else return none
  (try fields.first_where(field => field.name == wanted)).value
}

fn page_of(nodes: [Node], scope: [Named]) -> Text fails RenderError {
  var page = ""
  for node in nodes {
    match node {
      :markup(markup) => page += markup
      :blank(name) => {
        value = found(name, scope) else fail :missing_field(name.as_reported(scope))
        :text(bytes) = value else fail :wrong_kind(name.as_reported(scope))
        page += bytes.utf8_lossy()
      }
      :choice(name, is_negated, first, second) => {
        value = found(name, scope) else fail :missing_field(name.as_reported(scope))
        is_empty = value is :text([]) | :list([])
        page += page_of(if is_empty == is_negated { first } else { second }, scope)
      }
      :repeat(item, name, body) => {
        value = found(name, scope) else fail :missing_field(name.as_reported(scope))
        :list(items) = value else fail :wrong_kind(name.as_reported(scope))
        for each in items {
          page += page_of(body, scope + [Named { name: item, value: each }])
        }
      }
      :fragment(arguments, body) => {
        added = arguments.map(((to, name)) => Named {
          name: to,
          value: found(name, scope),
          passed_from: name.as_reported(scope),
        })

        page += page_of(body, scope + added)
      }
    }
  }

  page
}

fn expect_same_page(nodes: [Node], fields: [Field]) -> Bool {
  var sources = List<Text>()
  source = source_of(nodes, edit sources)
  names = List.filled_by(sources.size, at => "f{at}")
  template = compiled(source, List.filled_by(sources.size, at => Fragment {
    name: names[at],
    source: sources[at],
  }))

  scope = fields.map(field => Named { name: field.name.utf8_lossy(), value: field.value })
  page = page_of(nodes, scope) catch wanted {
    expect template.render(fields, u64.max_value()) fails error and error == wanted
    return false
  }

  expect template.render(fields, u64(page.size)) == page
  if page.size > 0 {
    expect template.render(fields, u64(page.size - 1)) fails :too_large
  }

  page.size > 0 and source.contains("for")
}

test "a page says what its template means" (seed: u32) {
  set_time_limit(120s)
  words = [Value.text("x"), :text(""), :text("y")]
  first = [text("a", "1"), list("b", words), text("c", "")]
  second = [text("a", "2"), list("b", []), text("c", "3")]
  (lists, records) =
    ([Value.list(words), :list(words[2..])], [Value.record(first), :record(second)])
  choices = [
    [text("a", "0"), list("b", words), list("c", lists)],
    [text("a", ""), list("b", records), record("c", first)],
  ]

  // Most of these templates soon meet a value of the wrong kind.
  var rng = random.new(seed), pages_with_loops = 0
  while pages_with_loops < 20 {
    if expect_same_page(random_nodes(edit rng, 0), choices[rng.below(2)]) { pages_with_loops += 1 }
  }
}
