// Builds well-formed templates at random as trees, and compares each page with what a plain
// recursive reading of the tree gives. This covers the parser, and how names and jumps are
// resolved.

import random
import /src/values { Field, RenderError, Value }
import /src/walk { Fragment }
import ./helpers { compiled, expect_exactly, list, number, pick, record, text }

// A name, or a name and one of its fields.
data Name { first: Text, field: Text? }

type Node =
  | markup(Text)
  | blank(Name)
  | choice(Name, is_negated: Bool, List<Node>, List<Node>)
  | repeat(item: Text, Name, List<Node>)
  | fragment(List<(Text, Name)>, List<Node>)
  | shortened(Name, max: Int)
  | link(Name)
  | limited(Limited, List<Node>, more: List<Node>)

// An empty more part isn't written in the source.
data Limited { item: Text, list: Name, max: Limit?, within: Limit?, count: Text }

type Limit = digits(Int) | name(Name)

// There are few names, so that they often hide one another.
fn random_word(edit rng: random.Rng) -> Text { pick(edit rng, ["a", "b", "c"]) }

fn random_name(edit rng: random.Rng) -> Name {
  Name {
    first: random_word(edit rng),
    field: if rng.below(4) == 0 { random_word(edit rng) } else { none },
  }
}

fn random_nodes(edit rng: random.Rng, depth: Int) -> List<Node> {
  List.filled_by(rng.below(4), _ => match rng.below(if depth < 4 { 8 } else { 3 }) {
    0 => Node.markup("({rng.below(100)})")
    1 | 2 => :blank(random_name(edit rng))
    3 | 4 => :choice(
      random_name(edit rng),
      rng.below(2) == 0,
      random_nodes(edit rng, depth + 1),
      random_nodes(edit rng, depth + 1),
    )
    5 | 6 =>
      :repeat(random_word(edit rng), random_name(edit rng), random_nodes(edit rng, depth + 1))
    else => :fragment(
      List.filled_by(rng.below(3), _ => (random_word(edit rng), random_name(edit rng))),
      random_nodes(edit rng, depth + 1),
    )
  })
}

fn Name.written(self) -> Text {
  if @field is some(field) { "{@first}.{field}" } else { @first }
}

fn limit_source(word: Str, limit: Limit?) -> Text {
  match limit {
    some(:digits(amount)) => " {word} {amount}"
    some(:name(name)) => " {word} {name.written()}"
    none => ""
  }
}

fn braced(inside: Str) -> Text { `{{` + inside + `}}` }

// Adds the source of each fragment to `fragments`, where its position gives its name.
fn source_of(nodes: [Node], edit fragments: List<Text>) -> Text {
  var source = ""
  for node in nodes {
    source += match node {
      :markup(markup) => markup
      :blank(name) => braced(name.written())
      :choice(name, is_negated, first, second) => braced(
        (if is_negated { "if not " } else { "if " }) + name.written()
      )
        + source_of(first, edit fragments)
        + (if second.is_empty() { "" } else { braced("else") + source_of(second, edit fragments) })
        + braced("end")
      :repeat(item, name, body) =>
        braced("for {item} in {name.written()}") + source_of(body, edit fragments) + braced("end")
      :fragment(arguments, body) => {
        inner = source_of(body, edit fragments)
        fragments.push(inner)
        written = arguments.map(((to, name)) => " {to}={name.written()}").join("")
        braced("use f{fragments.size - 1}{written}")
      }
      :shortened(name, most) => braced("{name.written()} max {most}")
      :link(name) => "<a href='/" + braced(name.written()) + "/'>"
      :limited(head, body, more) => {
        limits = limit_source("max", head.max) + limit_source("within", head.within)
        braced("for {head.item} in {head.list.written()}{limits}")
          + source_of(body, edit fragments)
          + (if more.is_empty() { "" } else { braced("more {head.count}") })
          + source_of(more, edit fragments)
          + braced("end")
      }
    }
  }

  source
}

// An argument that names nothing has no value, which is an error only once it's used.
data Named { name: Text, value: Value?, passed_from: Text? = none }

// An error names a field of the record or of a loop's item, and never a fragment's argument.
fn Name.as_reported(self, scope: [Named]) -> Text {
  named = scope.last_where(each => each.name == @first) else return @written()
  Name { ..self, first: named.passed_from else @first }.written()
}

fn found(name: Name, scope: [Named]) -> Value? {
  from scope

  value = try (try scope.last_where(named => named.name == name.first)).value
  wanted = name.field else return value
  :record(fields) = value else return none
  (try fields.first_where(field => field.name == wanted)).value
}

fn value_of(name: Name, scope: [Named]) -> Value fails RenderError {
  from scope

  found(name, scope) else fail :missing_field(name.as_reported(scope))
}

fn text_of(name: Name, scope: [Named], most: Int = Int.max_value()) -> Text fails RenderError {
  match value_of(name, scope) {
    :text(bytes) if bytes.utf8_lossy().char_count() <= most => bytes.utf8_lossy()
    :text(bytes) => bytes.utf8_lossy().first_chars(most - 1) + "…"
    :number(amount) => "{amount}"
    else => fail :wrong_kind(name.as_reported(scope))
  }
}

fn amount_of(limit: Limit?, scope: [Named]) -> Int fails RenderError {
  match limit {
    some(:digits(amount)) => amount
    some(:name(name)) => match value_of(name, scope) {
      :number(amount) if amount >= 0 => amount
      else => fail :wrong_kind(name.as_reported(scope))
    }
    none => Int.max_value()
  }
}

fn page_of(nodes: [Node], scope: [Named]) -> Text fails RenderError {
  var page = ""
  for node in nodes {
    match node {
      :markup(markup) => page += markup
      :blank(name) => page += text_of(name, scope).replace("<", "&lt;")
      :shortened(name, most) => page += text_of(name, scope, most).replace("<", "&lt;")
      :link(name) => {
        segment = text_of(name, scope).percent_encode()
        block = if segment is "" | "." | ".." { "#blocked" } else { "" }
        page += "<a href='{block}/{segment}/'>"
      }
      :limited(head, body, more) => {
        :list(items) =
          value_of(head.list, scope) else fail :wrong_kind(head.list.as_reported(scope))
        (most_items, most_bytes) = (amount_of(head.max, scope), amount_of(head.within, scope))
        var shown = List<Text>()
        for each in items {
          if shown.size == most_items { break }
          written = page_of(body, scope + [Named { name: head.item, value: each }])
          if shown.join("").size + written.size <= most_bytes { shown.push(written) }
        }

        page += shown.join("")
        rest = items.size - shown.size
        if rest > 0 {
          page += page_of(more, scope + [Named { name: head.count, value: :number(rest) }])
        }
      }
      :choice(name, is_negated, first, second) => {
        value = found(name, scope) else fail :missing_field(name.as_reported(scope))
        is_empty = value is :text([]) | :list([]) | :number(0)
        page += page_of(if is_empty == is_negated { first } else { second }, scope)
      }
      :repeat(item, name, body) => {
        value = found(name, scope) else fail :missing_field(name.as_reported(scope))
        :list(items) = value else fail :wrong_kind(name.as_reported(scope))
        for each in items {
          page += page_of(body, scope + [Named { name: item, value: each }])
        }
      }
      :fragment(arguments, body) => {
        added = arguments.map(((to, name)) => Named {
          name: to,
          value: found(name, scope),
          passed_from: name.as_reported(scope),
        })

        page += page_of(body, scope + added)
      }
    }
  }

  page
}

// No markup here has white space at its edges, so dashes drop just what's added.
fn indented(source: Str) -> Text {
  source.replace(`{{`, "\n  " + `{{-`).replace(`}}`, `-}}` + "\n")
}

fn expect_same_page(nodes: [Node], fields: [Field], is_indented: Bool) -> Bool {
  var sources = List<Text>()
  var source = source_of(nodes, edit sources)
  if is_indented {
    source = indented(source)
    sources = sources.map(indented)
  }

  names = List.filled_by(sources.size, at => "f{at}")
  template = compiled(source, List.filled_by(sources.size, at => Fragment {
    name: names[at],
    source: sources[at],
  }))

  scope = fields.map(field => Named { name: field.name.utf8_lossy(), value: field.value })
  page = page_of(nodes, scope) catch wanted {
    expect template.render(fields, u64.max_value()) fails error and error == wanted
    return false
  }

  expect_exactly(template, fields, page)
  page.size > 0 and source.contains("for")
}

test "a page says what its template means" (seed: u32, is_indented: Bool) {
  set_time_limit(120s)
  words = [Value.text("x"), :text(""), :text("y")]
  first = [text("a", "1"), list("b", words), text("c", "")]
  second = [text("a", "2"), list("b", []), text("c", "3")]
  (lists, records) =
    ([Value.list(words), :list(words[2..])], [Value.record(first), :record(second)])
  choices = [
    [text("a", "0"), list("b", words), list("c", lists)],
    [text("a", ""), list("b", records), record("c", first)],
  ]

  // Most of these templates soon meet a value of the wrong kind.
  var rng = random.new(seed), pages_with_loops = 0
  while pages_with_loops < 20 {
    nodes = random_nodes(edit rng, 0)
    if expect_same_page(nodes, choices[rng.below(2)], is_indented) { pages_with_loops += 1 }
  }
}

// Here `a` is a text, `b` a list and `c` a number. Few names are wrong, so that most pages get far.
fn usually(edit rng: random.Rng, first: Str) -> Name {
  if rng.below(40) == 0 { random_name(edit rng) } else { Name { first, field: none } }
}

fn random_limit(edit rng: random.Rng, below: Int) -> Limit {
  if rng.below(6) == 0 { :name(usually(edit rng, "c")) } else { :digits(rng.below(below)) }
}

fn random_head(edit rng: random.Rng, depth: Int) -> Limited {
  (has_max, has_within) = [(true, false), (false, true), (true, true)][rng.below(3)]
  Limited {
    item: "a",
    list: usually(edit rng, "b"),
    max: if has_max { random_limit(edit rng, 8) } else { none },
    within: if has_within { random_limit(edit rng, 120 >> depth) } else { none },
    count: usually(edit rng, "c").first,
  }
}

fn random_limited_nodes(edit rng: random.Rng, depth: Int) -> List<Node> {
  List.filled_by(rng.below(4), _ => match rng.below(if depth < 3 { 11 } else { 5 }) {
    0 => Node.markup("({rng.below(100)})")
    1 => :blank(usually(edit rng, "a"))
    2 => :shortened(usually(edit rng, "c"), 1)
    3 => :shortened(usually(edit rng, "a"), 1 + rng.below(4))
    4 => :link(usually(edit rng, "a"))
    5 => :choice(usually(edit rng, "a"), false, random_limited_nodes(edit rng, depth + 1), [])
    6 => :repeat("a", usually(edit rng, "b"), random_limited_nodes(edit rng, depth + 1))
    7 => :fragment([], random_limited_nodes(edit rng, depth + 1))
    else => :limited(
      random_head(edit rng, depth),
      random_limited_nodes(edit rng, depth + 1),
      random_limited_nodes(edit rng, depth + 1),
    )
  })
}

test "a page with limits says what its template means" (seed: u32, is_indented: Bool) {
  set_time_limit(120s)
  words = [Value.text("x"), :text(""), :text(".."), :text("<<<<<<<<"), :text("é<è"), :number(-10)]
  var rng = random.new(seed)
  for _ in 0..40 {
    items = List.filled_by(rng.below(7), _ => words[rng.below(words.size)])
    fields = [text("a", "top"), list("b", items), number("c", rng.below(30))]
    _ = expect_same_page(random_limited_nodes(edit rng, 0), fields, is_indented)
  }
}
