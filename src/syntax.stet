// Splits a template's source into markup and the directives in double braces.

import ./characters { Length }
import ./paths { Amount }
import ./refusal { Reason }

// A name and the fields to follow from it, as in `job.owner.name`.
pub data Dotted { first: Text, fields: List<Text> }

// `name=value`, which gives a value another name inside a fragment.
pub data Argument { name: Text, value: Dotted }

// A loop's limit, as it's written.
pub type Bound = absent | digits(Amount) | name(Dotted)

pub data Bounds { max: Bound = :absent, within: Bound = :absent }

pub type Token =
  | markup([u8])
  | comment
  | blank(Dotted)
  | shortened_blank(Dotted, max: Length)
  | begin_if(Dotted, wanted: Bool)
  | begin_for(item: Text, list: Dotted, Bounds)
  | otherwise
  | more(count: Text)
  | end
  | use(fragment: Text, arguments: List<Argument>)

// Returns the token that `source` begins with, and how many bytes it takes up. Those include any
// white space after it that a dash drops, so a token of markup may be empty.
pub fn first_token(source: [u8]) -> (Token, Size) fails Reason {
  require not source.is_empty()
  claim if succeeds { 0 < result.1 <= source.size }
  claim if succeeds and result.0 is :markup(markup) { markup.size <= result.1 }

  // Markup loses only white space: the whole run before a dash, and none before anything else.
  claim if succeeds and result.0 is :markup(markup) and not source.starts_with(`{{{{`) {
    if source[result.1..].starts_with(`{{-`) {
      is_without_last_run(markup, source[..result.1])
    } else {
      markup == source[..result.1]
    }
  }

  // Braces take up only themselves, and the whole run after a last dash that isn't a comment's.
  claim if succeeds and result.0 is not :markup(_) {
    source[2..].find_bytes(`}}`) is some(size)
      and if source[size + 1] == '-' and result.0 is not :comment {
        is_whole_run(source, size + 4, result.1)
      } else {
        result.1 == size + 4
      }
  }

  // A comment is accepted exactly if its closing braces can't have been meant for anything in it.
  claim if is_comment(source) and source[2..].find_bytes(`}}`) is some(size) {
    if any at in 2..size + 2 { source[at] == '{' and source[at + 1] == '{' } {
      fails :braces_in_comment
    } else {
      succeeds and result.0 is :comment
    }
  }

  if source.starts_with(`{{{{`) { return (:markup(source[..2]), 4) }

  start = source.find_bytes(`{{`) else source.size
  if start > 0 {
    run = source[..start]
    return (:markup(if source[start..].starts_with(`{{-`) { run.trim_end() } else { run }), start)
  }

  size = source[2..].find_bytes(`}}`) else fail :unclosed_braces
  braced = source[2..2 + size]
  inside = braced.strip_prefix("-") else braced
  if inside.starts_with("!") {
    prove every at in 2..size + 2 {
      appears_at(braced, `{{`, at - 2) == (source[at] == '{' and source[at + 1] == '{')
    }

    if braced.contains(`{{`) { fail :braces_in_comment }
    return (:comment, size + 4)
  }

  token = directive(inside.strip_suffix("-") else inside) else fail :bad_directive
  after = source[size + 4..]
  rest = if inside.ends_with("-") { after.trim_start() } else { after }
  (token, source.size - rest.size)
}

spec fn is_comment(source: [u8]) -> Bool { source.starts_with(`{{!`) or source.starts_with(`{{-!`) }

spec fn is_white(byte: u8) -> Bool { byte is ' ' | '\t' | '\n' | 12 | '\r' }

spec fn is_without_last_run(kept: [u8], markup: [u8]) -> Bool {
  markup.starts_with(kept)
    and (every at in kept.size..markup.size { is_white(markup[at]) })
    and (kept.size == 0 or not is_white(kept[kept.size - 1]))
}

spec fn is_whole_run(source: [u8], start: Int, end: Int) -> Bool {
  0 <= start <= end <= source.size
    and (every at in start..end { is_white(source[at]) })
    and (end == source.size or not is_white(source[end]))
}

fn directive(inside: [u8]) -> Token? {
  claim result is not some(:markup(_) | :comment)

  words = inside.words().list()
  match words {
    ["if", word] => :begin_if(try dotted(word), true)
    ["if", "not", word] => :begin_if(try dotted(word), false)
    ["for", item, "in", list, ..] if not is_keyword(item) =>
      :begin_for(try name(item), try dotted(list), try bounds(words[4..]))
    ["use", fragment, ..] => :use(try name(fragment), try arguments(words[2..]))
    ["else"] => :otherwise
    ["more", count] if not is_keyword(count) => :more(try name(count))
    ["end"] => :end
    [word] => :blank(try dotted(word))
    [word, "max", digits] =>
      :shortened_blank(try dotted(word), try Length.of(try digits.parse_digits(10)))
    else => none
  }
}

fn bounds(words: [[u8]]) -> Bounds? {
  match words {
    [] => Bounds {}
    ["max", items] => Bounds { max: try bound(items) }
    ["within", bytes] => Bounds { within: try bound(bytes) }
    ["max", items, "within", bytes] => Bounds { max: try bound(items), within: try bound(bytes) }
    else => none
  }
}

// A name may begin with a digit elsewhere, but here `60k` is more likely a slip.
fn bound(word: [u8]) -> Bound? {
  if (try word.first()).is_digit() {
    :digits(try word.parse_digits(10))
  } else {
    :name(try dotted(word))
  }
}

fn arguments(words: [[u8]]) -> List<Argument>? {
  var found = List<Argument>()
  for word in words {
    (left, right) = word.cut('=')
    if is_keyword(left) { return none }
    found.push(Argument { name: try name(left), value: try dotted(try right) })
  }

  found
}

fn dotted(word: [u8]) -> Dotted? {
  (first, rest) = word.cut('.')
  if is_keyword(first) { return none }

  var fields = List<Text>()
  if rest is some(names) {
    for field in names.split('.') { fields.push(try name(field)) }
  }

  Dotted { first: try name(first), fields }
}

fn is_keyword(word: [u8]) -> Bool { word is "if" | "not" | "for" | "use" | "else" | "end" }

const name_bytes = ascii_set_where(byte => byte is 'a'..='z' | 'A'..='Z' | '0'..='9' | '_')

fn name(word: [u8]) -> Text? {
  if word.is_empty() or word.skip(0, name_bytes) < word.size { return none }
  word.utf8()
}
