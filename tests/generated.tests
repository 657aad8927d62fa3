// Builds templates at random from awkward pieces, and has an independent HTML tokenizer read their
// pages. Hostile values have to leave the markup just as harmless ones do.

import html
import random
import /src/values { RenderError, Value }
import /src/walk { Fragment }
import /stencil { Template }
import ./helpers { compiled, flag, list, pick, text }

const markup_pieces: List<Text> = [
  "<", "</", ">", "/", "/>", " ", "\n", "=", "\"", "'", "-", "--", "-->", "--!>", "<!", "<!--",
  "<?", "a", "p", "on", "click", "href", "title", "script", "java", "javascript:", "https:", ":",
  "?", "#", "&amp;", "&colon;", "<p>", "</p>", "<a ", "<a href=\"", "<a href='", "<p title=\"",
  "<p title='", "\">", "'>", " href=\"", " onclick='", " style=\"", "<script>", "</script>",
  "</script", "<style>", "</style>", "<title>", "</title>", "<textarea>", "</textarea>", "<xmp>",
  "</xmp>", "<svg>", "</svg>",
]

const closings: List<Text> = [
  "", ">", "\">", "'>", "-->", "</script>", "</style>", "</title>", "</textarea>", "</xmp>",
]

const hostile_values: List<Text> = [
  "",
  "<script>alert(1)</script>",
  "\" onclick=\"a",
  "' onclick='a",
  "--><b>",
  "/title><b>",
  "</textarea></title></script><b>",
  "javascript:a",
  " JAVA\tSCRIPT:a",
  "javascript",
  "script",
  ":a",
  "javascript&colon;a",
  "https",
  "data:,a",
  "https://a.example/'\"",
  "b c=d",
  "-",
  "\u{0}",
]

// It appears in no piece, so it shows where values land.
const marker = "zqz"

fn random_source(edit rng: random.Rng, depth: Int) -> Text {
  var source = ""
  for _ in 0..rng.below(if depth == 0 { 8 } else { 4 }) {
    source += match rng.below(if depth < 2 { 17 } else { 13 }) {
      0..=2 => match rng.below(8) {
        0 => `{{v max 9}}`
        1 => `{{- v -}}`
        else => `{{v}}`
      }
      3 => `{{use it}}`
      13 => `{{if a}}` + random_source(edit rng, depth + 1) + `{{end}}`
      14 => {
        (first, second) = (random_source(edit rng, depth + 1), random_source(edit rng, depth + 1))
        `{{if not a}}` + first + `{{else}}` + second + `{{end}}`
      }
      15 => `{{for v in vs}}` + random_source(edit rng, depth + 1) + `{{end}}`
      16 => {
        // Neither limit depends on the values, so that each page has the same outline.
        begin = pick(edit rng, [`{{for v in vs max 1}}`, `{{for v in vs max 1 within 99999}}`])
        (body, more) = (random_source(edit rng, depth + 1), random_source(edit rng, depth + 1))
        begin + body + `{{more n}}` + more + `{{end}}`
      }
      else => pick(edit rng, markup_pieces)
    }
  }

  source
}

// Returns the template if some ending makes the source acceptable.
fn accepted(source: Str) -> Template? {
  for closing in closings {
    return compiled(source + closing, [Fragment { name: "it", source: `{{w}}` }]) catch _ {
      continue
    }
  }

  none
}

fn tokens_of(template: Template, v: Str, w: Str, a: Bool, passes: Size) -> List<html.Token> {
  items = List.filled(passes, Value.text(v))
  record = [text("v", v), text("w", w), flag("a", a), list("vs", items)]
  html.tokens(template.render(record, 1_000_000).into_text() else panic("a page is always UTF-8"))
}

// All that the tokens hold, apart from what a value may change.
fn outline(tokens: [html.Token]) -> List<Text> {
  tokens.filter_map(token => match token {
    :start(tag) => "<{tag.name} {tag.attributes.map(pair => pair.0)}"
    :end(name) => "</{name}"
    :comment(comment) => "<!{comment}"
    :text(_) => none
  })
}

// Reads a link's scheme as the URL standard does.
fn scheme_of(link: Str) -> Text? {
  cleaned = link.replace("\t", "").replace("\n", "").replace("\r", "")
  (start, rest) = cleaned.trim_start_chars(ascii_set_where(byte => byte <= ' ')).cut(':')
  is_scheme = (try start.bytes.first()).is_letter()
    and start.bytes.all(byte => byte.is_letter() or byte.is_digit() or byte is '+' | '-' | '.')
  if is_scheme and rest is not none { start.lower_ascii() } else { none }
}

fn links(tokens: [html.Token]) -> List<Text> {
  tokens.filter_map(token => if token is :start(tag) { copy (try tag.get("href")) } else { none })
}

fn has_marker_in_attribute(tokens: [html.Token]) -> Bool {
  tokens.any(token => token is :start(tag) and tag.attributes.any(pair => pair.1.contains(marker)))
}

// The tokenizer gives a raw element's contents as one token, straight after its start tag.
fn has_marker_in_code(tokens: [html.Token]) -> Bool {
  for at, token in tokens {
    :start(tag) = token else continue
    if tag.attributes.any(
      ((name, value)) => (name.starts_with("on") or name == "style") and value.contains(marker)
    ) {
      return true
    }

    if tag.name is "script" | "style"
        and tokens.get(at + 1) is some(:text(code))
        and code.contains(marker) {
      return true
    }
  }

  false
}

test "no value changes the markup of any template that's accepted" (seed: u32) {
  set_time_limit(120s)
  var rng = random.new(seed), pages_with_attributes = 0

  // Most of these templates have blanks only in text, where little can go wrong.
  while pages_with_attributes < 10 {
    source = random_source(edit rng, 0)
    template = accepted(source) else continue
    (a, passes) = (rng.below(2) == 0, rng.below(3))
    harmless = tokens_of(template, marker, marker, a, passes)
    expect not has_marker_in_code(harmless)
    if has_marker_in_attribute(harmless) { pages_with_attributes += 1 }

    for v in hostile_values {
      hostile = tokens_of(template, v, pick(edit rng, hostile_values), a, passes)
      expect outline(hostile) == outline(harmless)
      for at, link in links(hostile) {
        if links(harmless)[at].contains(marker) {
          expect scheme_of(link) is none | some("https" | "ipp")
        }
      }
    }
  }
}

// Returns why the template doesn't render, or none if it gives a page in UTF-8.
fn error_for(template: Template, value: [u8]) -> RenderError? {
  bytes = template.render([text("v", value)], u64.max_value()) catch error { return error }
  if bytes.utf8() is none { panic("a page is always UTF-8") }
  none
}

test "any source is compiled or refused, and any bytes render if letters do" (
  source: List<u8>,
  value: List<u8>,
) {
  template = compiled(concat([`<a href="{{v}}">{{v}}`, source])) catch refusal {
    expect refusal.line >= 1
    return
  }

  expect error_for(template, value) == error_for(template, "a".repeat(value.size))
}

expect error_for(compiled(`{{0}}`), "") == RenderError.missing_field("0")

// Escaping makes this page three times as large as one of letters.
expect error_for(compiled(`{{v}}`.repeat(151)), List.filled(2299, u8(0))) == none
