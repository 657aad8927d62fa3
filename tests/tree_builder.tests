// Checks what we assume of a browser's tree against a cut-down tree builder, which is written from
// the HTML standard's insertion modes and keeps a real stack of open elements.

import /src/context { Context }
import /src/schemes { Schemes }

type Namespace = html | svg | math

// A template's first start tag decides how the rest of it is read.
type Mode = body | undecided | columns | options

data Node { name: Text, namespace: Namespace = :html, mode: Mode = :body }

// Older browsers have an insertion mode for <select>.
data Builder {
  runs_scripts: Bool,
  has_select_mode: Bool,
  open: List<Node> = [Node { name: "body" }],
  is_in_frameset: Bool = false,
  is_in_raw_noscript: Bool = false,
}

fn Node.holds_html(self) -> Bool {
  match @namespace {
    :html => true
    :svg => @name == "desc"
    :math => @name == "mi"
  }
}

fn Node.ends_scope(self) -> Bool {
  if @namespace == :html { @name is "body" | "template" | "select" } else { @holds_html() }
}

fn Node.is_special(self) -> Bool {
  @ends_scope() or (@namespace == :html and @name is "p" | "noscript")
}

fn Builder.current(self) -> read Node { @open[@open.size - 1] }

fn Builder.begins_raw_text(self) -> Bool {
  not (@is_in_frameset or @is_in_raw_noscript)
    and @current().holds_html()
    and @current().mode is :body | :undecided
}

// Closes the innermost HTML element of this name, unless a barrier comes first.
fn Builder.close(edit self, name: Str, is_barrier: fn(Node) -> Bool) {
  at = @open.find_last_where(node => node.namespace == :html and node.name == name) else return
  if not @open[at + 1..].any(node => is_barrier(node)) { @open.truncate(at) }
}

fn Builder.read(edit self, name: Str, is_end: Bool) {
  if @is_in_raw_noscript {
    @is_in_raw_noscript = not (is_end and name == "noscript")
    return
  }

  if @is_in_frameset { return }
  while name == "p" and not @current().holds_html() { _ = @open.pop() }
  if is_end { @read_end_tag(name) } else { @read_start_tag(name) }
}

fn Builder.read_start_tag(edit self, name: Str) {
  if not @current().holds_html() {
    return @open.push(Node { name, namespace: @current().namespace })
  }

  if name == "template" { return @open.push(Node { name, mode: :undecided }) }
  if @current().mode == :undecided {
    @open[@open.size - 1].mode = if name == "col" { :columns } else { :body }
  }

  if @current().mode == :options and name == "select" { return @close(name, _ => false) }
  if @current().mode != :body { return }
  match name {
    "col" => {}
    "frameset" => @is_in_frameset = not @open.any(node => node.name == "template")
    "noscript" if @runs_scripts => @is_in_raw_noscript = true
    "select" if @has_select_mode => @open.push(Node { name, mode: :options })
    "svg" => @open.push(Node { name, namespace: :svg })
    "math" => @open.push(Node { name, namespace: :math })
    else => {
      if name == "p" { @close(name, node => node.ends_scope()) }
      @open.push(Node { name })
    }
  }
}

fn Builder.read_end_tag(edit self, name: Str) {
  for at in reverse 0..@open.size {
    if @open[at].namespace == :html { break }
    if @open[at].name == name { return @open.truncate(at) }
  }

  match name {
    "template" => @close(name, _ => false)
    "p" | "select" => @close(name, node => node.ends_scope())
    else => @close(name, node => node.is_special())
  }
}

// Returns none if the markup is refused.
fn followed(take context: Context, markup: Str) -> Context? {
  schemes = Schemes.of([]) else panic("there may be no schemes")
  for byte in markup.bytes {
    context.follow(byte, schemes) catch _ { return none }
  }

  context
}

const names: List<Text> = [
  "svg", "math", "select", "template", "noscript", "frameset", "col", "desc", "mi", "p", "g",
]

data Page { markup: Text, context: Context, builder: Builder }

fn Page.after(self, name: Str, is_end: Bool) -> Page? {
  tag = if is_end { "</{name}>" } else { "<{name}>" }
  var next = Page { ..self, markup: @markup + tag, context: try followed(@context, tag) }
  next.builder.read(name, is_end)
  next
}

// Returns the first run of tags after which we take for raw text what the builder doesn't. It tries
// every run up to a length, shortest first, and goes no further with one that has come to be four
// enclosures deep.
fn first_misread(builder: Builder, length: Size) -> Text? {
  var pages: List<Page> = [Page { markup: "", context: Context {}, builder }], seen = Set<Text>()
  for _ in 0..length {
    for page in replace(edit pages, []) {
      for name in names {
        for is_end in [false, true] {
          next = page.after(name, is_end) else continue
          if not next.builder.begins_raw_text()
              and followed(next.context, "<style><a>") is not none {
            return next.markup
          }

          // Tracking that's lost stays lost, so there's no more to find after it.
          if next.context.tracking == :lost or next.context.enclosures.size >= 4 { continue }

          state = "{next.context} {next.builder}"
          if not seen.has(state) { pages.push(next) }
          seen.add(state)
        }
      }
    }
  }

  none
}

test "raw text may look like markup only where a browser is sure to take it as raw" {
  set_time_limit(120s)
  builder = Builder { runs_scripts: each(true, false), has_select_mode: each(true, false) }
  expect first_misread(builder, 6) == none
}

fn begins_raw_text_after(tags: Str) -> Bool {
  var builder = Builder { runs_scripts: true, has_select_mode: true }
  for tag in tags.words() { builder.read(tag.trim_prefix("/"), tag.starts_with("/")) }
  builder.begins_raw_text()
}

test begins_raw_text_after {
  "svg"                               => false
  "svg g /svg"                        => true
  "svg p"                             => true
  "svg desc"                          => true
  "svg desc p /svg /p /desc"          => false
  "frameset /frameset"                => false
  "template col"                      => false
  "template p col"                    => true
  "select template /select /template" => false
  "noscript noscript /noscript"       => true
}
