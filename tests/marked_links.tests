// A plain reading of a link, for the random tests to compare with. It reads the link whole, as the
// URL standard says, after an independent decoder of character references.

import html
import url

// Awkward things for an author to write in a link.
pub const link_markup: List<Text> = [
  "/",
  "/",
  "/",
  "/",
  "\\",
  " ",
  "\t",
  "\r\n",
  "\u{c}",
  ".",
  ".",
  "..",
  "%2e",
  "%2E",
  "%2",
  "%",
  "e",
  "a",
  "?",
  "#",
  "https:",
  "https://",
  "https:/",
  "http:",
  "HTTP:/",
  "http&colon;/",
  "web+a&#58;",
  "&sol;",
  "&bsol;",
  "&#47;",
  "&period;",
  "&#x2E;",
  "&amp;",
  "&quest;",
  "&num;",
  "&percnt;",
  "&Tab;",
  "&NewLine;",
  "&#32;",
  "&#0;",
  "&#303;",
  "&#;",
  "&sol/",
  "&#046/",
]

// These are written into a link to show where it has a percent-encoded blank, and any directive.
pub const blank_mark = "□"
pub const seam_mark = "¦"

pub fn unmarked(link: Str) -> Text { link.replace(blank_mark, "").replace(seam_mark, "") }

fn is_spaces(link: Str) -> Bool { unmarked(link).bytes.all(byte => byte <= ' ') }

// Returns the link as a browser has it. Its marks stay, even among the spaces that are trimmed.
pub fn cleaned(marked: Str) -> Text {
  chars = html.unescape(marked).replace("\\", "/").char_list()
  parts = chars.map(char => "{char}")
  var link = ""
  for at, part in parts {
    is_trimmed = is_spaces(parts[..at].join("")) or is_spaces(parts[at..].join(""))
    if part is "\t" | "\n" | "\r" or (is_trimmed and part.bytes[0] <= ' ') { continue }
    link += part
  }

  link
}

// As NOTES.md says, a scheme is all that comes before a colon, unless a /, ? or # comes first.
fn without_scheme(link: Str) -> Str {
  end = link.find_in_or_end(ascii_set(":/?#"))
  if link.get(end) == ':' { link[end + 1..] } else { link }
}

pub fn leaves_host(link: Str) -> Bool {
  rest = without_scheme(link)
  unmarked(rest).starts_with("//") and not rest[rest.find_or_end('/')..].starts_with("//")
}

pub fn climbs(link: Str) -> Bool {
  path = without_scheme(link[..link.find_in_or_end(ascii_set("?#"))])
  segments = path.split('/').list()
  after_host = if unmarked(path).starts_with("//") { 3 } else { 0 }
  segments[after_host..].any(segment => {
    among_others = "/a/{unmarked(segment)}/b"
    segment.contains(blank_mark) and url.remove_dot_segments(among_others) != among_others
  })
}
