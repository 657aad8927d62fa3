// Tries every element and attribute that gets treatment of its own, in both cases of letter.

import /src/refusal { Refusal }
import ./helpers { compiled, page, text }

const blank = `{{v}}`

fn in_either_case(name: Str) -> Text { each(name.lower_ascii(), name.upper_ascii()) }

test "no attribute of a tag that controls the page may have a blank" {
  tag = in_either_case(
    each("base", "link", "meta", "object", "embed", "param", "applet", "animate", "set", "style")
  )
  attribute = each("src", "title")
  expect compiled("<{tag} {attribute}='{blank}'></{tag}>") fails Refusal {
    reason: :blank_in_page_setting,
    ..,
  }

  expect compiled("<{tag} {attribute}='a'></{tag}>{blank}") succeeds
}

test "a list of links may not have a blank" {
  attribute = in_either_case(each("srcset", "imagesrcset", "ping", "attributionsrc"))
  expect compiled("<img {attribute}='{blank}'>") fails Refusal { reason: :blank_in_link_list, .. }
}

// A value of `url(http://a.example/)` in any of these is a link that a browser may fetch.
test "an attribute whose CSS can hold a link may not have a blank" {
  attribute = in_either_case(
    each(
      "fill",
      "stroke",
      "filter",
      "mask",
      "clip-path",
      "marker-start",
      "marker-mid",
      "marker-end",
      "cursor",
    )
  )
  value = each("{blank}", "url({blank})")
  expect compiled("<svg><path {attribute}='{value}'/></svg>") fails Refusal {
    reason: :blank_in_style,
    ..,
  }

  expect compiled("<svg><path {attribute}='url(#a)'/></svg>") succeeds
}

test "a value may still choose a shape's color" {
  source = `<svg><rect fill="currentColor" color="{{v}}"/></svg>`
  expect page(source, [text("v", "#00ffff")]) == source.replace(blank, "#00ffff")
}

test "an unapproved scheme is blocked in every attribute that holds a link" {
  attribute = in_either_case(
    each(
      "href",
      "xlink:href",
      "src",
      "action",
      "formaction",
      "poster",
      "cite",
      "background",
      "data",
      "longdesc",
      "manifest",
      "usemap",
      "xml:base",
    )
  )
  expect page("<a {attribute}='{blank}'>", [text("v", "javascript:a")])
    == "<a {attribute}='#blocked'>"
}

test "an element whose text has no escapes may not hold a blank" {
  tag = in_either_case(each("iframe", "noembed", "noframes", "xmp"))
  expect compiled("<{tag}>{blank}</{tag}>") fails Refusal { reason: :blank_in_raw_text, .. }
  expect page("<{tag} id='{blank}'><a b='</{tag}>{blank}", [text("v", "<")])
    == "<{tag} id='&lt;'><a b='</{tag}>&lt;"
}

test "a name that only resembles one of those isn't treated as it is" {
  tag = each("embeds", "x-embed", "metadata", "settings", "scripts")
  expect page("<{tag} data-src='{blank}'>", [text("v", "a:b")]) == "<{tag} data-src='a:b'>"

  attribute = each("hrefs", "pin", "o", "styles")
  expect compiled("<{tag} {attribute}='{blank}'>") fails Refusal { reason: :unlisted_attribute, .. }
}
