import /src/refusal { Refusal }
import ./helpers { compiled, page, text }

test "blanks work in SVG and in noscript" {
  source = `<svg><title>{{v}}</title><style>a > b {}</style><a href="{{v}}"/></svg>`
    + `<noscript><meta http-equiv="refresh" content="5"><p title="{{v}}"></noscript>`
  expect page(source, [text("v", "a:<")])
    == `<svg><title>a:&lt;</title><style>a > b {}</style><a href="#blocked"/></svg>`
      + `<noscript><meta http-equiv="refresh" content="5"><p title="a:&lt;"></noscript>`
}

test "raw text that a browser may read as markup is refused" {
  start = each("<svg>", "<MATH a=b>", "<select >", "<noscript>", "<template>", "<svg><svg></svg>")
  rest = each(
    `<title><a href="</title>{{v}}">`,
    `<textarea><script></textarea>{{v}}</script>`,
    `<style><!--</style><a title="--><p onclick='{{v}}'>">`,
    `<title><?</title><a title="><p onclick='{{v}}'>">`,
    `<script></a></script>`,
    `<script></scripts></script>`,
  )
  expect compiled(start + rest) fails Refusal { reason: :ambiguous_markup, .. }
}

test "a template element can keep raw text from beginning" {
  source = each(
    `<template><col><textarea></template><a href="{{v}}"></textarea>`,
    `<template><col><style></template><script></style>{{v}}</script>`,
  )
  expect compiled(source) fails Refusal { reason: :ambiguous_markup, .. }
}

test "a template element can keep select from ending" {
  source = `<select><template></select></template><title></select><a href="{{v}}"></title>`
  expect compiled(source) fails Refusal { reason: :misnested_element, .. }
}

test "a value can't help to end noscript from inside an attribute" {
  expect compiled(`<noscript><p title="</{{v}}>"></noscript>`) fails Refusal {
    reason: :ambiguous_markup,
    ..,
  }
}

test "nothing inside noscript but text may hold a <" {
  start = each("<noscript>", "<noscript><svg>", "<svg><noscript>")
  before = each(
    "<!--",
    "<!-- a ",
    "<!-- -",
    "<!-- --",
    "<!-- --!",
    "<!---",
    "<!",
    "<!-",
    "<!doctype ",
    "<?",
    "<",
    "</",
    "<p",
    "<p ",
    "<p a",
    "<p a ",
    "<p a=",
    "<p a=b",
    "<p a='",
    "<a href='/",
    "<style><",
  )
  expect compiled(start + before + "<") fails Refusal { reason: :ambiguous_markup, .. }
}

test "a comment can't hide the end of noscript" {
  source = `<noscript><!-- </noscript><script> --></noscript>{{v}}<!-- </script> -->`
  expect compiled(source) fails Refusal { reason: :ambiguous_markup, column: 16, .. }
}

test "a comment or an attribute may hold a < inside the others" {
  name = each("svg", "math", "select", "template")
  source = "<{name}><!-- <a> --><a title='<'></{name}>"
  expect page(source, []) == source
}

test "a script is free again once those elements have ended" {
  source = `<svg><!-- <path/> --></svg><noscript></noscript><script>if (a<b) c("</p>")</script>`
  expect page(source, []) == source
}

test "those elements have to nest" {
  expect compiled(each("<svg></math>", "<noscript><svg></noscript>", "</svg>")) fails Refusal {
    reason: :misnested_element,
    ..,
  }
}

test "being inside one is part of the context" {
  expect compiled(
    each(`{{if a}}<svg>{{end}}`, `<svg{{if a}} b{{end}}>{{if a}}</svg>{{end}}`)
  ) fails Refusal { reason: :branches_differ, .. }
  expect compiled(`{{for a in b}}<svg>{{end}}`) fails Refusal { reason: :loop_changes_context, .. }
}
