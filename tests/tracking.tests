import /src/refusal { Refusal }
import /src/values { Value }
import ./helpers { compiled, flag, list, page, text }

// If the textarea doesn't begin raw text, the blank is a link that's escaped as text.
const hidden_link = `<textarea><a href="{{v}}"></textarea>`

const html_in_svg = `<svg><foreignObject><p></svg></p></foreignObject>`

fn expect_ambiguous(source: Str) {
  expect compiled(source) fails Refusal { reason: :ambiguous_markup, .. }
}

test "a frameset makes a browser ignore raw elements, even after it has ended" {
  expect_ambiguous(`<frameset><textarea><frame src="{{v}}"></textarea>`)

  start = each("<frameset>", "<FRAMESET rows=1></frameset>", "<frameset></frameset></html>")
  name = each("script", "style", "title", "textarea", "iframe", "noembed", "xmp")
  expect_ambiguous("{start}<{name}><frame src='</{name}>" + `{{v}}'>`)
}

test "a page of frames works, with markup in its noframes" {
  source = `<script>a<b</script><frameset><frame src="{{v}}"><noframes><p>a</noframes></frameset>`
  expect page(source, [text("v", "javascript:a")]) == source.replace(`{{v}}`, "#blocked")
}

test "HTML inside SVG or MathML can keep it from ending" {
  expect_ambiguous(html_in_svg + hidden_link)

  (root, holder) = each(
    ("svg", "foreignObject"),
    ("svg", "desc"),
    ("math", "mi"),
    ("math", "mo"),
    ("math", "mn"),
    ("math", "ms"),
    ("math", "mtext"),
    ("math", "annotation-xml"),
  )
  decoy = each("", "</x>", "</mi>", "</desc>")
  if decoy == "</{holder}>" { return }
  expect_ambiguous(
    "<{root}><{holder} encoding=text/html>{decoy}<p></{root}></p></{holder}>" + hidden_link
  )
}

test "blanks still work in and after HTML inside SVG" {
  source = `<svg><foreignObject><p>{{v}}</p></foreignObject></svg>`
    + `<textarea>{{v}}</textarea><script>a < b</script><a href="{{v}}">`
  expect page(source, [text("v", "a:<")])
    == `<svg><foreignObject><p>a:&lt;</p></foreignObject></svg>`
      + `<textarea>a:&lt;</textarea><script>a < b</script><a href="#blocked">`
}

test "raw text stays free after enclosures that are sure to have ended" {
  start = each(
    "<svg><title>a</title ><desc>b</desc><path/></svg>",
    "<math><mi>a</mi><mo>=</mo><mn>1</mn></math>",
    "<desc><p></desc>",
    "<noscript><noscript></noscript></noscript>",
  )
  expect page(start + hidden_link, [text("v", "<")])
    == start + `<textarea><a href="&lt;"></textarea>`
}

test "raw text is free before track is lost" {
  expect compiled(hidden_link + each(html_in_svg, "<frameset>")) succeeds
}

test "track is lost if either branch loses it" {
  loss = each(html_in_svg, "<frameset>")
  branches = each(`{{if a}}` + loss + `{{end}}`, `{{if a}}{{else}}` + loss + `{{end}}`)
  expect page(branches + `{{v}}`, [flag("a", true), text("v", "<")]).ends_with("&lt;")
  expect_ambiguous(branches + hidden_link)
}

test "a branch can't hide that HTML may come next" {
  expect_ambiguous(`<svg><desc>{{if a}}</desc>{{end}}<p></svg></p></desc>` + hidden_link)
}

test "a loop that loses track does so for its next pass" {
  loss = each(html_in_svg, "<frameset>")
  expect_ambiguous(`{{for a in b}}` + hidden_link + loss + `{{end}}`)
  expect_ambiguous(`{{for a in b}}` + hidden_link + `{{for c in b}}` + loss + `{{end}}{{end}}`)
}

test "a loop may put HTML inside SVG" {
  source = `<svg>{{for v in vs}}<foreignObject><p>{{v}}</p></foreignObject>{{end}}</svg>`
  expect page(source, [list("vs", [Value.text("<")])])
    == `<svg><foreignObject><p>&lt;</p></foreignObject></svg>`
}
