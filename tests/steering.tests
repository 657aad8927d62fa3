// A value mustn't send a link anywhere that the template's author didn't allow.

import /src/values { Field, RenderError, Value }
import /src/walk { Fragment }
import ./helpers { compiled, expect_exactly, flag, list, page, text }

// Returns what's written between the quotes.
fn href(link: Str, record: [Field]) -> Text {
  written = page(`<a href="` + link + `">`, record)
  written[`<a href="`.size..written.size - `">`.size]
}

test "a whole link that begins with two slashes is blocked" {
  link = each("//evil.example/x", "///evil.example", "//")
  expect href(`{{u}}`, [text("u", link)]) == "#blocked"
}

test "a whole link may have two slashes later on, and may climb" {
  link = each("/jobs//1", "../jobs", "https://other.example//x", "/", "/a/%2e%2e/..")
  expect href(`{{u}}`, [text("u", link)]) == link
}

test "a link is blocked if it begins with two slashes that the template didn't put together" {
  (link, a) = each(
    (`/{{a}}/{{b}}`, ""),
    (`/{{if a}}{{a}}{{end}}/{{b}}`, ""),
    (`/{{if a}}{{a}}{{end}}/evil.example`, ""),
    (`/{{for x in xs}}{{x}}{{end}}/evil.example`, ""),
    (`/{{if a}}/{{b}}{{end}}`, "yes"),
    (`{{if a}}/jobs{{else}}/{{end}}/{{b}}`, ""),
    (`{{if a}}/{{else}}/jobs{{end}}/{{b}}`, "yes"),
    (`{{a}}{{if b}}/{{end}}/{{b}}`, ""),
    (`{{a}}/{{b}}`, "/"),
  )
  expect href(link, [text("a", a), text("b", "evil.example"), list("xs", [])])
    == "#blocked//evil.example"
}

test "a link with no blank is blocked for those slashes too" {
  expect href(`/{{if a}}lab{{end}}/jobs`, [flag("a", false)]) == "#blocked//jobs"
  expect href(`/{{if a}}lab{{end}}/jobs`, [flag("a", true)]) == "/lab/jobs"
  expect href(`&sol;{{for x in xs}}a{{end}}\jobs`, [list("xs", [])]) == `#blocked&sol;\jobs`
  expect href(`//cdn.example/{{if a}}x{{end}}`, [flag("a", false)]) == "//cdn.example/"
  expect href(`//cdn.example/{{if a}}x{{end}}`, [flag("a", true)]) == "//cdn.example/x"
}

test "two parted slashes block a link straight after any scheme" {
  scheme = each("http:", "http&colon;", "http&#58;", "https:", "web+print:", " ht\ttp:\n")
  link = scheme + `/{{if a}}lab{{end}}/jobs`
  expect href(link, [flag("a", false)]) == "#blocked{scheme}//jobs"
  expect href(link, [flag("a", true)]) == "{scheme}/lab/jobs"
}

test "they do so however they're spelled, and whatever parts them" {
  values = [flag("a", false), text("e", ""), text("v", "a b"), text("u", "https:/")]
  expect href(`HTTP:\{{if a}}lab{{end}}&#47;jobs`, values) == `#blockedHTTP:\&#47;jobs`
  expect href(`http:&#47{{if a}}lab{{end}}/jobs`, values) == "#blockedhttp:&#47/jobs"
  expect href(`https:/{{e}}/{{v}}`, values) == "#blockedhttps://a%20b"
  expect href(`{{u}}/{{v}}`, values) == "#blockedhttps://a%20b"
}

test "slashes after a scheme are kept if they're side by side, in one value or later on" {
  values = [flag("a", false), text("url", "https://print.example/help")]
  expect href(`http:{{if not a}}//print.example{{end}}/x`, values) == "http://print.example/x"
  expect href(`http://print.example/{{if a}}lab{{end}}/jobs`, values)
    == "http://print.example//jobs"
  expect href(`http:/{{! a comment }}/print.example`, values) == "http://print.example"
  expect href(`http:&#9{{if a}}lab{{end}}//print.example`, values) == "http:&#9//print.example"
  expect href(`{{url}}/x`, values) == "https://print.example/help/x"
}

test "a scheme with fewer than two slashes after it is kept" {
  expect href(`http:{{if a}}/{{end}}lab`, [flag("a", false)]) == "http:lab"
  expect href(`http:{{if a}}/{{end}}lab`, [flag("a", true)]) == "http:/lab"
}

test "a link is blocked even in a tag that takes no blanks" {
  (start, end) =
    each((`<script src="`, `"></script>`), (`<link href='`, `'>`), (`<base href = "`, `">`))
  source = start + `/{{if a}}lab{{end}}/x` + end
  expect page(source, [flag("a", false)]) == start + "#blocked//x" + end
  expect page(source, [flag("a", true)]) == start + "/lab/x" + end
}

test "in such a tag, only the branch or the pass that began a link is blocked" {
  source = `<link {{if a}}href="/{{else}}title="/{{end}}/x">`
  expect page(source, [flag("a", true)]) == `<link href="#blocked//x">`
  expect page(source, [flag("a", false)]) == `<link title="//x">`

  twice = [Value.number(1), :number(2)]
  expect page(`<link title="/{{for x in xs}}/x"><link href="/{{end}}">`, [list("xs", twice)])
    == `<link title="//x"><link href="#blocked//x"><link href="/">`
}

test "other slashes at the start of a link are kept" {
  values = [text("a", "lab"), text("b", "evil.example"), text("h", "cdn.example"), text("no", "")]
  expect href(`//{{h}}/x`, values) == "//cdn.example/x"
  expect href(`/{{a}}/{{b}}`, values) == "/lab/evil.example"
  expect href(`{{no}}/{{b}}`, values) == "/evil.example"
  expect href(`{{no}}//{{h}}`, values) == "//cdn.example"

  rest = [Fragment { name: "rest", source: `/{{h}}` }]
  expect page(`<a href="/{{! a comment }}{{use rest}}">`, values, rest)
    == `<a href="//cdn.example">`
}

test "a slash counts however a browser lets it be spelled" {
  start = each("/", " /", "\u{1}\n/", "/\t", "/&Tab;", "/&#10;")
  second = each("/", "\\", "\r/", "&sol;", "&bsol;", "&#47;", "&#X02f", `&#4{{if b}}7{{end}};`)
  values = [text("a", ""), flag("b", true)]
  expect href(start + `{{a}}` + second, values).starts_with("#blocked" + start)
  expect href(`\{{a}}\`, values) == `#blocked\\`
}

test "a directive parts two slashes even if the first one's reference hasn't ended" {
  values = [flag("on", true), flag("off", false)]
  expect href(`&#47{{if off}}a{{end}}/b`, values) == "#blocked&#47/b"
  expect href(`&#4{{if on}}7{{else}}8{{end}};/b`, values) == "#blocked&#47;/b"
  expect href(`&{{if on}}bsol{{end}};/b`, values) == "#blocked&bsol;/b"
  expect href(`&#32{{if off}}a{{end}}//b`, values) == "&#32//b"
  expect href(`&#104{{if off}}a{{end}}ttps://b`, values) == "&#104ttps://b"
}

test "a reference that isn't a slash doesn't count as one" {
  second = each("&sol", "&Sol;", "&solidus;", "&#;", "&#x;", "&#470;", "&#4294967343;", "&amp;#47;")
  expect href(`/{{a}}` + second, [text("a", "")]) == "/" + second
}

test "a missing field in a blocked link is still an error" {
  expect href(`/{{a}}/{{b}}`, [text("a", "")]) fails RenderError.missing_field("b")
}

test "each link is judged alone, wherever its quotes are" {
  items = [Value.text(""), :text("a"), :text("")]
  values = [list("xs", items), flag("on", true), text("no", "")]
  expect page(`<a href="/{{for x in xs}}{{x}}/b"><a href="/{{end}}">`, values)
    == `<a href="#blocked//b"><a href="/a/b"><a href="#blocked//b"><a href="/">`
  expect page(`<a href="/{{for x in xs}}/b"><a href="/{{x}}{{end}}">`, values)
    == `<a href="#blocked//b"><a href="#blocked//b"><a href="/a/b"><a href="/">`
  expect page(`<a {{if on}}href='/{{else}}src='/b{{end}}{{no}}/"' title='/{{no}}/'>`, values)
    == `<a href='#blocked//"' title='//'>`
}

test "the size limit counts a blocked link as it's written" {
  expect_exactly(compiled(`<a href="/{{a}}/b">`), [text("a", "")], `<a href="#blocked//b">`)
}

test "a job's name can't climb out of its path" {
  (name, link) = each(
    ("..", "#blocked/jobs/../delete"),
    (".", "#blocked/jobs/./delete"),
    ("...", "/jobs/.../delete"),
    ("../x", "/jobs/..%2Fx/delete"),
    ("%2e%2e", "/jobs/%252e%252e/delete"),
    ("", "/jobs//delete"),
  )
  expect page(`<form action="/jobs/{{name}}/delete">`, [text("name", name)])
    == `<form action="` + link + `">`
}

test "a segment is judged whole, whoever wrote its dots" {
  expect href(`/files/{{a}}.{{b}}`, [text("a", "."), text("b", "")]) == "#blocked/files/.."
  expect href(`/files/{{a}}.{{b}}`, [text("a", ""), text("b", "")]) == "#blocked/files/."
  expect href(`/files/{{a}}.{{b}}`, [text("a", "memo"), text("b", "pdf")]) == "/files/memo.pdf"
  expect href(`{{a}}{{b}}`, [text("a", "/files/%2e"), text("b", ".")]) == "#blocked/files/%2e."
  expect href(`/%{{a}}`, [text("a", "2E")]) == "#blocked/%2E"
}

test "a segment of dots counts however a browser lets it be spelled" {
  link = each(
    `.{{v}}`,
    ` .{{v}}`,
    `https:{{v}}`,
    `https://a.example/{{v}}?q`,
    `/a/{{v}}#top`,
    `/a/{{v}} `,
    `/a\{{v}}\b`,
    `/a/%2E{{v}}`,
    `/a/&period;{{v}}&sol;b`,
    `/a/{{v}}&percnt;2&#101`,
    "/a/.\n" + `{{v}}` + "\t/b",
  )
  expect href(link, [text("v", ".")]) == "#blocked" + link.replace(`{{v}}`, ".")
}

test "dots stay after a ? or a #, and in a host, a longer name or a segment with no blank" {
  link = each(
    `../find?q=/{{v}}/#/{{v}}`,
    `/a&num;/{{v}}`,
    `//{{v}}/a`,
    `https://{{v}}`,
    `/a/{{v}} /b`,
    `/a/{{v}}&#top`,
    `/a{{v}}/../b`,
  )
  expect href(link, [text("v", "..")]) == link.replace(`{{v}}`, "..")
  expect href(`/a/{{if up}}..{{else}}{{v}}{{end}}`, [flag("up", true)]) == "/a/.."
}

test "only the row whose link climbs is blocked" {
  template = compiled(`{{for x in xs}}<a href="/jobs/{{x}}/log">{{x}}</a>{{end}}`)
  names = [Value.text(".."), :text("a")]
  whole = `<a href="#blocked/jobs/../log">..</a><a href="/jobs/a/log">a</a>`
  expect_exactly(template, [list("xs", names)], whole)
}
