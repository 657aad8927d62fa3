# Reviews

## 2027-01-07, of e98a057
I read the code and its claims, and called the C build with only `https` approved. No real browser was used, so where a link leads is from the URL standard.
- 260,000 random templates, with dashes, fragments, nested limits, `more` parts and links, gave the same pages as an interpreter that I wrote from README.md. Values were hostile, and size limits were exact or too small.
- 900,000 random runs of markup and directives caused no panic. Another HTML parser found no `javascript:` link, and no quoted link sent to a value's host, in the pages of those that compiled.
- By hand: dashes that join a tag, a scheme or two slashes, limits near 2^63, 200,000 nested conditions, 20,000 fragments, a million jobs, 200 MB names, a record 1,000 deep, eight threads with 128 KB stacks under valgrind, README.md's example, and the sample page fed its own output.

### Bugs
**1. A link without quotes can be sent to another host.**
- Input: `<a href=/{{if a}}lab{{end}}/jobs>x</a>`, with `a` false or empty.
- Right answer: `<a href=#blocked//jobs>x</a>`, or a refusal when it's compiled. Rule 7 in NOTES.md says that a value never sends a link to another host unless the author wrote its `//`. NOTES.md also says that two parted slashes block a link with no blank, in any attribute that's listed as a link. With quotes, this link is blocked.
- What happened: it compiles, and gives `<a href=//jobs>x</a>`, which leads to the host `jobs`. Likewise `<script src=/{{if a}}lab{{end}}/a.js></script>` gives `src=//a.js`, and `<form action=/{{for x in xs}}lab{{end}}/jobs>` gives `action=//jobs` for an empty list. The host is one of the author's own words, as a blank is refused there.

### For the owner to decide
I saw each of these. The documents allow them, but they could hurt a user.
1. **One job can hide nearly all the others on the sample page.** Its link holds the whole name, so a first job named with 59,600 letters fits, and uses up the `within`. Of 100 short jobs after it, 98 are only counted. Anyone can choose such a name.
2. **A value can change a host that you wrote.** `href="https://print.example{{p}}/x"` gives `https://print.example.evil.example/x` for `.evil.example`. With `h` empty, `href="https://{{h}}/{{name}}"` gives `https:///evil.example` for a job of that name, which a browser takes as the host.
3. **A value can change which path a form posts to.** `/jobs/{{name}}/delete` gives `/jobs//delete` for an empty name, which some servers read as `/jobs/delete`. `{{name}}/delete` is a whole link, so it gives `../../admin/delete` for `../../admin`. A blocked form still posts, to the page's own address.
4. **Parted slashes are kept outside the listed links.** With `a` false, `/{{if a}}lab{{end}}/a.png` becomes `//a.png` in `srcset` and in a style's `url(…)`. The same happens in `<meta http-equiv=refresh content="5;url=…">`, which then leaves your host with no click.
5. **A record that contains itself aborts the server,** outside `stencil_TRY`, even if the template never reads that field. A job that points back to its printer's record is enough.
6. **No limit bounds a render's time.** If each job has an unused field with one shared list, as long as the queue, a page of 50 jobs takes 0.1 s for 5,000 jobs, and 17 s for 50,000. A loop over 10,000 items, inside a `within` loop over the same items, takes 3 s to show nothing.
7. **The page's own scripts aren't protected.** `data-href="{{v}}"` and `data-hx-get="{{v}}"` keep `javascript:1`, though `hx-get` is refused. `<img name="{{v}}">` keeps `getElementById`, which hides that method of `document`.
8. **A dash can change your markup with no warning.** `<input {{- if on -}} checked {{- end}}>` writes `<inputchecked>`. `href="/ {{-! }}/{{h}}"` counts as your own `//`, and so lets `h` choose the host.

## 2027-01-07, of 40ecae2
I looked where the review above didn't, mostly through the release build for C, with only `https` approved. No real browser was used, so what one would do is from the standards. Its bug, the link without quotes, is still there.
- Every link of up to five pieces, from 16 kinds of slash, dot, scheme, blank and directive. The 508,000 that compiled gave 11.7 million pages, which my own reading of the URL standard checked for a scheme, a host or a climb. That found only the bug below.
- The library before dashes (1f4104d) against this one. 300,000 random templates with no dash gave the same pages, errors and refusals. A page of 20,000 jobs takes 10 ms in both.
- The C side: `stet release`, each call to the allocator in a compile and a render failing in turn under `stencil_TRY`, capped heaps, 50,000 short-lived threads, a fork, a coroutine's stack, a shared object, and the headers as C99 and C++. Nothing leaked or gave a wrong page. A render of one 1 MB value peaked at 8 times its size limit.
- Compile times for 17 shapes of template, up to 1 MB. All took under 0.2 s but one link with 166,000 comments in it, which took 6 s, as NOTES.md allows.
- By reading only: the model of a browser against the standard's rules for SVG, `<select>`, `<template>`, `<noscript>` and reopened formatting elements. I found no gap.

### Bugs
**1. After an unapproved scheme, parted slashes can send a link to another host.** This is minor, as few would write such a link, and the host is one of the author's own words.
- Input: `<a href="http:/{{if a}}lab{{end}}/jobs">`, with `a` false and `http` not approved. With `a` true, on a page served over HTTP, it leads to `/lab/jobs` on the page's own host.
- Right answer: a blocked link, or a refusal when it's compiled. Rule 7 in NOTES.md lets a value change the host only if the scheme is approved or the author wrote the `//`, and neither is so.
- What happened: it compiles, and gives `<a href="http://jobs">`, which leads to the host `jobs`. A test in tests/steering.tests expects that answer, so either the rule or the test is wrong.

### For the owner to decide
I saw each of these outputs. No document rules them out, but they could hurt a user.
1. **Commenting out a blank can publish a value.** A comment ends at the first `}}`, which README.md doesn't say. So `{{! was: {{name}} {{email}} }}` compiles, and writes ` ann@print.example }}`.
2. **A blocked link still loads something: the page itself.** `<link rel="stylesheet" href="/{{if a}}lab{{end}}/a.css">` gives `#blocked//a.css` if `a` is false. On a page with no doctype, a browser may then read the page as CSS, and a job named `{}*{display:none}` is written unchanged. `<script>`, `<img>` and `<iframe>` get such links too.
3. **A value can climb on some servers.** `/jobs/{{name}}/delete` gives `/jobs/..%2Fadmin/delete` for `../admin`. A browser leaves that alone, but a server that decodes a path before it resolves the dots reads `/admin/delete`.
4. **A form can send back the wrong job's name.** In `<input type="hidden" name="job" value="{{name}}">`, the Latin-1 names `café` and `cafè` both become `caf` and U+FFFD. In a link they stay different.
5. **Some ordinary links break with no warning.** `href="https://{{h}}/jobs"` gives `https://print.example%3A631/jobs` for a host with a port, which isn't a valid URL, and likewise for `[::1]`. With a space before it, `href=" {{url}}"` turns a whole link into the relative `https%3A%2F%2Fprint.example%2Fhelp`.
6. **A `{{more}}` with no name compiles, as a blank.** `{{for x in xs max 1}}{{x}}{{more}}+{{end}}` renders an empty list, and is `missing_field` for any other. NOTES.md spells the directive that way.
7. **A value's `{{` is kept.** A job named `{{7*7}}` is written unchanged, so a page that also runs templates in the browser, as `{{{{` allows, would run it.
8. **A job named `--limit` is taken for the sample's option** if it comes first. `status_page --limit memo` prints its usage and no page, and there's no `--` to end the options.
