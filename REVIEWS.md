# Reviews

## 2027-01-07, of e98a057
I read the code and its claims, and called the C build with only `https` approved. No real browser was used, so where a link leads is from the URL standard.
- 260,000 random templates, with dashes, fragments, nested limits, `more` parts and links, gave the same pages as an interpreter that I wrote from README.md. Values were hostile, and size limits were exact or too small.
- 900,000 random runs of markup and directives caused no panic. Another HTML parser found no `javascript:` link, and no quoted link sent to a value's host, in the pages of those that compiled.
- By hand: dashes that join a tag, a scheme or two slashes, limits near 2^63, 200,000 nested conditions, 20,000 fragments, a million jobs, 200 MB names, a record 1,000 deep, eight threads with 128 KB stacks under valgrind, README.md's example, and the sample page fed its own output.

### Bugs
**1. A link without quotes can be sent to another host.**
- Input: `<a href=/{{if a}}lab{{end}}/jobs>x</a>`, with `a` false or empty.
- Right answer: `<a href=#blocked//jobs>x</a>`, or a refusal when it's compiled. Rule 7 in NOTES.md says that a value never sends a link to another host unless the author wrote its `//`. NOTES.md also says that two parted slashes block a link with no blank, in any attribute that's listed as a link. With quotes, this link is blocked.
- What happened: it compiles, and gives `<a href=//jobs>x</a>`, which leads to the host `jobs`. Likewise `<script src=/{{if a}}lab{{end}}/a.js></script>` gives `src=//a.js`, and `<form action=/{{for x in xs}}lab{{end}}/jobs>` gives `action=//jobs` for an empty list. The host is one of the author's own words, as a blank is refused there.

### For the owner to decide
I saw each of these. The documents allow them, but they could hurt a user.
1. **One job can hide nearly all the others on the sample page.** Its link holds the whole name, so a first job named with 59,600 letters fits, and uses up the `within`. Of 100 short jobs after it, 98 are only counted. Anyone can choose such a name.
2. **A value can change a host that you wrote.** `href="https://print.example{{p}}/x"` gives `https://print.example.evil.example/x` for `.evil.example`. With `h` empty, `href="https://{{h}}/{{name}}"` gives `https:///evil.example` for a job of that name, which a browser takes as the host.
3. **A value can change which path a form posts to.** `/jobs/{{name}}/delete` gives `/jobs//delete` for an empty name, which some servers read as `/jobs/delete`. `{{name}}/delete` is a whole link, so it gives `../../admin/delete` for `../../admin`. A blocked form still posts, to the page's own address.
4. **Parted slashes are kept outside the listed links.** With `a` false, `/{{if a}}lab{{end}}/a.png` becomes `//a.png` in `srcset` and in a style's `url(…)`. The same happens in `<meta http-equiv=refresh content="5;url=…">`, which then leaves your host with no click.
5. **A record that contains itself aborts the server,** outside `stencil_TRY`, even if the template never reads that field. A job that points back to its printer's record is enough.
6. **No limit bounds a render's time.** If each job has an unused field with one shared list, as long as the queue, a page of 50 jobs takes 0.1 s for 5,000 jobs, and 17 s for 50,000. A loop over 10,000 items, inside a `within` loop over the same items, takes 3 s to show nothing.
7. **The page's own scripts aren't protected.** `data-href="{{v}}"` and `data-hx-get="{{v}}"` keep `javascript:1`, though `hx-get` is refused. `<img name="{{v}}">` keeps `getElementById`, which hides that method of `document`.
8. **A dash can change your markup with no warning.** `<input {{- if on -}} checked {{- end}}>` writes `<inputchecked>`. `href="/ {{-! }}/{{h}}"` counts as your own `//`, and so lets `h` choose the host.
