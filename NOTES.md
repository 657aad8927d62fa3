# Notes

## Open questions about the spec
- **Is a link with a condition but no blank ever blocked?** We say no, as the ticket names only links with a blank and keeps every other page. So `href="/{{if a}}lab{{end}}/jobs"` leads to the host `jobs` if `a` is false, though no value can name the host. The alternative is to block it too.
- **Does a segment hold a blank that was skipped?** We say no, as its dots are then all the template's own. So `/a/{{if up}}..{{else}}{{name}}{{end}}` still goes up, and so does `/a/..{{if b}}{{b}}{{end}}` if `b` is empty. The alternative is to block both.

## Rules that must always hold
1. A supplied value never opens a tag or ends an attribute.
2. A supplied value never gives a link a scheme that I haven't approved.
3. A template with a blank inside a script is refused.
4. A template is refused if two branches end in different markup contexts.
5. I get the whole page within my size limit, or an error and no page.
6. No job name, whatever its bytes, crashes my server or keeps a page that fits from rendering.
7. A value never sends a link to another host, unless the link has an approved scheme or I wrote its `//`. It never climbs out of a path that I wrote.
8. A value never joins an `&` of mine, or lands in an attribute that the library doesn't know.

## Other rules
- The caller lists the approved schemes when it compiles a template. `javascript`, `vbscript` and `data` can't be approved, since a blank in such a link is a blank inside a script.
- A whole-link value that has an unapproved scheme, or begins with `//`, is replaced by `#blocked`, and the rest of the link follows that. In any other blocked link, `#blocked` is followed by the whole link as it would have been written, as in `#blocked//evil.example`. The page still renders.
- Two slashes aren't side by side if a blank, an `{{if}}`, an `{{else}}`, a `{{for}}` or an `{{end}}` comes between them. A comment or the edge of a fragment doesn't part them. A link has a blank in it even if that's in a branch or a loop that was skipped.
- A host isn't a segment of the path, so `//{{h}}/x` is kept for `..`. It's what comes between exactly two slashes and the next. All else after a scheme is path, so `mailto:{{to}}` is blocked for `..`.
- `<input {{if on}}checked{{end}}>` is one context, as both branches end between the attributes of one tag. The template is refused if what follows could continue the name or give it a value. Likewise, two branches may end at different points of one link, unless only one of them is at its very start.
- Just one branch can't write a link with an unapproved scheme, so `href="{{if a}}{{url}}{{else}}mailto:help{{end}}"` is refused unless `mailto` is approved. Put the quotes inside the branches.
- A loop can't end in an attribute's name unless it began in one, so `<option value="a"{{for x in xs}} selected{{end}}>` is refused as `loop_changes_context`. End the body with a space.
- A script can't hold `a<b` after HTML inside SVG, even if that HTML is well nested. Write `a < b`, or put the script first.
- A blank can't be in `fill` or `stroke`, even in `fill="url(#{{id}})"` or outside SVG.
- In text, and in attributes that aren't links, invalid UTF-8 and ASCII control characters other than tab, line feed and carriage return become U+FFFD. In links they're percent-encoded.
- A whole link counts as having a scheme if a colon comes before any `/`, `?` or `#`, so `a b:c` is blocked too.
- An unquoted attribute value is a context of its own, so `<td {{if a}}colspan=2{{end}}>` needs quotes around the 2.
- After a blank, a loop or a choice near the start of a link, the template needs a `/`, `?` or `#` before any `:` or `&`, which could otherwise finish a scheme.
- A blank is refused as `unlisted_attribute` or `blank_after_ampersand` only if nothing else is wrong with the template. Any branch counts as one that may be taken, so `{{if a}}&{{end}}{{if not a}}{{v}}{{end}}` is refused.
- A page exactly at its size limit is allowed.
- A missing field is an error once it's reached, even in a condition. Of two fields with one name, the first is used.
- An error inside a fragment names the field that was passed to it, so for `{{use link to=job.url}}` it says `job.url` and not `to`.
- A template has to be UTF-8, and has to end in text.
- A fragment can't use itself, and a block has to end in the source that began it. A fragment that's never used is only checked for UTF-8 and a repeated name.
- Compiling has its own size limit, which the caller sets. A fragment counts toward it at each use. It doesn't bound time or memory, which can grow with the square of an odd template's size, as when thousands of `<svg>` are left open.
- `<plaintext>`, CDATA sections and `<!-` in a script are refused, as their ends are hard to find.
- Inside `<svg>`, `<math>`, `<select>`, `<template>` and `<noscript>`, a script, style, title or textarea can't hold anything that looks like a tag, so write `a < b` there. Inside `<noscript>`, an attribute or a comment can't hold `<`. Those five elements have to nest, and `<svg/>` counts as left open.
- The same goes for raw text after `<frameset>`, apart from that of `<noframes>`. If the `<frameset>` is in just one branch, `<noframes>` isn't let off.
- It also goes for the rest of the template once, inside one of those five, a `<foreignObject>`, `<desc>`, `<mi>`, `<mo>`, `<mn>`, `<ms>`, `<mtext>` or `<annotation-xml>` is followed by any tag but its own end tag, or is left open by just one branch. `<desc/>` counts as left open.
- If either of those last two rules first comes into force in a loop, the whole template is held to it, `<noframes>` included.
- Branches that choose a tag's name, as in `<{{if a}}b{{else}}i{{end}}>`, have to choose names that are treated alike. Each raw element, and each one that's named in these rules, is only like itself.
