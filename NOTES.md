# Notes

## Open questions about the spec
None.

## Rules that must always hold
1. A supplied value never opens a tag or ends an attribute.
2. A supplied value never gives a link a scheme that I haven't approved.
3. A template with a blank inside a script is refused.
4. A template is refused if two branches end in different markup contexts.
5. I get the whole page within my size limit, or an error and no page.
6. No job name, whatever its bytes, crashes my server or keeps a page that fits from rendering.
7. A value never sends a link to another host, unless the link has an approved scheme, I wrote its `//`, or it comes out with fewer than two slashes after a scheme of mine, as in `http:lab`. It never climbs out of a path that I wrote.
8. A value never joins an `&` of mine, or lands in an attribute that the library doesn't know.
9. Every item of a limited loop is either shown whole, in order, or counted among the rest. A loop never passes its limits, or leaves out an item that they have room for.
10. A dash drops only my own white space beside it, and never any of a value's.
11. No job's name, however long, takes more of the sample page than its shortened form does.
12. With or without quotes, a link that has two parted slashes at its start, or straight after its scheme, is blocked.

## Other rules
- The caller lists the approved schemes when it compiles a template. `javascript`, `vbscript` and `data` can't be approved, since a blank in such a link is a blank inside a script.
- A whole-link value that has an unapproved scheme, or begins with `//`, is replaced by `#blocked`, and the rest of the link follows that. In any other blocked link, `#blocked` is followed by the whole link as it would have been written, as in `#blocked//evil.example`. The page still renders.
- Two slashes aren't side by side if a blank, an `{{if}}`, an `{{else}}`, a `{{for}}`, a `{{more}}` or an `{{end}}` comes between them, or inside a character reference that spells one. A comment, the edge of a fragment or white space that a dash drops doesn't part them.
- Two slashes that are both inside one whole-link value aren't parted, but its last one and one of the template's are. So `{{url}}/x` is blocked if `url` is `https:/`.
- A link is blocked for two parted slashes even if it has no blank. That goes for any attribute that README.md lists as a link, even in a tag that takes no blank, so `<script src="/{{if a}}lab{{end}}/a.js">` is blocked if `a` is false. A list of links such as `srcset`, and a `url(…)` in a style, are written as they stand.
- A link without quotes ends at white space or `>`, so in `<img src=/{{if a}}x{{end}}/>` the last slash is part of it.
- A segment doesn't hold a blank that was skipped, as its dots are then all the template's own. So `/a/{{if up}}..{{else}}{{name}}{{end}}` goes up, and so does `/a/..{{if b}}{{b}}{{end}}` if `b` is empty.
- A host isn't a segment of the path, so `//{{h}}/x` is kept for `..`. It's what comes between exactly two slashes and the next. All else after a scheme is path, so `mailto:{{to}}` is blocked for `..`.
- `<input {{if on}}checked{{end}}>` is one context, as both branches end between the attributes of one tag. The template is refused if what follows could continue the name or give it a value. Likewise, two branches may end at different points of one link, unless only one of them is at its very start.
- Just one branch can't write a link with an unapproved scheme, so `href="{{if a}}{{url}}{{else}}mailto:help{{end}}"` is refused unless `mailto` is approved. Put the quotes inside the branches.
- A loop can't end in an attribute's name unless it began in one, so `<option value="a"{{for x in xs}} selected{{end}}>` is refused as `loop_changes_context`. End the body with a space.
- A script can't hold `a<b` after HTML inside SVG, even if that HTML is well nested. Write `a < b`, or put the script first.
- A blank can't be in `fill` or `stroke`, even in `fill="url(#{{id}})"` or outside SVG.
- In text, and in attributes that aren't links, invalid UTF-8 and ASCII control characters other than tab, line feed and carriage return become U+FFFD. In links they're percent-encoded.
- A link counts as having a scheme if a colon comes before any `/`, `?` or `#`. So `a b:c` is blocked as a whole link, and `a_b:/{{if a}}x{{end}}/c` is if `a` is false.
- An unquoted attribute value is a context of its own, so `<td {{if a}}colspan=2{{end}}>` needs quotes around the 2.
- After a blank, a loop or a choice near the start of a link, the template needs a `/`, `?` or `#` before any `:` or `&`, which could otherwise finish a scheme.
- A blank is refused as `unlisted_attribute` or `blank_after_ampersand` only if nothing else is wrong with the template. Any branch counts as one that may be taken, so `{{if a}}&{{end}}{{if not a}}{{v}}{{end}}` is refused.
- A blank is refused as `blank_after_space` only if the template has no other fault, not even one of those two. Any branch counts here too, and any loop may be skipped.
- A shortened blank is refused as `shortened_in_link` only in a link that's open to blanks. Wherever else a blank is refused, it gets the same reason.
- A page exactly at its size limit is allowed. The limit counts the page as finally written, so an item of a loop with `within` can only cause `too_large` once it has been tried to its end, and shown.
- A text can cause an error only by making the page too large, by being empty or not in a condition, or by a length that decides whether a later item or a `more` part is reached.
- A loop reads its list, then its `max`, then its `within`. Their names are looked up outside the loop, so in `{{for x in xs max x}}` the limit isn't the item.
- A loop's limit that begins with a digit has to be all digits, so `max 10k` and `max 1.5` are `bad_directive`. `{{10k}}` and `max page.2` still name fields.
- A `{{more}}` has to be directly inside its loop, and in the same source. Its part can't have an `{{else}}`.
- Markup is judged as it stands once dashes have dropped their white space. So `& {{- v}}` is refused as `blank_after_ampersand`, and `<input {{- if on -}} checked {{- end}}>` can write `<inputchecked>`.
- A dash drops white space in the source, whichever branch is taken, so `[ {{if a}} {{- v}}{{end}}]` keeps its first space.
- A comment's `!` has to touch its braces or its dash, so `{{- ! note}}` is `bad_directive`.
- A missing field is an error once it's reached, even in a condition. Of two fields with one name, the first is used.
- An error inside a fragment names the field that was passed to it, so for `{{use link to=job.url}}` it says `job.url` and not `to`.
- A template has to be UTF-8, and has to end in text.
- A fragment can't use itself, and a block has to end in the source that began it. A fragment that's never used is only checked for UTF-8 and a repeated name.
- Compiling has its own size limit, which the caller sets. A fragment counts toward it at each use, and white space counts even if a dash drops it. It doesn't bound time or memory, which can grow with the square of an odd template's size, as when thousands of `<svg>` are left open.
- `<plaintext>`, CDATA sections and `<!-` in a script are refused, as their ends are hard to find.
- Inside `<svg>`, `<math>`, `<select>`, `<template>` and `<noscript>`, a script, style, title or textarea can't hold anything that looks like a tag, so write `a < b` there. Inside `<noscript>`, an attribute or a comment can't hold `<`. Those five elements have to nest, and `<svg/>` counts as left open.
- The same goes for raw text after `<frameset>`, apart from that of `<noframes>`. If the `<frameset>` is in just one branch, `<noframes>` isn't let off.
- It also goes for the rest of the template once, inside one of those five, a `<foreignObject>`, `<desc>`, `<mi>`, `<mo>`, `<mn>`, `<ms>`, `<mtext>` or `<annotation-xml>` is followed by any tag but its own end tag, or is left open by just one branch. `<desc/>` counts as left open.
- If either of those last two rules first comes into force in a loop, the whole template is held to it, `<noframes>` included.
- Branches that choose a tag's name, as in `<{{if a}}b{{else}}i{{end}}>`, have to choose names that are treated alike. Each raw element, and each one that's named in these rules, is only like itself.
