# Notes

## Open questions about the spec
None.

## Rules that must always hold
1. A supplied value never opens a tag or ends an attribute.
2. A supplied value never gives a link a scheme that I haven't approved.
3. A template with a blank inside a script is refused.
4. A template is refused if two branches end in different markup contexts.
5. I get the whole page within my size limit, or an error and no page.
6. No job name, whatever its bytes, crashes my server or keeps a page that fits from rendering.
7. A value never sends a link to another host, unless the link has an approved scheme, I wrote its `//`, or it comes out with fewer than two slashes after a scheme of mine, as in `http:lab`. With or without quotes, a link that has two parted slashes at its start, or straight after its scheme, is blocked.
8. A value never climbs out of a path that I wrote.
9. A value never joins an `&` of mine, or lands in an attribute that the library doesn't know.
10. Every item of a limited loop is either shown whole, in order, or counted among the rest. A loop never passes its limits, or leaves out an item that they have room for.
11. A dash drops only my own white space beside it, and never any of a value's.
12. No job's name, however long, takes more of the sample page than its shortened form does.

## Other rules

### Links
- `javascript`, `vbscript` and `data` can't be approved, since a blank in such a link is a blank inside a script.
- A link counts as having a scheme if a colon comes before any `/`, `?` or `#`. So `a b:c` is blocked as a whole link, and `a_b:/{{if a}}x{{end}}/c` is if `a` is false.
- After a blank, a loop or a choice near the start of a link, the template needs a `/`, `?` or `#` before any `:` or `&`, which could otherwise finish a scheme.
- When a whole-link value is replaced by `#blocked`, the rest of its link follows that.
- Two slashes are parted if a blank, an `{{if}}`, an `{{else}}`, a `{{for}}`, a `{{more n}}` or an `{{end}}` comes between them, or inside a character reference that spells one. A whole-link value's last slash and one of the template's are parted too, so `{{url}}/x` is blocked if `url` is `https:/`. Two inside one value aren't, and nor are two with just a comment, the edge of a fragment or dropped white space between them. Parted slashes block any attribute that README.md lists as a link, even with no blank or in a tag that takes none, as in `<script src="/{{if a}}lab{{end}}/a.js">`, but not a `srcset` or a style's `url(…)`.
- A link without quotes ends at white space or `>`, so in `<img src=/{{if a}}x{{end}}/>` the last slash is part of it.
- A segment doesn't hold a blank that was skipped, as its dots are then all the template's own. So `/a/{{if up}}..{{else}}{{name}}{{end}}` goes up, and so does `/a/..{{if b}}{{b}}{{end}}` if `b` is empty.
- A host isn't a segment of the path, so `//{{h}}/x` is kept for `..`. It's what comes between exactly two slashes and the next. All else after a scheme is path, so `mailto:{{to}}` is blocked for `..`.

### Markup contexts
- `<input {{if on}}checked{{end}}>` is one context, as both branches end between the attributes of one tag. The template is refused if what follows could continue the name or give it a value. An unquoted value is a context of its own, so `<td {{if a}}colspan=2{{end}}>` needs quotes around the 2.
- Two branches may end at different points of one link, unless only one of them is at its very start or has written an unapproved scheme. So `href="{{if a}}{{url}}{{else}}mailto:help{{end}}"` is refused unless `mailto` is approved. Put the quotes inside the branches.
- Branches that choose a tag's name, as in `<{{if a}}b{{else}}i{{end}}>`, have to choose names that are treated alike. Each raw element, and each one that's named in these rules, is only like itself.
- A loop can't end in an attribute's name unless it began in one, so `<option value="a"{{for x in xs}} selected{{end}}>` is refused as `loop_changes_context`. End the body with a space.
- Markup is judged as it stands once dashes have dropped their white space, which they do whichever branch is taken. So `& {{- v}}` is refused as `blank_after_ampersand`, `<input {{- if on -}} checked {{- end}}>` can write `<inputchecked>`, and `[ {{if a}} {{- v}}{{end}}]` keeps its first space.
- `<plaintext>`, CDATA sections and `<!-` in a script are refused, as their ends are hard to find.

### Raw text that a browser may read as markup
- `<svg>`, `<math>`, `<select>`, `<template>` and `<noscript>` have to nest. Inside `<noscript>`, an attribute or a comment can't hold `<`.
- A script, style, title or textarea can't hold anything that looks like a tag, such as `a<b`, in the places below. Write `a < b`, or put the script first.
  - Inside one of those five elements. `<svg/>` counts as left open.
  - After `<frameset>`. `<noframes>` is let off there, unless the `<frameset>` is in just one branch.
  - In the rest of the template once, inside one of those five, a `<foreignObject>`, `<desc>`, `<mi>`, `<mo>`, `<mn>`, `<ms>`, `<mtext>` or `<annotation-xml>` is followed by any tag but its own end tag, or is left open by just one branch. That's so even if the HTML in it is well nested, and `<desc/>` counts as left open.
  - In the whole template, `<noframes>` included, if either of those last two first comes into force in a loop.

### Compiling
- A template has to be UTF-8, and has to end in text.
- A fragment can't use itself, and a block has to end in the source that began it. A fragment that's never used is only checked for UTF-8 and a repeated name.
- A `{{more n}}` has to be directly inside its loop, and in the same source. Its part can't have an `{{else}}`. With no name, `{{more}}` is a blank.
- A comment's `!` has to touch its braces or its dash, so `{{- ! note}}` is `bad_directive`.
- Any other fault in a template is reported before `unlisted_attribute` or `blank_after_ampersand`, and those before `blank_after_space`. For all three, any branch may be taken and any loop skipped, so `{{if a}}&{{end}}{{if not a}}{{v}}{{end}}` is refused.
- A blank is only refused as `shortened_in_link` in a link that's open to blanks.
- A fragment counts toward the size limit for compiling at each use. That limit doesn't bound time or memory, which can grow with the square of an odd template's size, as when thousands of `<svg>` are left open.

### Rendering
- In text, and in attributes that aren't links, invalid UTF-8 and ASCII control characters other than tab, line feed and carriage return become U+FFFD. In links they're percent-encoded.
- A page exactly at its size limit is allowed. The limit counts the page as finally written, so an item of a loop with `within` can only cause `too_large` once it has been tried to its end, and shown.
- A loop reads its list, then its `max`, then its `within`. Their names are looked up outside the loop, so in `{{for x in xs max x}}` the limit isn't the item.
- A missing field is an error once it's reached, even in a condition. Of two fields with one name, the first is used.
- An error inside a fragment names the field that was passed to it, so for `{{use link to=job.url}}` it says `job.url` and not `to`.
