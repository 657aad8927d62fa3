# stencil
This library lets a program in C build web pages from values that it can't trust, such as the names that strangers give their print jobs. You write an HTML template with blanks in it. As the library compiles that, it follows the markup to learn whether each blank is in text, an attribute or a link, and chooses how to escape it. If a blank is somewhere that no escaping can make safe, such as a script, the template is refused.

A value may be any bytes. It can never open a tag, end an attribute or give a link a scheme that you haven't approved. The templates are yours, and are trusted. Your program keeps the networking and the data.

## A first page
You compile a template once, and then render it with a record of values for each page. Save this program as example.c, in the same folder as this file.
```c
#include <stdio.h>
#include "stencil_values.h"

// Prints a message from the library, and frees it.
static void report(stencil_Text message) {
  fprintf(stderr, "%.*s\n", (int)message.size, message.data);
  stencil_drop_Text(&message);
}

int main(void) {
  // This template uses no fragments, approves only https, and may be up to 1 MB long.
  stencil_Bytes source = stencil_string("<a href=\"/jobs/{{id}}\">{{name}}</a>\n");
  stencil_Bytes https = stencil_string("https");
  stencil_TemplateOrRefusal compiled =
    stencil_compile(source, (stencil_FragmentSlice){0}, (stencil_BytesSlice){&https, 1}, 1 << 20);
  if (compiled.kind == stencil_TemplateOrRefusal_failed) {
    report(stencil_Refusal_describe(&compiled.failed));
    stencil_drop_Refusal(&compiled.failed);
    return 1;
  }

  // The page may be up to 4,096 bytes long.
  stencil_Field job[] = {
    stencil_field("id", stencil_number(7)),
    stencil_field("name", stencil_text("R&D <draft>")),
  };
  stencil_U8ListOrRenderError page =
    stencil_Template_render(&compiled.ok, (stencil_FieldSlice){job, 2}, 4096);
  stencil_drop_Template(&compiled.ok);
  if (page.kind == stencil_U8ListOrRenderError_failed) {
    report(stencil_RenderError_describe(&page.failed));
    stencil_drop_RenderError(&page.failed);
    return 1;
  }

  fwrite(page.ok.data, 1, page.ok.size, stdout);
  stencil_drop_U8List(&page.ok);
}
```
In that folder, build the library and the program, and run it.
```sh
stet build --lib c stencil.stet -o dist/c
cc -O2 -iquote dist/c -iquote hosts/c example.c dist/c/stencil_rt.c dist/c/libstencil.a -pthread -o dist/example
dist/example
```
The program prints this.
```html
<a href="/jobs/7">R&amp;D &lt;draft&gt;</a>
```
To ship the library, write `release` in place of `build`. For a larger example, with a loop and fragments, see the print server's status page in hosts/c/status_page.c. That's called the sample page below.

## Calling it
The build writes the interface to dist/c/stencil.h, and hosts/c/stencil_values.h has shorthand for building values.

`stencil_compile` takes the template's source, the fragments that it may include, the schemes that you approve for links, and a size limit for the source. It returns a template, or a refusal that gives a reason, a line and a column. Threads may share a compiled template.

`stencil_Template_render` takes a template, a record and a size limit for the page. It returns the whole page, or else none of it and one of the errors `too_large`, `missing_field` and `wrong_kind`. The page has no zero byte after it. Serve it as `text/html; charset=utf-8`.

## Templates
A value is text, a number, a flag, a list or a record.

| Write | To |
|-|-|
| `{{name}}`, `{{job.owner}}` | Fill in text or a number. |
| `{{job.name max 40}}` | Fill in a text of up to 40 characters whole, and a longer one as its first 39 and `…`. |
| `{{if x}}…{{else}}…{{end}}`, `{{if not x}}…{{end}}` | Choose. A value is false if it's empty, zero or a false flag. |
| `{{for job in jobs}}…{{end}}` | Repeat for each item of a list. |
| `{{for job in jobs max 50 within 60000}}…{{more n}}…{{end}}` | Show the items that there's room for, and count the rest. |
| `{{use row}}`, `{{use link to=job.url}}` | Include a fragment. It sees the names around it, and any that you add. |
| `{{! a comment }}`, `{{{{` | Write nothing, or write `{{`. |
| `{{- name}}`, `{{name -}}`, `{{- end -}}` | Drop your white space before the braces, after them, or both. |

| A blank | Is |
|-|-|
| In text, `<title>`, `<textarea>`, or a quoted attribute that's listed below and isn't a link | Escaped as HTML. |
| At the start of a link: `href="{{url}}"` | Kept if it's relative or has a scheme that you approved. It's written as `#blocked` if it has another, or begins with `//`. |
| Later in a link: `href="/jobs/{{name}}"` | Percent-encoded. The link is blocked if the value steers it, as below. |
| In a script, an `on…` handler, `srcdoc`, a style, a comment, `srcset`, a name or an unquoted attribute | Refused when you compile. |
| In `fill`, `stroke`, `filter`, `mask`, `clip-path`, `cursor` or `marker-…`, where SVG takes `url(…)` as a link | Refused when you compile. For a color, write `fill="currentColor" color="{{ink}}"`. |
| In a tag that controls the page, such as `<base>`, `<meta>`, `<link>` or `<object>`, or after an unapproved scheme | Refused when you compile. |
| In any other attribute, such as `sandbox`, `type`, `target` or `hx-get` | Refused when you compile, as `unlisted_attribute`. Choose among your own words with `{{if}}`. |
| In a link, if it has a `max` | Refused when you compile, as `shortened_in_link`. |
| In a link, after some white space and nothing else, by any branch, loop or fragment | Refused when you compile, as `blank_after_space`. Drop the space with a dash: `{{- url}}`. An earlier blank counts as something else, even if it's empty. |
| After a bare `&`, with only ASCII letters, digits or `#` between, by any branch, loop or fragment | Refused when you compile, as `blank_after_ampersand`. Write `&amp;`. |

A comment ends at its first `}}`, so it can't hide a blank or a directive. One that holds `{{` is refused as `braces_in_comment`. Single braces are fine.

A template is also refused if two branches end in different markup contexts, or a loop's body ends in another context than it began in. In and after a few elements, such as `<svg>`, a browser may read the inside of a `<script>` or `<textarea>` as markup, so nothing there may look like a tag. NOTES.md says where.

Begin a `<pre>` or a `<textarea>` with a line feed, since a browser drops the first one, even if it's a value's. Don't let a dash drop that line feed.

### Blocked links
A link, with quotes or without, gets `#blocked` put in front of it in two cases, and the page still renders. Both are judged as a browser reads the link, so `\`, `&#47;` and `%2e` count too.
- It comes to have two *parted* slashes, which you didn't write side by side, at its start or straight after any scheme. `/{{a}}/{{b}}`, `https:/{{a}}/{{b}}` and `http:/{{if a}}lab{{end}}/jobs` all do if `a` is empty.
- A segment of its path has a percent-encoded blank, and comes to `.` or `..`, as in `/jobs/{{name}}/delete` for a job named `..`.

### Showing what fits
A blank's `max` is in digits, and at least 1. It counts Unicode code points before escaping, and invalid UTF-8 as the U+FFFDs that it becomes. A number is never shortened. A blank in a link can't have a `max`, so link a row by its number, as the sample page does. Otherwise one long name can use up a loop's `within`.

A loop may have `max`, `within`, or both in that order. Each is digits or the name of a number, and may be zero. One that begins with a digit has to be all digits, so `within 60k` is refused as `bad_directive`. Names are read as the loop begins, even for an empty list, and a negative number is `wrong_kind`.
- `max` ends the loop once that many items are shown. Later items aren't tried.
- `within` is the most bytes that the shown items may come to, as finally written. An item that doesn't fit in what's left is left out whole, and the next is tried. It never causes `too_large`, but its fields have to be there.
- A loop with `within` has to begin outside any tag, comment or raw element such as `<title>`, or it's refused as `within_outside_text`.
- An inner loop goes by its own limits alone, and all that it writes counts toward the outer item.
- A limited loop may end with `{{more n}}…`, which is written once if any items weren't shown. There `n` is how many, and the item's name is no longer bound. It doesn't count toward the loop's `within`, and is held to the rules of an `{{if}}` after the loop.

### Indenting
Any blank or directive may have a dash just inside its braces, which drops the white space on that side. This writes `<ul><li>a</li><li>b</li></ul>`:
```
<ul>
  {{- for x in xs -}}
    <li>{{x}}</li>
  {{- end -}}
</ul>
```
- White space is spaces, tabs, line feeds, form feeds and carriage returns. The whole run is dropped, even inside a tag, an attribute or `<pre>`, so keep a space where the markup needs one: `<input {{- if on}} checked {{- end}}>`.
- The run ends at any other character, blank, directive or comment, and at the edge of its own source. A dash never reaches into or out of a fragment, or into a value.
- It's dropped as you compile, so it doesn't count toward the page's size limit or a loop's `within`. It does count toward the size limit for compiling, and a refusal's line and column.
- A blank with only dropped white space before it in its link is at the start of that link. If some of that white space isn't dropped, the blank is refused.
- A comment takes only the first dash, as in `{{-! note }}`, and `{{{{` takes neither.
- The dash has to touch the braces, and needs no space on its other side. Anywhere else, or with nothing else in the braces, it's `bad_directive`.

### Attributes that take a blank
Names may be in either case. An attribute with no blank may have any name.

- **Links:** `action`, `background`, `cite`, `data`, `formaction`, `href`, `longdesc`, `manifest`, `poster`, `src`, `usemap`, `xlink:href`, `xml:base`
- **Your own:** any that begins with `data-` or `aria-`. They're escaped as text, even if your scripts treat one as code or as a link.
- **Text:** `abbr`, `align`, `alt`, `class`, `datetime`, `dir`, `dominant-baseline`, `download`, `font-family`, `font-style`, `font-weight`, `for`, `headers`, `hreflang`, `id`, `label`, `lang`, `list`, `name`, `placeholder`, `role`, `scope`, `srclang`, `summary`, `text-anchor`, `title`, `valign`, `value`, `xml:lang`
- **Numbers:** `border`, `cellpadding`, `cellspacing`, `cols`, `colspan`, `fill-opacity`, `flood-opacity`, `font-size`, `height`, `high`, `letter-spacing`, `low`, `max`, `maxlength`, `min`, `minlength`, `offset`, `opacity`, `optimum`, `pathlength`, `rows`, `rowspan`, `size`, `span`, `start`, `startoffset`, `step`, `stop-opacity`, `stroke-dasharray`, `stroke-dashoffset`, `stroke-miterlimit`, `stroke-opacity`, `stroke-width`, `tabindex`, `textlength`, `width`, `word-spacing`
- **Colors:** `bgcolor`, `color`, `flood-color`, `lighting-color`, `stop-color`
- **Shapes:** `coords`, `cx`, `cy`, `d`, `dx`, `dy`, `fr`, `fx`, `fy`, `gradienttransform`, `markerheight`, `markerwidth`, `patterntransform`, `points`, `preserveaspectratio`, `r`, `refx`, `refy`, `rotate`, `rx`, `ry`, `shape`, `stroke-linecap`, `stroke-linejoin`, `transform`, `transform-origin`, `viewbox`, `x`, `x1`, `x2`, `y`, `y1`, `y2`

## Limits
**A value can still affect a link or a page in these ways.**
- A whole link may name any host under an approved scheme, or any path on yours. A value after your own `//` chooses the host.
- A blank that touches a host can change it, as in `https://print.example{{v}}/x`. After an empty host, the next segment becomes the host. A host's `:port` is percent-encoded, so it can't come from such a blank.
- A link with fewer than two slashes after its scheme isn't blocked for that, though it can lead to another host. On a page that's served over HTTPS, a browser takes `lab` as the host of `http:lab` or `http:/lab`.
- A segment may come out empty. Some servers resolve that, or `..%2F`, and a name that isn't UTF-8 doesn't come back from a form. So use a job's number in paths and forms.
- A blocked link points at the page itself, so a form still posts there, and a script or a stylesheet loads it.
- A value's `{{` is kept, which matters if the browser runs templates too. A value in `id` or `name` can hide a property of `document`.

**A call needs stack, memory and time.**
- Leave `stencil_stet_stack` bytes of stack for each call. A thread with 128 KB has enough, and one with 64 KB can't render even a flat record.
- Running out of stack or memory aborts the process, unless the call is inside `stencil_TRY`. So does passing a record that contains itself, or a value with no valid `kind`.
- Each render first checks the whole record, even what the template doesn't use, and a list that many rows share is checked once for each row. The page's size limit doesn't bound that work, or the time that's spent trying items for a loop with `within`. It does bound the memory that they take.

## What's proved
Stet's prover has checked these statements for every input. They rest on the models in src/models and on a few jobs that are only tested, which the next section lists.

**A value does no harm.** For every template that compiles and every record that it renders, whichever branches are taken:
- No value opens a tag, ends an attribute, or lands in a script, an event handler, a style, a list of links or a tag that controls the page.
- No value lands in an attribute that the library doesn't list, or where it could finish an `&` of yours.
- Every link with a value in it has a scheme that you approved, or none. That alone doesn't keep it on your host, as `//other.example` has no scheme.

Those are about a model of a browser, which reads the page as a whole UTF-8 document, and not as a piece of another. It's the HTML standard's tokenizer, with its own lists of the tags and attributes that matter. It covers every way that a browser may read raw text in `<svg>`, `<select>`, `<noscript>` and the like.

Compiling turns your source into steps. In what follows, the page, its loops and its links are those that the steps give, with each value escaped as src/models/value_bytes.stet says.

**A page that fits is rendered.** For every compiled template, record and limit, unless memory or time runs out:
- Rendering finishes, and doesn't panic. Taking the record from C can still stop the call, if a value is malformed, contains itself or is too deep for the stack. No text can cause that.
- If the whole page fits, you get exactly that page. If it doesn't, you get `too_large`. An error carries none of the page.
- Any other error means that a field was reached, and was missing or of the wrong kind.
- If a record has a page, changing its texts can cause no error but `too_large`, unless that leads to a field that's missing or of the wrong kind. It can only do so if a text becomes empty or stops being empty, or if other items fit a `within`.

That relies on the steps' jumps, loops and items being well nested, which is checked on every compile. If they weren't, compiling would panic.

**Limits are kept.**
- A shortened blank shows all of a text that has no more characters than its `max`. Otherwise it shows the first `max` − 1, with none split, and `…`.
- A loop goes on in order until it has shown its `max` or the list ends.
- An item is written whole if it fits in what's left of `within`. Otherwise none of it is written, and it's counted among the rest.

**Steered links are blocked.** A whole-link value that begins with `//` is written as `#blocked`. A link that the compiler has found gets `#blocked` in front exactly when it has two parted slashes at its start or straight after its scheme, or has a blank in a segment that comes to `.` or `..`. That's judged by a model of how a browser reads a link.

**Branches end in one context.** Two branches are joined exactly when they end in the same markup context, as NOTES.md defines that. A loop is accepted only if its body ends in the context that it began in. A few loops that do are refused too, as NOTES.md says.

**A dash drops only your white space.** It never drops other markup, or anything from a value.

**A comment hides no braces.** When one is read, it ends at its first `}}`, and the reading fails with `braces_in_comment` exactly if it holds `{{` before that.

**No index or sum in compiling can fail,** apart from the count of its loops, which would have to pass 2^56.

## What's only tested
No real browser was used for any of these.

- **The steps say what your source does.** That includes which `{{end}}` closes which block, which field and limit each name means, where each item and `more` part begins and ends, and how `{{{{` is read. Random templates are compared with a plain reading of them.
- **A dash always drops the whole run.** Random templates with dashes have to compile to the very steps that they would with that white space taken out by hand.
- **Every link is found, with quotes or without.** The tests build random tags whose links begin and end inside branches and loops.
- **The model of a link is right, and so is the decoding of references such as `&#47;`.** Random links are compared with a plain reading of them, after an independent decoder of character references.
- **The model of a browser is right.** Pages from random templates, with hostile values, are read by an independent tokenizer. Runs of up to six tags, from eleven names, are read by a cut-down tree builder that we wrote from the standard. A run goes no further once it's four enclosures, such as `<svg>`, deep.
- **Each refusal and error is the right one.** That covers a refusal's reason, line and column, that a bad comment gets its whole template refused, and the field that a render's error names.
- **A blank after only white space in its link is refused.** Random links are compared with every way through their branches and loops.
- **Safe templates are accepted,** and every attribute that's listed above takes a blank.
- **A page is valid UTF-8,** and its size limit bounds the memory that rendering takes.
- **Compiling finishes,** and never fails the check on nesting or any other internal check that would stop the call.
- **The library works from C.** The scripts in test/ run the example above, and the sample page with 5,000 jobs and with long names. They also try shared templates, a 128 KB stack, a million rows, a huge value, huge links, a million items that are left out, 100,000 loops that end in `&` or in a link's first space, 20,000 nested limits and 64 MB of dropped white space.

To check all of this yourself, run `stet prove --thorough` and then `stet test --thorough --scripts`.
