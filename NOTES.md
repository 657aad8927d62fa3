# Notes

## Open questions about the spec
- **Which schemes are approved?** The spec doesn't say, so the caller lists them when it compiles a template. `javascript`, `vbscript` and `data` can't be approved, since a blank in such a link is a blank inside a script.
- **What becomes of a link with an unapproved scheme?** It's written as `#blocked`, and the page still renders. Failing the page would let anyone take it down by naming a job.
- **Is `<input {{if on}}checked{{end}}>` two different contexts?** We say no, as both branches end between the attributes of one tag. The template is refused if what follows could continue the name or give it a value. Likewise, two branches may end at different points of one link, unless only one of them is at its very start.

## Rules that must always hold
1. A supplied value never opens a tag or ends an attribute.
2. A supplied value never gives a link a scheme that I haven't approved.
3. A template with a blank inside a script is refused.
4. A template is refused if two branches end in different markup contexts.
5. I get the whole page within my size limit, or an error and no page.
6. No job name, whatever its bytes, crashes my server or keeps a page that fits from rendering.
