// Why a template is refused, and where.

pub table Reason        | message: Str {
  not_utf8              | "a template has to be UTF-8"
  unclosed_braces       | "these braces are never closed"
  bad_directive         | "these braces hold neither a name nor a directive"
  stray_directive       | "this else, more or end has no block to belong to"
  unclosed_block        | "this block has no end"
  branches_differ       | "the branches of this block end in different markup contexts"
  loop_changes_context  | "this loop ends in a different markup context from the one it begins in"
  unknown_fragment      | "there's no fragment of this name"
  duplicate_fragment    | "two fragments have this name"
  fragment_uses_itself  | "this fragment would end up inside itself"
  source_too_large      | "with its fragments written out, the template is over its size_limit"
  unfinished_markup     | "the template ends inside a tag, a comment or an element such as <script>"
  bad_scheme            | "an approved scheme has to be a bare name, and not javascript, vbscript or data"
  blank_in_script       | "a blank can't be in a script, an event handler or srcdoc"
  blank_in_style        | "a blank can't be in a style, or in an attribute such as fill that can hold a url()"
  blank_in_raw_text     | "a blank can't be in an element whose text has no escapes"
  blank_in_comment      | "a blank can't be in a comment or a doctype"
  blank_in_tag          | "a blank in a tag has to be inside an attribute's quotes"
  blank_in_page_setting | "a blank can't be in a tag that loads code or controls the page"
  blank_in_link_list    | "a blank can't be in a list of links"
  unapproved_scheme     | "a blank can't be in a link that may have an unapproved scheme"
  unclear_scheme        | "this could end a scheme: put /, ? or # earlier in the link"
  unclear_attribute     | "it's unclear which attribute this belongs to"
  comment_in_script     | "<!- can hide a script's end tag: write \\x3C!- in its place"
  ambiguous_markup      | "svg, math, select, template, noscript or frameset can give this < two meanings: escape it"
  misnested_element     | "this isn't the last svg, math, select, template or noscript that was opened"
  unsupported_markup    | "<plaintext> and CDATA sections aren't supported"
  unlisted_attribute    | "a blank can only be in a link, data-*, aria-* or an attribute that README.md lists"
  blank_after_ampersand | "a value here could finish the & before it: write &amp; in place of that &"
  shortened_in_link     | "a blank in a link can't have a max, as the link would then lead somewhere else"
  within_outside_text   | "a loop with within can't begin in a tag, a comment or an element such as <title>"
  braces_in_comment     | "a comment ends at its first }}, so it can't hold \{\{"
  blank_after_space     | "after white space, a blank can't be a whole link: drop the space with a dash, as in \{\{- url}}"
}

// `fragment` is empty for the template itself. Lines and columns count from 1, and a column counts
// bytes. Both are 0 if the fault is in the list of schemes.
pub data Refusal { reason: Reason, fragment: Text = "", line: Size = 0, column: Size = 0 }

// Returns a line for the template's author.
export fn Refusal.describe(self) -> Text {
  if @line == 0 { return @reason.message }

  fragment = if @fragment.is_empty() { "" } else { "fragment {@fragment}, " }
  "{fragment}line {@line}, column {@column}: {@reason.message}"
}
