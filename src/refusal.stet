// Why a template is refused.

pub table Reason        | message: Str {
  blank_in_script       | "a blank can't be in a script, an event handler or srcdoc"
  blank_in_style        | "a blank can't be in a style"
  blank_in_raw_text     | "a blank can't be in an element whose text has no escapes"
  blank_in_comment      | "a blank can't be in a comment or a doctype"
  blank_in_tag          | "a blank in a tag has to be inside an attribute's quotes"
  blank_in_page_setting | "a blank can't be in a tag that loads code or controls the page"
  blank_in_link_list    | "a blank can't be in a list of links"
  unapproved_scheme     | "a blank can't be in a link that may have an unapproved scheme"
  unclear_scheme        | "this could end a scheme: put /, ? or # earlier in the link"
  comment_in_script     | "<!- can hide a script's end tag: write \\x3C!- in its place"
  unsupported_markup    | "<plaintext> and CDATA sections aren't supported"
}
