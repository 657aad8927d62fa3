// Follows markup in which each $ is a blank, and returns how the last blank is escaped.
fn last_blank(markup: Str) -> Escaping fails Reason {
  schemes = Schemes.of(["https", "mailto"]) else panic("these are schemes")
  var place = Place.text, last: Escaping? = none
  for byte in markup.bytes {
    if byte == '$' {
      (escaping, next) = place.after_blank()
      (last, place) = (escaping, next)
    } else {
      place = place.after(byte, schemes)
    }
  }

  last else panic("the markup has no blank")
}

test "a blank in text or in an ordinary attribute is escaped as text" {
  markup = each(
    "$",
    "<!DOCTYPE html><p>$",
    "a < $",
    "<p title=\"$",
    "<p title = 'a\"$",
    "<p data-href='$",
    "<a href=/x title='$",
    "<a href='/'>$",
    "<title>$",
    "<textarea><a href='$",
    "<br/>$",
  )
  expect last_blank(markup) == :text
}

test "a comment or a raw element ends where a browser ends it" {
  markup = each(
    "<!-- <script> -->",
    "<!-->",
    "<!--->",
    "<!-- a --!>",
    "<!-- a --->",
    "<?a>",
    "</>",
    "</ a>",
    "<script>'<a href=\"'</script>",
    "<SCRIPT>a<b</ScRiPt\n>",
    "<script><</script/>",
    "<script>/(?<!a)/</script>",
    "<style></styl</style>",
    "<title><a href='</title>",
  )
  expect last_blank(markup + "$") == :text
}

test "a blank that begins a link is the whole link" {
  markup = each(
    "<a href=\"$",
    "<A HREF = '$",
    "<img/src='$",
    "<form action='$",
    "<a b='c'href='$",
    "<button formaction='$",
    "<use xlink:href='$",
    "<iframe src='$",
  )
  expect last_blank(markup) == :whole_link
}

test "a later blank is a part of the link" {
  start = each("/jobs/", "?q=", "#", "job-", " ", "https://a/", "MAILTO:", "$", "$/a:b&amp;")
  expect last_blank("<a href='{start}$") == :link_part
}

test "a blank in a script is refused" {
  markup = each(
    "<script>$",
    "<script>'$",
    "<script>a <$",
    "<script></scr$",
    "<script></scripts>$",
    "<script><!$",
    "<script/>$",
    "<script a='>'>$",
    "<script src='$",
    "<p onclick='$",
    "<p ONWHATEVER=\"go($",
    "<iframe srcdoc='$",
  )
  expect last_blank(markup) fails :blank_in_script
}

test "a blank can't follow a scheme that may be unapproved" {
  start = each("javascript:", " javascript:", "java\nscript:a/", "&#106;avascript:", "http://a/")
  expect last_blank("<a href='{start}$") fails :unapproved_scheme
}

test "a blank can't be made into a scheme by what follows it" {
  expect last_blank(
    "<a href='" + each("$:", "java$:", "$script:", "$&colon;")
  ) fails :unclear_scheme
}

test "a blank in a tag has to be quoted" {
  markup = each("<$", "</$", "<h$", "<p $", "<p a$", "<p a $", "<p a=$", "<p a=b'$", "<title></$")
  expect last_blank(markup) fails :blank_in_tag
}

test "a blank is refused wherever else escaping can't make it safe" {
  expect last_blank(each("<style>$", "<p style='$")) fails :blank_in_style
  expect last_blank(each("<!-- $", "<!-- -> $", "<!doctype $")) fails :blank_in_comment
  expect last_blank("<xmp>$") fails :blank_in_raw_text
  expect last_blank("<img srcset='$") fails :blank_in_link_list
}

test "a blank can't control the page" {
  markup =
    each("<base href='$", "<meta content='$", "<link href='/$", "<object data='$", "<set to='$")
  expect last_blank(markup) fails :blank_in_page_setting
}

test "markup whose end is hard to find is refused" {
  expect last_blank("<script><!--<script></script>$") fails :comment_in_script
  expect last_blank(each("<plaintext>$", "<![CDATA[>$")) fails :unsupported_markup
}
