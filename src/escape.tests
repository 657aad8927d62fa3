import html

fn approved() -> Schemes { Schemes.of(["https", "ipp"]) else panic("these are schemes") }

fn written(value: [u8], escaping: Escaping) -> Text {
  var page = List<u8>()
  add_value(edit page, value, escaping, approved())
  page.into_text() else panic("an escaped value is always UTF-8")
}

test written {
  `<b a="1" c='2'>&`, :text                      => "&lt;b a=&quot;1&quot; c=&#39;2&#39;&gt;&amp;"
  "Résumé\t✓\r\n", :text                         => "Résumé\t✓&#13;\n"
  "a\u{0}b\u{1b}(B\u{7f}", :text                 => "a\u{fffd}b\u{fffd}(B\u{fffd}"
  "", :text                                      => ""

  "a b/c?d=e&f#é:'", :link_part                  => "a%20b%2Fc%3Fd%3De%26f%23%C3%A9%3A%27"

  "https://a.example/b?c=1&d=%20#e", :whole_link => "https://a.example/b?c=1&amp;d=%20#e"
  "IPP://[::1]:631/", :whole_link                => "IPP://[::1]:631/"
  "/jobs/a:b", :whole_link                       => "/jobs/a:b"
  "R&D.pdf", :whole_link                         => "R%26D.pdf"
  `/" x='<é>\`, :whole_link                      => "/%22%20x=%27%3C%C3%A9%3E%5C"
  "", :whole_link                                => ""
}

test "a link with an unapproved scheme is blocked, however it's spelled" {
  link = each(
    "javascript:alert(1)",
    "JaVaScRiPt:alert(1)",
    " javascript:alert(1)",
    "\u{1}javascript:a",
    "java\tscript:alert(1)",
    "java\nscript:alert(1)",
    "data:text/html,a",
    "http://a.example/",
    "httpss://a.example/",
    ":",
    "javascript:https://a.example/",
  )
  expect written(link, :whole_link) == "#blocked"
}

test "a character reference can't supply a scheme's colon" {
  expect written("javascript&colon;alert(1)", :whole_link) == "javascript%26colon;alert(1)"
  expect written("javascript&#58;alert(1)", :whole_link) == "javascript%26#58;alert(1)"
}

test "bytes that aren't UTF-8 are replaced, and swallow nothing after them" {
  expect written(['a', 0xff, 0xe2, '"', 0xc0, 0xbc], :text)
    == "a\u{fffd}\u{fffd}&quot;\u{fffd}\u{fffd}"
}

test "text reads back as it was given, apart from control characters" (value: Text) {
  var shown = ""
  for char in value.chars {
    is_control = (Int(char) < 32 or Int(char) == 127) and char is not '\t' | '\n' | '\r'
    shown.push_char(if is_control { '\u{fffd}' } else { char })
  }

  expect html.unescape(written(value, :text)) == shown
}

test "a part of a link reads back as it was given" (value: List<u8>) {
  expect written(value, :link_part).bytes.percent_decode() == value
}

test "no bytes become markup" (value: List<u8>, escaping: Escaping) {
  expect written(value, escaping).find_in(ascii_set("<>\"'")) is none
}

test "no value is shorter than its least size" (value: List<u8>, escaping: Escaping) {
  expect least_size(value, escaping, approved()) <= written(value, escaping).size
}

test "a value measures what it's written as, in one run or several" (
  bytes: List<u8>,
  escaping: Escaping,
) {
  start = each("", "https:", "/" + "é".repeat(characters_per_run - 2))
  value = concat([start, bytes])
  var link: Link? = each(none, Link.new())
  expect measure_value(edit link, value, escaping, approved()) == written(value, escaping).size
}
