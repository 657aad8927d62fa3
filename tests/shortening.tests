import /src/refusal { Reason, Refusal }
import /src/values { RenderError }
import ./helpers { compiled, expect_exactly, flag, number, page, text }

test "a text that's too long is cut before it's escaped" {
  (value, expected) = each(
    ("", ""),
    ("memo1", "memo1"),
    ("memo12", "memo…"),
    ("Résumé", "Résu…"),
    ("R&D <x>", "R&amp;D …"),
    ("<<<<<", "&lt;&lt;&lt;&lt;&lt;"),
  )
  expect page(`{{v max 5}}`, [text("v", value)]) == expected
}

expect page(`{{v max 5}}`, [text("v", List.filled(6, u8(0xff)))]) == "\u{fffd}".repeat(4) + "…"
expect page(`{{v max 5}}`, [number("v", 1234567)]) == "1234567"
expect page(`{{v max 1}}`, [text("v", "ab")]) == "…"
expect page(`{{v max 9223372036854775807}}`, [text("v", "ab")]) == "ab"
expect page(`<p title="{{v max 3}}">`, [text("v", `a"bc`)]) == `<p title="a&quot;…">`
expect page(`<title>{{max max 02}}</title>`, [text("max", "<<<")]) == "<title>&lt;…</title>"
expect page(`{{v max 5}}`, [flag("v", true)]) fails RenderError.wrong_kind("v")
expect page(`{{v max 5}}`, []) fails RenderError.missing_field("v")

// These are on either side of each edge that UTF-8 has.
const awkward_bytes: List<u8> = [
  0, '<', 0x7f, 0x80, 0x8f, 0x90, 0x9f, 0xa0, 0xbf, 0xc1, 0xc2, 0xdf, 0xe0, 0xe1, 0xed, 0xef, 0xf0,
  0xf1, 0xf4, 0xf5,
]

test "any bytes count as the characters that they become" (picks: List<u8>) {
  value = picks.first_items(24).map(pick => awkward_bytes[pick % awkward_bytes.size])
  whole = value.utf8_lossy()
  for most in 1..=value.size + 1 {
    kept: Text = if whole.char_count() <= most { whole } else { whole.first_chars(most - 1) + "…" }
    expected = page(`{{v}}`, [text("v", kept)])
    template = compiled(`{{v max ` + "{most}" + `}}`)
    expect_exactly(template, [text("v", value)], expected)
  }
}

test "a shortened blank is refused in a link, and wherever any blank is" {
  (source, reason) = each(
    (`<a href="{{v max 9}}">`, Reason.shortened_in_link),
    (`<a href="/jobs?name={{v max 9}}">`, Reason.shortened_in_link),
    (`<a href="?a&{{v max 9}}">`, Reason.shortened_in_link),
    (`<a href="mailto:{{v max 9}}">`, Reason.unapproved_scheme),
    (`<script>{{v max 9}}</script>`, Reason.blank_in_script),
    (`<a target="{{v max 9}}">`, Reason.unlisted_attribute),
    (`R&{{v max 9}}`, Reason.blank_after_ampersand),
  )
  expect compiled(source) fails refusal and refusal.reason == reason
}

test "a blank's limit has to be digits, and at least 1" {
  source = each(
    `{{v max 0}}`,
    `{{v max m}}`,
    `{{v max 9223372036854775808}}`,
    `{{v max +1}}`,
    `{{v max}}`,
    `{{v max 1 2}}`,
    `{{v within 1}}`,
    `{{end max 1}}`,
  )
  expect compiled(source) fails Refusal { reason: :bad_directive, .. }
}
