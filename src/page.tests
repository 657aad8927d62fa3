fn item_of(page: Page, room: Amount, value: Str) -> Page {
  var item = page.new_item(room)
  item.add_markup("[")
  item.add_blank(value, :text, Schemes.of([]) else panic("no scheme is bad"))
  item.add_markup("]")
  item
}

test "an item is added whole if it has room, and else not at all" {
  var page = Page.new(9)
  expect page.add_item(item_of(page, 5, "<")) == none
  expect page.add_item(item_of(page, 6, "<")) == 0
  expect page.add_item(item_of(page, 5, "a")) == 2
  expect page.bytes == "[&lt;][a]"
}

test "an item keeps no more than the page could take, and is too large only if it's shown" {
  var page = Page.new(u64(each(0..20)))
  value = "<".repeat(1000)
  expect u64(item_of(page, 4002, value).bytes.size) <= page.size_limit
  expect page.add_item(item_of(page, 4001, value)) == none
  expect page.add_item(item_of(page, 4002, value)) fails :too_large
}
