test "schemes are approved in any case" {
  schemes = Schemes.of(["HTTPS", "web+ipp"]) else panic("these are schemes")
  expect schemes.approves("https") and schemes.approves("web+ipp")
  expect not schemes.approves("http") and not schemes.approves("")
}

test "a scheme that can hold a script can't be approved" {
  expect Schemes.of(["https", each("javascript", "JavaScript", "vbscript", "data")]) is none
}

test "only a scheme can be approved" {
  expect Schemes.of([each("", "https:", " http", "1a", "a/b", "é")]) is none
}
