// If this changed, a refusal that a store already lists would outlast a rival that wasn't stored.
test "a refusal's rival follows its reason, and one from an earlier version has none" {
  rival = Id { serial: 7, digest: "ab".repeat(32) }
  text = "it's late; rests on serial 7 sha256 {rival.digest}"
  expect RefusedMail("it's late", rival).render() == text
  expect parse(text).reason == "it's late" and parse(text).rival == rival
  expect parse("it's late") == RefusedMail("it's late", none)
}

test "whatever text is read is written back the same" (reason: Text, zeros: u8, serial: u32) {
  digits = each("{"0".repeat(zeros)}{serial}", "{Int(serial) + 4_294_967_296}", reason)
  digest = each("ab".repeat(32), "AB".repeat(32), reason)
  text = "{reason}; rests on serial {digits} sha256 {digest}"
  expect parse(text).render() == text
}
