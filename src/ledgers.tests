// If this changed, the refusals that a store already lists would no longer be recognized.
test "a key is the SHA-256 of the digest, the Message-ID and the Date, a line each" {
  origin = Origin { number: 1, from: none, subject: none, date: "today", message_id: "<1@x>" }
  expect key(origin, Id { serial: 1, digest: "abc" })
    == "073bab8cc0b5d2332cfb82820ae05d7a846a1f98da35aa3343504f3d40fb4d91"
}

// If this changed, a refusal that a store already lists would outlast a rival that wasn't stored.
test "a refusal's rival follows its reason, and one from an earlier version has none" {
  rival = Id { serial: 7, digest: "ab".repeat(32) }
  text = "it's late; rests on serial 7 sha256 {rival.digest}"
  expect with_rival("it's late", rival) == text
  expect split_refusal(text) == ("it's late", rival)
  expect split_refusal("it's late") == ("it's late", none)
}
