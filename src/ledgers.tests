// If this changed, the refusals that a store already lists would no longer be recognized.
test "a key is the SHA-256 of the digest, the Message-ID and the Date, a line each" {
  origin = Origin { number: 1, from: none, subject: none, date: "today", message_id: "<1@x>" }

  expect key(origin, Id { serial: 1, digest: "abc" })
    == "073bab8cc0b5d2332cfb82820ae05d7a846a1f98da35aa3343504f3d40fb4d91"
}
