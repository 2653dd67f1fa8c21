fn late(message_id: Text?, date: Text?) -> Trouble {
  origin = Origin { number: 1, from: none, subject: none, date, message_id }
  Trouble { kind: :refused, origin, reason: "it's late" }
}

// If this changed, the trouble that a store already lists would be reported again.
test "a key is the SHA-256 of the Message-ID, the Date, the kind and the reason" {
  expect late("<1@x>", "today").key()
    == "f6ca0860a95b6945412d504cbe6c8e9b596217dabbf42e85a10e5eed75e167b6"
}

test "headers that a report would show alike still have their own keys" {
  long = "x".repeat(2000)
  expect late("{long}1", none).key() != late("{long}2", none).key()
  expect late("a", none).key() != late(none, "a").key()

  between = each(" ", "\n", " 1 ")
  expect late("a{between}b", "c").key() != late("a", "b{between}c").key()
}
