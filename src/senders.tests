test "the sender is the address alone, in lower case" {
  field = each(
    "ops@r",
    "Registry <OPS@R>",
    "Registry,\n Operations <ops@r>",
    "ops@r (Eve <eve@x>)",
    "<ops@r> (for (us) eve@x)",
    `"Eve \" <eve@x>, (" <ops@r>`,
    "=?utf-8?Q?=3Ceve=40x=3E?= <ops@r>",
    "eve@x <ops@r>",
    "Sad :-( <ops@r>",
    "Team: ops@r;",
  )
  expect sender("FROM: {field}\nSender: eve@x\n\nFrom: eve@x\n") == "ops@r"
}

test "a display name or a comment doesn't pass for the sender" {
  field = each(`"ops@r" <eve@x>`, "ops@r <eve@x>", `"<ops@r>" <eve@x>`, "eve@x (<ops@r>)")
  expect sender("From: {field}\n\n") == "eve@x"
}

test "only ASCII case is disregarded" { expect sender("From: É\u{212a}@R\n\n") == "É\u{212a}@r" }

test "a mail has no sender unless it has one From header with one address" {
  headers = each(
    "Sender: ops@r",
    "From:",
    "From: ops@r\nfrom: ops@r",
    "From: ops@r\nstray\nFrom : eve@x",
    "From: ops@r, eve@x",
    "From: ops@r, ops@r",
    "From: Team: ops@r, eve@x;",
    "From: Eve <eve@x> Ops <ops@r>",
    "From: <root><ops@r>",
    "From: <ops@r> eve@x",
    `From: "<eve@x> <ops@r>`,
    "From: (<eve@x> <ops@r>",
    "From: <ops@r",
  )
  expect sender("{headers}\n\n") is none
}
