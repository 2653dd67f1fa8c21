test "a mail is named by its headers, which can't forge a line of the report" {
  headers = "From: Ops <ops@registry.example>\nSubject: =?utf-8?Q?a=0Ab?=\nMessage-ID: <1@x>\n\n"
  expect "{origin(3, headers)}"
    == `mail 3 from "Ops <ops@registry.example>" subject "a\x0ab" id "<1@x>"`
  expect "{origin(4, "")}" == "mail 4"
}

test "a mail's date is read, and shown as it was written" {
  dated = origin(1, "Date: Thu, 7 Jan 2027 06:00:00 +0100\nMessage-ID: <1@x>\n\n")
  expect "{dated}" == `mail 1 date "Thu, 7 Jan 2027 06:00:00 +0100" id "<1@x>"`
}
