// Mail that's damaged, has a malformed snapshot, or has attachments but no snapshot.
import server/scenarios { CommandResult, read_file, run_command }
import ../helpers/commands { ingest_mail, with_tool }
import ../helpers/expected {
  bad_encoding, cut_short, ignored, named, no_snapshot, printed, refused, start_or_end, stored,
}
import ../helpers/sample_mail {
  attachment, entry, in_mailbox, message, multipart, snapshot, typed_attachment,
}

test "bad mail doesn't hold up the rest" with scenarios {
  with_tool(() => {
    result = ingest_mail([
      in_mailbox("Subject: hello\n\nNo files today.\n"),
      in_mailbox(message("short", "serial 3\nx 1\n")),
      in_mailbox(multipart("garbled", [attachment("base64", "c2Vy!aWFs")])),
      in_mailbox(multipart("two", [2, 1].map(serial => attachment("7bit", snapshot(serial, ""))))),
    ])
    expect result == CommandResult {
      exit_code: 1,
      stdout: ignored("mail 1 subject hello")
        + stored(1, 0, named(4, "two"))
        + stored(2, 1, named(4, "two"))
        + "2 stored, 0 duplicate, 2 refused\n",
      stderr: refused(named(2, "short"), cut_short) + refused(named(3, "garbled"), bad_encoding),
    }
  })
}

test "a mail that was still being delivered is stored by the next run" with scenarios {
  with_tool(() => {
    whole = entry("a", 1, "x 1")
    expect ingest_mail([whole[..whole.size - 20]]).exit_code == 1
    expect ingest_mail([whole]).exit_code == 0
    expect run_command("rebuild db") == printed(1, "x 1")
  })
}

test "a cut snapshot is refused, even with another appended" with scenarios {
  with_tool(() => {
    appended = in_mailbox(message("b", "serial 2\na 1\n{snapshot(3, "z 1")}"))
    expect ingest_mail([entry("a", 1, "a 1;b 1;c 1"), appended]) == CommandResult {
      exit_code: 1,
      stdout: stored(1, 0, named(1, "a")) + "1 stored, 0 duplicate, 1 refused\n",
      stderr: refused(named(2, "b"), start_or_end(3)),
    }
  })
}

test "a record may resemble a first or last line, but not pass for one" with scenarios {
  with_tool(() => {
    _ = ingest_mail([entry("a", 1, "a 1;b 1;c 1")])
    result = ingest_mail([
      entry("b", 4, "a 1;end of snapshot x"),
      in_mailbox(message("c", "serial 5\n\u{feff}serial 006\r\na 1\r\nend of snapshot\r\n")),
      entry("d", 7, "serial none"),
      entry("e", 8, "serial 12 x;end of life"),
    ])
    expect result == CommandResult {
      exit_code: 1,
      stdout: stored(7, 1, named(3, "d"))
        + stored(8, 2, named(4, "e"))
        + "2 stored, 0 duplicate, 2 refused\n",
      stderr: refused(named(1, "b"), start_or_end(3)) + refused(named(2, "c"), start_or_end(2)),
    }

    expect run_command("rebuild db") == printed(8, "end of life;serial 12 x")
  })
}

test "a gzipped snapshot is refused on each run, and holds up nothing" with scenarios {
  with_tool(() => {
    gzipped = "H4sIAAAAAAACAytOLcpMzFEw4koE4tS8FIX8NIXivMSC4oz8Ei4Au7oDfB0AAAA="
    part = "Content-Type: application/gzip\n{attachment("base64", gzipped)}"
    entries = [entry("a", 1, "a 1"), in_mailbox(multipart("gz", [part])), entry("c", 3, "a 3")]
    first = ingest_mail(entries)
    expect first == CommandResult {
      exit_code: 1,
      stdout: stored(1, 0, named(1, "a"))
        + stored(3, 1, named(3, "c"))
        + "2 stored, 0 duplicate, 1 refused\n",
      stderr: refused(named(2, "gz"), no_snapshot),
    }

    expect read_file("db/refused") is none
    expect ingest_mail(entries)
      == CommandResult { ..first, stdout: "0 stored, 2 duplicate, 1 refused\n" }
  })
}

test "a mail with attachments but no snapshot is refused once" with scenarios {
  with_tool(() => {
    file = snapshot(2, "a 2")
    utf16 = concat([[u8(0xff), 0xfe], file.bytes.flat_map(c => concat([[c, 0]]))])
    others = [
      typed_attachment("application/pdf", "%PDF-1.4\n"),
      typed_attachment("image/png", "PNG"),
    ]
    mails = [
      "X-IMAP: 1 2\n{message("empty", "")}",
      multipart("cut", [attachment("7bit", "ser")] + others),
      multipart("wide", [typed_attachment("application/octet-stream", utf16)]),
      message("blank", "\n{file}"),
      multipart("fwd", ["Content-Type: message/rfc822\n\n{attachment("7bit", file)}"]),
    ]
    names = ["empty", "cut", "wide", "blank", "fwd"]
    expect ingest_mail(mails.map(text => in_mailbox(text))) == CommandResult {
      exit_code: 1,
      stdout: "0 stored, 0 duplicate, 5 refused\n",
      stderr: List.filled_by(5, at => refused(named(at + 1, names[at]), no_snapshot)).join(""),
    }
  })
}

test "pictures, signatures and the files beside a snapshot aren't refused" with scenarios {
  with_tool(() => {
    picture = typed_attachment("image/png", "PNG")
    signature = typed_attachment("application/pgp-signature", "-----BEGIN PGP SIGNATURE-----\n")
    document = typed_attachment("application/pdf", "%PDF-1.4\n")
    mails = [
      multipart("news", [picture, signature]),
      "Subject: hello\n\nNo files today.\n",
      multipart("good", [document, attachment("7bit", snapshot(1, "a 1")), picture]),
    ]
    expect ingest_mail(mails.map(text => in_mailbox(text))) == CommandResult {
      stdout: ignored(named(1, "news"))
        + ignored("mail 2 subject hello")
        + stored(1, 0, named(3, "good"))
        + "1 stored, 0 duplicate, 0 refused\n",
    }
  })
}

// What a sender may call a file, and whether that makes it a picture or a signature.
table Label      | content_type: Str                             | is_harmless: Bool {
  text           | "text/plain; name=image/png"                  | false
  binary         | "application/octet-stream"                    | false
  gzip           | "application/gzip"                            | false
  forwarded      | "message/rfc822"                              | false
  encrypted      | "application/pkcs7-mime"                      | false
  longer_type    | "imagery/png"                                 | false
  longer_subtype | "application/pgp-signatures"                  | false
  png            | "image/png"                                   | true
  svg            | "IMAGE/svg+xml; name=logo"                    | true
  pgp            | "application/pgp-signature"                   | true
  pkcs7          | "Application/PKCS7-Signature; name=smime.p7s" | true
  old_pkcs7      | "application/x-pkcs7-signature"               | true
}

test "a file's type alone decides whether it's harmless" with scenarios {
  label = each(Label.all)
  with_tool(() => {
    result = ingest_mail([in_mailbox(multipart("m", [typed_attachment(label.content_type, "?")]))])
    expect result.exit_code == if label.is_harmless { 0 } else { 1 }
  })
}

type Content = good | malformed | other(OtherBytes)
type OtherBytes = List<u8> where not it.contains("serial ")

// Where a mail has its files. Only one file can be the whole mail.
type Shape = side_by_side | nested | whole_mail

fn mail_with(parts: [Text], shape: Shape) -> Text {
  match shape {
    :whole_mail if parts.size == 1 => "Message-ID: <m@registry.example>\n{parts[0]}"
    :nested => multipart("m", [
      multipart("inner", parts).replace("=cut\n", "=in\n").replace("--cut", "--in"),
    ])
    else => multipart("m", parts)
  }
}

test "a mail with no snapshot only passes if it has just pictures and signatures" (
  files: List<(Label, Content)>,
  shape: Shape,
  is_marked: Bool,
) with scenarios {
  with_tool(() => {
    parts = List.filled_by(files.size, serial => {
      (label, content) = files[serial]
      match content {
        :good => typed_attachment(label.content_type, snapshot(serial, ""))
        :malformed => typed_attachment(label.content_type, "serial {serial}\n")
        :other(bytes) => typed_attachment(label.content_type, bytes)
      }
    })

    header = if is_marked { "X-IMAP: 1 2\n" } else { "" }
    result = ingest_mail([in_mailbox(header + mail_with(parts, shape))])

    good = files.count(file => file.1 is :good)
    malformed = files.count(file => file.1 is :malformed)
    if good + malformed == 0 and files.any(file => not file.0.is_harmless) {
      expect result == CommandResult {
        exit_code: 1,
        stdout: "0 stored, 0 duplicate, 1 refused\n",
        stderr: refused(named(1, "m"), no_snapshot),
      }

      for _ in 0..2 { expect run_command("ingest db mail --new-only") == result }
    } else {
      expect result.exit_code == min(malformed, 1)
      expect result.stdout.ends_with("{good} stored, 0 duplicate, {malformed} refused\n")
    }
  })
}
