import codec
import ./helpers/sample_mail {
  attachment, message, multipart, snapshot, typed_attachment, uuencoded_snapshot,
}

fn found(text: Str) -> List<Text> { snapshot_files(text).map(file => file.utf8_lossy()) }

test "a snapshot is decoded from each transfer encoding" {
  file = snapshot(1, "café a=b")
  quoted = "serial 1\ncaf=C3=A9 a=\n=3Db\nend of snapshot\n"
  expect found(message("m", file)) == [file]
  expect found(multipart("m", [attachment("8bit", file)])) == [file]
  expect found(multipart("m", [attachment("quoted-printable", quoted)])) == [file]
}

test "a snapshot may be the whole mail, or begin with a byte order mark" {
  file = snapshot(1, "a 1")
  expect found(attachment("7bit", file)) == [file]
  expect found(message("m", "\u{feff}{file}")) == ["\u{feff}{file}"]
}

test "a mail may have several snapshots among other files" {
  files = [snapshot(2, "a 1"), "-----BEGIN PGP SIGNATURE-----", snapshot(1, "")]
  expect found(multipart("m", files.map(file => attachment("7bit", file)))) == [files[0], files[2]]
}

test "a mail's lines may end in CR LF, and its text may quote a header" {
  parts = [
    "\nContent-Type: text/plain",
    attachment("7bit", "other"),
    attachment("7bit", "serial 1"),
  ]
  expect found(multipart("m", parts).replace("\n", each("\n", "\r\n"))) == ["serial 1"]
}

test "a mail may have a thousand snapshots" {
  files = List.filled_by(1_000, serial => snapshot(serial, ""))
  expect found(multipart("m", files.map(file => attachment("7bit", file)))) == files
}

test "a snapshot in the mail's own text, or in a bounced mail, isn't read" {
  file = snapshot(1, "a 1")
  bounced = "Content-Type: message/rfc822\n\n{attachment("7bit", file)}"
  expect found("Subject: hello\n\n{file}").is_empty()
  expect found(multipart("m", [bounced])) fails Unreadable.only_other_files
}

test "an attachment's charset is disregarded" {
  file = snapshot(1, "a \u{1b}$B$\"\u{1b}(B")
  expect found(typed_attachment("text/plain; charset=ISO-2022-JP", file)) == [file]
}

test "a uuencoded snapshot is read from the mail's text, unless that's in Base64" {
  expect found("\n{uuencoded_snapshot}") == [snapshot(2, "")]
  expect found("Content-Transfer-Encoding: base64\n\n{codec.base64(uuencoded_snapshot)}").is_empty()
}

test "a multipart mail whose first Content-Type is text/plain passes for text" {
  expect found("Content-Type: text/plain\n{message("m", snapshot(1, "a 1"))}").is_empty()
}

test "a damaged mail fails" {
  whole = message("m", snapshot(1, "a 1"))
  expect found(whole.trim_suffix("--cut--\n")) fails Unreadable.bad_structure(
    :missing_final_boundary
  )
  expect found(multipart("m", [attachment("base64", "c2Vy!aWFs")])) fails Unreadable.bad_encoding(
    :damaged
  )
}

test "a mail that's cut short never gives part of a snapshot, even one that looks closed" {
  file = snapshot(1, "a 1;end of snapshots;z 2")
  whole = multipart("m", [each(attachment("7bit", file), attachment("base64", codec.base64(file)))])
  for size in 0..whole.size {
    files = found(whole[..size]) catch _ { continue }
    expect files.is_empty() or files == [file]
  }
}

test "a badly wrapped header doesn't lose the snapshot" {
  file = snapshot(1, "a 1")
  expect found("Subject: a long\nsubject\n{message("m", file)}") == [file]
}

test "a badly wrapped header that hides a snapshot is damage" {
  file = snapshot(1, "a 1")
  wrapped = "Content-Disposition: attachment; filename=\"long\nname.txt\"\n\n{file}"
  expect found(multipart("m", [wrapped])) fails Unreadable.bad_structure(:stray_line)
  expect found("stray\n{message("m", file)}") fails Unreadable.bad_structure(:stray_line)
}

test "of two damaged attachments, the first gives the reason" {
  wrapped = "Content-Disposition: attachment; filename=\"long\nname.txt\"\n\n{snapshot(1, "")}"
  garbled = attachment("base64", "c2Vy!aWFs")
  expect found(multipart("m", [wrapped, garbled])) fails Unreadable.bad_structure(:stray_line)
  expect found(multipart("m", [garbled, wrapped])) fails Unreadable.bad_encoding(:damaged)
}

test "wherever a header has a stray line, every snapshot is found or the mail is damaged" {
  files = [snapshot(1, "a 1"), snapshot(2, "a 2")]
  parts = [
    attachment("base64", codec.base64(files[0])),
    attachment("7bit", files[0]),
    "Content-Disposition: attachment\n\n{files[0]}",
    "Content-Type: application/octet-stream\n\n{files[0]}",
  ]
  part = parts[each(0..parts.size)]
  (whole, count) = each(
    (part, 1),
    (multipart("m", [part]), 1),
    (multipart("m", [part, attachment("7bit", files[1])]), 2),
  )

  stray = each("stray\n", "two stray\nlines\n")
  var is_in_header = true, at = 0
  for line in whole.lines() {
    if is_in_header {
      outcome = found(whole[..at] + stray + whole[at..]) catch e {
        expect e is not :only_other_files
        files[..count].list()
      }

      expect outcome == files[..count]
    }

    is_in_header = line == "--cut" or (is_in_header and not line.is_empty())
    at += line.size + 1
  }
}

test "a stray line that can't be hiding a snapshot isn't damage" {
  file = snapshot(1, "a 1")
  expect found("Subject: hello\nNo files today.\n").is_empty()
  expect found(multipart("m", [
    "Content-Disposition: attachment",
  ])) fails Unreadable.only_other_files
  expect found(multipart("m", ["A note with no header.", attachment("7bit", file)])) == [file]
}
