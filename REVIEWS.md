# Reviews

## 2027-01-07, at 5aea5a7
Two bugs, both on unusual input. Nothing that I tried damaged a store, or rebuilt a wrong snapshot.

### What I tried
All of it was on the built program.
- 21,000 random runs against a model written from README.md and NOTES.md, with wrapping and opposite
  serials, copies, shuffled mail, changing policies, `--accept` and `--new-only`. None differed.
- 300 `--new-only` trials with up to three runs at once, 253 of them with a run killed midway. Every
  report was made, and the store ended the same. Also a mailbox rewritten or replaced during a run,
  stored files cut short at 367 places, links, and closed or full output.
- About 45 MIME layouts and encodings, 35 From headers, 17 policies, 10 forms of separator line, and
  very long, refolded or binary headers.
- Two million records, a record of 100 MB, 9,000 snapshots in one mail, and 20,000 held mails.

### Bugs
**1. A good snapshot's mail can vanish into the mail before it, and the run exits with 0.**

    mail() {
      printf 'From %s\nMessage-ID: <%s@r>\nContent-Type: multipart/mixed; boundary=B%s\n\n' "$2" $1 $1
      printf -- '--B%s\nContent-Disposition: attachment\n\n' $1
      printf 'serial %s\na 1\nend of snapshot\n--B%s--\n\n' $1 $1
    }
    usual='ops@r Thu Jan  7 00:00:00 2027'

    # a: a delivery was cut in mid-line, and the next mail was appended
    mail 1 "$usual" | head -c -20 > a; journaler ingest db-a a --new-only
    mail 2 "$usual" >> a;              journaler ingest db-a a --new-only

    # b: the second mail's separator has no date
    { mail 1 "$usual"; mail 2 MAILER-DAEMON; } > b; journaler ingest db-b b

- Right: serial 2 is stored, or the run reports new trouble and fails. README.md has mail stored,
  refused, held or listed, and gives only a Content-Length as able to hide one. A snapshot that's
  missed without warning can't be journaled once the next is stored.
- Seen in a: the last run prints only `0 stored, 0 duplicate, 0 refused, 1 known`, and exits with 0. A
  plain run refuses mail 1, but never names mail 2. If the cut mail was only text, a plain run exits
  with 0 too.
- Seen in b: `1 stored, 0 duplicate, 0 refused`, exit 0, and no word of mail 2. Python's `mailbox`
  reads that line as a separator, and writes one like it after `set_from`. As a mailbox's first line,
  the program itself rejects it with 2. `From root` and a two-digit year do the same.

**2. Holding a long backlog takes minutes, if it's newest first and each snapshot was mailed twice.**
- Input: `max-delete 10%`, with serial 1 (`a 1`, `b 1`) stored. Then a mailbox of 2.5 MB that has
  serials 10001 down to 2, each with just `a 1`, and each in two mails with different Message-IDs.
- Right: about a second. The same mail oldest first takes 0.5 s, and 20,000 single mails newest first
  take 0.4 s. README.md gave 4 seconds for 30,000 held mails.
- Seen: 109 s, with the store locked. 4,000 mails take 1 s, and 8,000 take 8 s, or 4 s if shuffled. The
  answer is right, and the next run is fast. It takes years of mail, or a hostile sender, to get there.

### For the owner to decide
I saw each of these. All but the first are in README.md or NOTES.md, and look deliberate.
- `max-delete` applies to each step alone, and only to keys. At 10%, one run took the mirror from
  1,000 records to 15, with nothing held. At 0%, a snapshot that had lost every value was stored.
- If `--accept` can't write its journal, a corrected snapshot with the same serial that's new in that
  run stays refused, though the accepted one is still only held. NOTES.md allows it, despite rule 10.
- If a list's copy of a mail, with another From, comes first, the registry's own copy is held as having
  "an unlisted sender".
- With `--new-only`, a second cut snapshot under the same Message-ID and Date is never reported. Nor is
  trouble whose first report went to /dev/null.
- Emptying STORE/held isn't noticed, and a held jump was then stored once it came within the limit.
- On a first run, a stray empty serial 1 became the base copy, and the real serial 5000 was held.
- These were settled in an earlier ticket, and still exit with 0: a mid-line cut with a snapshot
  appended, an unreadable snapshot beside a good one, a snapshot in an unnamed text part, a
  Content-Length that hides a mail, `>From ` losing its `>`, and a serial far ahead with no policy.

### Where NOTES.md is out of date
- Rule 8 says that a run never exits with 0 while a mail has an attachment and no snapshot. A
  `--new-only` run does once that's known, as its ticket asks.
- It says that `ingest` exits with 101 if standard output can't be written. With a held mail and
  `> /dev/full`, it exits with 4, and doesn't say that the output was lost.

## 2027-01-07, a second review, at 81c9d7c
Four bugs, none in an ordinary run over ordinary mail. The code hasn't changed since the review above,
so its two bugs still stand. No wrong snapshot was ever rebuilt.

### What I tried
All of it was on the built program, and I left out what the review above covers.
- Hostile mail: 60 pathological From and Subject headers of up to 900 KB, and floods of parameters,
  stray lines, uuencoded files and false Content-Lengths.
- About 60 more mail layouts, with uuencode, charsets, odd dispositions, doubled headers and flags.
- A run that fails and is followed by a changed mailbox or policy, a store replaced during a run,
  signals, closed streams, 25 spellings of the store's path, and 16 odd command lines.
- 300 histories of records made of NULs, Unicode blanks and the journal's own words. All rebuilt exactly.
- 2,000 snapshots of 50,000 records, across the wrap: 53 s to store, and 9 s to verify. Also 4,000
  snapshots in one mail, half of them held, in three orders.

### Bugs
The inputs use these:

    mail() {  # ID SERIAL, with the records on standard input
      printf 'From ops@r Thu Jan  7 00:00:00 2027\nFrom: ops@r\nMessage-ID: <%s@r>\n' $1
      printf 'Content-Disposition: attachment\n\nserial %s\n' $2; cat; printf 'end of snapshot\n\n'
    }
    echo 'a 1' | mail first 1 > first
    seq 2000000 | mail big 2 > big
    echo 'a 2' | mail good 2 > good

**1. One small mail from a stranger uses up the memory, and then no run stores anything.**

    junk() {
      printf 'From eve@x Thu Jan  7 00:00:00 2027\nFrom: eve@x\n'
      printf 'X-Pad: %092d\n' $(seq 900); echo
      printf 'begin 644 x\n#86)C\n`\nend\nt\n%.0s' $(seq $1); echo
    }
    mkdir db-1; echo 'sender ops@r' > db-1/policy
    { cat first; junk 200000; } > m1
    (ulimit -d 8000000; journaler ingest db-1 m1)  # Keep the limit, or it may take all the memory.

- Right: serial 1 is stored, and the junk is refused. README.md says that bad mail "doesn't hold up the
  rest". Without the 90 KB of X-Pad, `junk 40000` takes 43 MB and 0.1 s.
- Seen: the mailbox is 5 MB, and each run ends at the 8 GB limit with `The program ran out of memory`
  and exit 102. Nothing is stored, and the mail isn't named. The policy and `--new-only` don't help.
  `junk 20000` is 610 KB and takes 3.7 GB, so this one would need about 37 GB. It takes a hostile
  sender, but anyone who can mail the mailbox will do.

**2. After a failed run, a good snapshot stays refused for clashing with one that was never stored.**

    # a: the wrong mail is removed while a run is reading it
    journaler ingest db-a first; cat big good > a
    journaler ingest db-a a 2>&1 | { read line; cat good > a; cat; }
    journaler ingest db-a a

    # b: the journal can't be written, as on a full disk, and then a policy holds the wrong mail
    journaler ingest db-b first; cat big good > b
    (trap '' XFSZ; ulimit -f 100; journaler ingest db-b b 2>&1) | cat
    echo 'max-delete 10%' > db-b/policy; journaler ingest db-b b

- Right: the last run of each stores `good`. For a, NOTES.md says "Run it again, and disregard any mail
  that it reported as refused". For b, rule 10 says that a held snapshot never gets another refused.
- Seen: the second run of each exits with 2. In a, it says that the mailbox was rewritten or is busy,
  by the timing. Later runs say `as before, serial 2 has already been used for different records`,
  though the store has only serial 1. In b, the same run lists `big` as held. Deleting the line from
  STORE/refused is the way out, until a newer snapshot is stored. The review above saw this after a
  failed `--accept`, which NOTES.md allows. These two have no `--accept`.

**3. If the store is replaced during a run, that run damages the new one, and exits with 0.**

    cat first good > old; journaler ingest db old
    seq 2000000 | mail three 3 > three; echo 'a 4' | mail four 4 > four
    journaler ingest db three & sleep 0.3
    mv db db.old; journaler ingest db four; wait  # Start afresh, while a scheduled run is busy.
    journaler verify db

- Right: serial 3 goes into the store that its run opened, or that run fails. Rule 7 says that a second
  run at the same time never damages what's stored.
- Seen: both runs say that they stored their snapshot, and exit with 0. But `db` has `base` and
  `journal-000002`, so `ingest`, `rebuild` and `verify` exit with 3 until that journal is removed by
  hand. Neither store can rebuild serial 3.

**4. `ingest` rejects a store whose path ends in `/.`.** This one is minor.
- Input: `journaler ingest db.old/. first`, with the store from bug 3.
- Right: the same as for `db.old`. `verify db.old/.` works, and so does `ingest` with `.` or `db.old/./`.
- Seen: exit 2, with `the path or the operation is invalid`.

### For the owner to decide
- With `--accept A --accept B`, only B counts, and the command line isn't rejected. Serial 9 was stored
  and serial 5 was listed as still held, but by then it was too late to accept 5.
- A mail that's marked as deleted, but is still in the file, is read like any other. With
  `X-Mozilla-Status: 0009` or `X-Status: D`, its snapshot was stored. README.md says to "remove the
  mail", and a mail program may not do that until the folder is compacted.
- An attachment's charset is disregarded. One in ISO-2022-JP was stored with its escape codes in place
  of its letters, since those bytes are also valid UTF-8.
- A uuencoded snapshot in the mail's text is stored. But if a relay recodes that text as Base64 or
  quoted-printable, or it's from `uuencode -m`, the mail is listed as ignored, with exit 0. So is a
  multipart mail that has `Content-Type: text/plain` before its real Content-Type.
- If every mail's Content-Length runs past the end of the mailbox, storing 8,000 snapshots takes 83 s
  in place of 8 s. I know of no mail program that writes those.
