# Reviews

## 2027-01-07, at 5aea5a7
Two bugs, both on unusual input. Nothing that I tried damaged a store, or rebuilt a wrong snapshot.

### What I tried
All of it was on the built program.
- 21,000 random runs against a model written from README.md and NOTES.md, with wrapping and opposite
  serials, copies, shuffled mail, changing policies, `--accept` and `--new-only`. None differed.
- 300 `--new-only` trials with up to three runs at once, 253 of them with a run killed midway. Every
  report was made, and the store ended the same. Also a mailbox rewritten or replaced during a run,
  stored files cut short at 367 places, links, and closed or full output.
- About 45 MIME layouts and encodings, 35 From headers, 17 policies, 10 forms of separator line, and
  very long, refolded or binary headers.
- Two million records, a record of 100 MB, 9,000 snapshots in one mail, and 20,000 held mails.

### Bugs
**1. A good snapshot's mail can vanish into the mail before it, and the run exits with 0.**

    mail() {
      printf 'From %s\nMessage-ID: <%s@r>\nContent-Type: multipart/mixed; boundary=B%s\n\n' "$2" $1 $1
      printf -- '--B%s\nContent-Disposition: attachment\n\n' $1
      printf 'serial %s\na 1\nend of snapshot\n--B%s--\n\n' $1 $1
    }
    usual='ops@r Thu Jan  7 00:00:00 2027'

    # a: a delivery was cut in mid-line, and the next mail was appended
    mail 1 "$usual" | head -c -20 > a; journaler ingest db-a a --new-only
    mail 2 "$usual" >> a;              journaler ingest db-a a --new-only

    # b: the second mail's separator has no date
    { mail 1 "$usual"; mail 2 MAILER-DAEMON; } > b; journaler ingest db-b b

- Right: serial 2 is stored, or the run reports new trouble and fails. README.md has mail stored,
  refused, held or listed, and gives only a Content-Length as able to hide one. A snapshot that's
  missed without warning can't be journaled once the next is stored.
- Seen in a: the last run prints only `0 stored, 0 duplicate, 0 refused, 1 known`, and exits with 0. A
  plain run refuses mail 1, but never names mail 2. If the cut mail was only text, a plain run exits
  with 0 too.
- Seen in b: `1 stored, 0 duplicate, 0 refused`, exit 0, and no word of mail 2. Python's `mailbox`
  reads that line as a separator, and writes one like it after `set_from`. As a mailbox's first line,
  the program itself rejects it with 2. `From root` and a two-digit year do the same.

**2. Holding a long backlog takes minutes, if it's newest first and each snapshot was mailed twice.**
- Input: `max-delete 10%`, with serial 1 (`a 1`, `b 1`) stored. Then a mailbox of 2.5 MB that has
  serials 10001 down to 2, each with just `a 1`, and each in two mails with different Message-IDs.
- Right: about a second. The same mail oldest first takes 0.5 s, and 20,000 single mails newest first
  take 0.4 s. README.md gave 4 seconds for 30,000 held mails.
- Seen: 109 s, with the store locked. 4,000 mails take 1 s, and 8,000 take 8 s, or 4 s if shuffled. The
  answer is right, and the next run is fast. It takes years of mail, or a hostile sender, to get there.

### For the owner to decide
I saw each of these. All but the first are in README.md or NOTES.md, and look deliberate.
- `max-delete` applies to each step alone, and only to keys. At 10%, one run took the mirror from
  1,000 records to 15, with nothing held. At 0%, a snapshot that had lost every value was stored.
- If `--accept` can't write its journal, a corrected snapshot with the same serial that's new in that
  run stays refused, though the accepted one is still only held. NOTES.md allows it, despite rule 10.
- If a list's copy of a mail, with another From, comes first, the registry's own copy is held as having
  "an unlisted sender".
- With `--new-only`, a second cut snapshot under the same Message-ID and Date is never reported. Nor is
  trouble whose first report went to /dev/null.
- Emptying STORE/held isn't noticed, and a held jump was then stored once it came within the limit.
- On a first run, a stray empty serial 1 became the base copy, and the real serial 5000 was held.
- These were settled in an earlier ticket, and still exit with 0: a mid-line cut with a snapshot
  appended, an unreadable snapshot beside a good one, a snapshot in an unnamed text part, a
  Content-Length that hides a mail, `>From ` losing its `>`, and a serial far ahead with no policy.

### Where NOTES.md is out of date
- Rule 8 says that a run never exits with 0 while a mail has an attachment and no snapshot. A
  `--new-only` run does once that's known, as its ticket asks.
- It says that `ingest` exits with 101 if standard output can't be written. With a held mail and
  `> /dev/full`, it exits with 4, and doesn't say that the output was lost.
