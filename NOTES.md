# Notes

## Open questions
None.

## Rules that must always hold
1. A serial is newer than another exactly when it's ahead by more than 0 and less than 2^31, modulo
   2^32. Serials exactly 2^31 apart are refused as ambiguous.
2. Applying a journal to the snapshot before it gives the next snapshot, record for record.
3. Every stored snapshot is newer than the one before it. One that goes backwards is refused, its
   mail is named, and it never changes the base copy or a journal.
4. Running over the same mail again stores nothing more.
5. A snapshot that was cut short is never taken for one whose records were deleted. No acceptable
   snapshot, cut after any line before its closing one, is accepted, even with a whole snapshot
   appended. The one exception is a text that's cut in mid-line and has another appended.
6. A rebuilt snapshot that doesn't match the original is never passed off as good.
7. A crash, a full disk or a second run at the same time never damages what's stored.
8. No run exits with 0 while a mail is damaged, or has an attachment, other than a picture or a
   signature, and no snapshot. That includes a `--new-only` run.
9. No snapshot is stored against the policy, unless that very snapshot was accepted.
10. A held snapshot never changes the base copy or a journal, and never gets another snapshot refused.
11. Without `--accept`, a held mail is never stored, even after a crash.
12. `--new-only` makes no difference to which snapshots are stored, refused or held.
13. No refusal or hold is left out until a `--new-only` run has really reported it, even after a crash.
14. A run that exits with 2 or 3, or doesn't have `--new-only`, makes nothing known.
15. No mail stays refused on account of a snapshot that was never stored. A refusal that rests on a
    stored snapshot lasts, even after a crash.
16. A run never writes to any store but the one that it read.

## Other rules
STORE stands for the store's folder.

### Order
- Snapshots that one run finds together are put in order, and "already applied" means stored by an
  earlier run. So 5, 7, 6 in one run stores all three, but 6 is refused if an earlier run stored 7.
- Large jumps count as they arrive, just as if each had a run of its own. So with 100 stored,
  2147483708 and then 50 are both stored, though 50 alone would be refused. Whether a serial is
  ambiguous or already used goes by the snapshot that it would follow.
- A snapshot with the same serial and records as any stored one is a duplicate, even once the serial
  has come around again. So after 7, 1500000000, 3000000000 and the same 7 again, the mirror stays at
  3000000000, and refuses 1000000000.
- If a mailbox has two different snapshots with one serial, the one that arrived first is stored, and
  the other is refused.

### Snapshots
- Any attachment that begins with `serial ` is taken for a snapshot, whatever its type. The order of
  its records, CR LF line endings and blank lines after the first line make no difference.
- A snapshot in the mail is malformed if one of its records would be accepted as a first line, such as
  `serial 3`, or begins with `end of snapshot`, since such a record could hide a cut. `serial none`,
  `serial 12 x` and `end of life` are fine. A store that already holds such a snapshot still works, but
  its mail is refused, and isn't a duplicate.
- Of a snapshot's bad lines, only the first is reported.

### Reading the mail
- The mailbox has to be a file, and not a pipe, since it's read more than once. It's never changed,
  or locked. Mail may arrive during a run, but a run that finds the mailbox rewritten under it stops
  and exits with 2. Run it again, and disregard any mail that it reported as refused.
- A mailbox's first message isn't counted or listed if it has an X-IMAP header and would otherwise
  be ignored, since that's where a mail program keeps its own data.
- An attachment is any part that has a file name, is marked as one, or isn't the mail's own plain or
  HTML text, so a calendar invitation is one. A multipart is judged by its parts alone.
- Only its Content-Type makes an attachment a picture (`image/*`) or a signature. The signatures are
  `application/pgp-signature`, `application/pkcs7-signature` and `application/x-pkcs7-signature`.
- A damaged mail, one with attachments but no snapshot, and a malformed snapshot are tried again on
  each run, and aren't put in STORE/refused. The first two count once, however many files they have.
- A mail seems to contain another if a line below its header begins `From `, or ends in a whole
  separator, and the next line begins with a header's name and a colon. Nothing in it is then stored.
  - A line that begins with `>` in the mailbox doesn't count.
  - A whole separator is `From `, a one-word sender, and a date with a time and a year, in any form that
    the mailbox's own separators may have. No lower-case word or punctuation may follow.
  - A header's name is any printable ASCII with no blank, so a line that begins `https:` has one.
- A mail `has too many files for the size of its header` if either of these is over 20,000,000 bytes:
  - The header of a plain text, counted once for each line of that text that begins `begin `, as a
    uuencoded file does. A header counts as at least 200 bytes, so there can be 100,000 such lines.
  - The values of From, Subject, Date and Message-ID, counted once for each snapshot.
- A badly wrapped header is put up with, unless it cuts off a part's header so that a snapshot could
  be missed. Then the mail is refused as damaged.

### Refusals
- A refused or held mail is recognized by its Message-ID, its Date and its snapshot. A mail with
  neither header can't be told from a later one with the same snapshot. Copies of one mail are judged
  as the first of them is, even if their From headers differ.
- If a refusal rests on a snapshot that its own run was to store, its line in STORE/refused names that
  snapshot. The mail is judged afresh if the store doesn't have it, as when the run failed or the
  journal was deleted. A line that names none stands, as those from earlier versions do.

### The policy
- Only `ingest` reads the policy, and it doesn't apply to duplicates, earlier refusals or mail with no
  readable snapshot. Given a wrong line, `ingest` changes nothing, and exits with 2.
- `max-jump` is a whole number from 1 to 2147483647, `max-delete` is one from 0% to 100%, and neither
  may repeat. A sender is one bare address, so `sender <ops@r>` is wrong. Any blanks may surround the
  words of a setting. Blank lines, and those whose first character is `#`, are skipped.
- If senders are listed, a snapshot is held unless its mail has one From header, with one address,
  which is listed. It's held, and not refused, even if its serial goes backwards.
- ASCII case and display names are disregarded in From. What comes before the `<` is a display name, so
  `eve@x <ops@r>` is from ops@r. An address after the first `<…>` is a second one, even with no comma.
- The snapshots whose senders pass are put in order, and each but the base copy is measured against the
  one that would be stored just before it. The jump is the forward distance, modulo 2^32. Deletions are
  the share of that snapshot's keys that are gone, unrounded. Exactly reaching a limit passes.
- The first that's over a limit is held, and the others are ordered and judged as if it had never
  come, and so on. So a corrected snapshot with the same serial is stored.

### Holds
- Held snapshots are listed after the stored ones, with the first reason that applies: `has an unlisted
  sender`, `jumps 4990 from 10` or `deletes 1 of 1 records`, which always says `records`. Later runs
  give the same reason. One whose snapshot is stored from another mail becomes a duplicate.
- `preview` and `--accept` need a snapshot that's in the mailbox and still held from an earlier run,
  whether or not it's known. Otherwise they change nothing, and exit with 2.
- `preview` prints the snapshot itself if nothing is stored, and exits with 2 if the serial isn't newer.
- `--accept` lasts for one run, and goes by the first held mail that has the snapshot. Held mail that
  comes before that in the mailbox stays held. If the rules for serials refuse it, it's refused and no
  longer held, and the held snapshots after it are still judged afresh.
- For the sake of rule 11, a mail stays in STORE/held until it's refused on account of a snapshot that
  an earlier run stored. Being stored, or refused on account of an `--accept` run's own snapshot, only
  hides its hold. So it's held again if that run is interrupted, or if its journal or its refusal's
  line is deleted. Accept the first such mail. Unlike a refusal, a hold doesn't lapse if the snapshot
  that it was measured against was never stored.

### Known trouble
- Trouble is known if an earlier `--new-only` run on this store reported it, for the same mail and the
  same reason. STORE/known has the line that reported it, so delete that, or the file, to be told again.
- The mail is recognized by its Message-ID and Date, wherever it is in the mailbox. A blank one counts
  as missing, and with neither, the mail is never known.
- The words `as before` are no part of a reason, and a held snapshot's digest is. A held mail that's
  later refused is new trouble.
- A mail that's damaged, or has attachments but no snapshot, is reported even if STORE/known lists it.
- Trouble becomes known at the very end of a run, after the totals are printed. So after a crash, you
  may be told twice.
- Only earlier runs make trouble known. So copies of a mail that arrive together are each reported, and
  each copy that's later left out counts as one known report.
- What's known stays known, even if its mail leaves the mailbox, or has had another reason since.
- A refusal that can't be written to standard error doesn't become known. If any standard output is
  lost, nothing in that run does.

### The store
- The store is a folder of text files. The first line of `base` and of each journal has the serial and
  the SHA-256 of the snapshot that was in the mail, in the form that `rebuild` prints, which is sorted
  by key. The rest is that snapshot, or its journal in the form that `preview` prints.
- A run keeps to the folder that it opened. If the store is moved aside meanwhile, the run finishes in
  the one that was moved. If it's deleted, the run can save nothing more.
- STORE/policy, STORE/refused, STORE/held and STORE/known can't be symbolic links, and each line of the
  last three has to be blank, or a key and a reason. If one breaks that or can't be read, a command
  that needs it changes nothing, and exits with 2. `ingest` needs the first three, and `preview` needs
  STORE/refused and STORE/held. For STORE/known, `--new-only` only warns, reports everything and leaves
  the file alone, and it only warns if it can't save it. The exit code still goes by the counts, for
  the sake of rules 12 and 14.
- The base copy or a journal may be a symbolic link, if it leads straight to a file below STORE, as
  `archive/base` does. For any other link, a command that needs that file exits with 2.
- `rebuild --serial` chooses the most recent snapshot with that serial.
- Only `verify` checks the whole store. `rebuild` passes over a wrong record or digest that doesn't
  affect the snapshot that it prints, but not a file on the way that's missing or malformed. With
  `--serial` that includes the first lines of later files, so use `--journal` to get past those.
- `ingest` checks the latest snapshot, the serial of each, and any stored one whose serial comes in a
  new or held mail, or in a line of STORE/refused, with what seem to be other records. If that one is
  damaged, it saves nothing and exits with 3, though it may already have reported the mail as refused.
  `preview` checks the same for its own snapshot.
- If the store's last journals are deleted, it just has a shorter history, and `ingest` makes them
  again from the mail. A file that's missing before the last is damage.

### Lost output
- If standard output can't be written, `ingest` and `verify` exit with 101 in place of 0. Any other
  exit code stands, so an `ingest` with refused or held mail exits with 1 or 4, and doesn't say that
  its output was lost. `rebuild` and `preview` exit with 2. A closed pipe ends any command with 141.
  What was stored stays stored.
