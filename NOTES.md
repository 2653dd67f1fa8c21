# Notes

## Open questions
- **What does a snapshot look like?** SPEC.md gives no format, so README.md defines one: a serial,
  a line for each keyed record, and a closing line. The order of the records isn't kept.
- **Should a snapshot's closing line give a count of its records?** Without one, rule 5 has a gap. If
  a record's own line begins with `end of snapshot`, and the text is cut at just that byte, it looks
  whole. A multipart mail that's cut there is refused, but not a file that was cut before it was
  attached, or a mail that's nothing but the snapshot. Only a change of format would close that.
- **Is mail that arrives out of order late, or going backwards?** SPEC.md asks both for ordering and
  for refusal. Snapshots that one run finds together are put in order, and "already applied" means
  stored by an earlier run. So 5, 7, 6 in one run stores all three, but 6 is refused if an earlier
  run stored 7.
- **Who may send a snapshot?** SPEC.md doesn't say, so the sender isn't checked. Anyone who can put
  mail in the mailbox can add a snapshot, so filter the mail first.

## Rules that must always hold
1. A serial is newer than another exactly when it's ahead by more than 0 and less than 2^31, modulo
   2^32. Serials exactly 2^31 apart are refused as ambiguous.
2. Applying a journal to the snapshot before it gives the next snapshot, record for record.
3. Every stored snapshot is newer than the one before it. One that goes backwards is refused, its
   mail is named, and it never changes the base copy or a journal.
4. Running over the same mail again stores nothing more.
5. A snapshot that was cut short is never taken for one whose records were deleted.
6. A rebuilt snapshot that doesn't match the original is never passed off as good.
7. A crash, a full disk or a second run at the same time never damages what's stored.

## Other rules
- A refused mail is recognized by its Message-ID, its Date and its snapshot. A mail with neither
  header can't be told from a later one with the same snapshot.
- If STORE/refused is a symbolic link, or has a line that's neither blank nor a key and a reason,
  `ingest` changes nothing, and exits with 2.
- The mailbox has to be a file, and not a pipe, since it's read more than once. It's never changed,
  or locked. Mail may arrive during a run, but a run that finds the mailbox rewritten under it stops
  and exits with 2. Run it again, and disregard any mail that it reported as refused.
- A mailbox's first message isn't counted or listed if it has an X-IMAP header and no snapshot,
  since that's where a mail program keeps its own data.
- A badly wrapped header is put up with, unless it cuts off a part's header so that a snapshot could
  be missed. Then the mail is refused as damaged.
- If a mailbox has two different snapshots with one serial, the one that arrived first is stored.
- Only `verify` checks the whole store. `rebuild` passes over damage that doesn't affect the snapshot
  that it prints. `ingest` checks the latest snapshot, the serial of each, and any stored one whose
  serial comes in a new mail with what seem to be other records. If that one is damaged, it saves
  nothing and exits with 3, though it may already have reported the mail as refused.
- If the store's last journals are deleted, it just has a shorter history, and `ingest` makes them
  again from the mail. A file that's missing before the last is damage.
- If standard output can't be written, `ingest` and `verify` exit with 101. A closed pipe ends any
  command with 141. What was stored stays stored.
