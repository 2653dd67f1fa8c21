// A slow model of ingest under a policy, written from the rules in README.md and NOTES.md. It
// shares no code with the program. Serials are in eighths of the circle, so that they repeat, wrap
// and are opposite.
import ./helpers/sample_mail { digest, entry_from }

pub type Eighth = Int where 0 <= it <= 7

pub table Keys | records: Str {
  empty        | ""
  one          | "a 1"
  two          | "a 2;b 2"
  shifted      | "b 3;c 3"
  three        | "a 4;b 4;c 4"
}

fn Keys.list(self) -> List<Text> {
  @records.split(';').filter(record => not record.is_empty()).map(record => "{record[..1]}")
}

pub data Dump { eighth: Eighth, keys: Keys }

pub fn Dump.serial(self) -> Int { @eighth << 29 }
pub fn Dump.digest(self) -> Text { digest(@serial(), @keys.records) }

// There are few names, so that copies of one mail turn up.
pub type Name = Int where 0 <= it <= 2
pub type Sender = ops | backup | eve
pub data Mail { name: Name, sender: Sender, dump: Dump }

pub fn Mail.entry(self) -> Text {
  entry_from("{@sender.name}@r", "m{@name}", @dump.serial(), @dump.keys.records)
}

fn Mail.identity(self) -> (Name, Dump) { (@name, @dump) }

fn Mail.shown(self, index: Int) -> Text {
  "mail {index + 1} from \"{@sender.name}@r\" id \"<m{@name}@registry.example>\""
}

pub type JumpInEighths = Int where 1 <= it <= 3

pub table Share | percent: Int {
  nothing       | 0
  under_a_third | 33
  half          | 50
}

pub data Settings { lists_senders: Bool, max_jump: JumpInEighths?, max_delete: Share? }

pub fn Settings.file(self) -> Text {
  var text = if @lists_senders { "sender ops@r\nsender backup@r\n" } else { "" }
  if @max_jump is some(eighths) { text.add("max-jump {eighths << 29}\n") }
  if @max_delete is some(share) { text.add("max-delete {share.percent}%\n") }
  text
}

fn Settings.excess(self, before: Dump, after: Dump) -> Text? {
  jump = (after.eighth - before.eighth).floor_mod(8)
  if @max_jump is some(limit) and jump > limit {
    return "jumps {jump << 29} from {before.serial()}"
  }

  total = before.keys.list().size
  gone = before.keys.list().count(key => not after.keys.list().has(key))
  if @max_delete is some(share)
      and total > 0
      and F64(100 * gone) / F64(total) > F64(share.percent) {
    return "deletes {gone} of {total} records"
  }

  none
}

pub data Model {
  stored: List<Dump> = [],
  refused: Set<(Name, Dump)> = Set(),
  held: Map<(Name, Dump), Text> = Map(),
}

pub fn Model.is_holding(self, mail: Mail) -> Bool {
  @held.has(mail.identity()) and not @stored.has(mail.dump) and not @refused.has(mail.identity())
}

// One pass over the mailbox. `order` has each mail's position on a line that doesn't wrap, and its
// index.
data Pass {
  model: Model,
  order: List<(Int, Int)> = [],
  held_lines: List<Text> = [],
  duplicates: Int = 0,
  refusals: Int = 0,
}

fn pass_over(mails: [Mail], model: Model, settings: Settings, accepted: Dump?) -> Pass {
  var pass = Pass { model }
  latest = model.stored.last()?.eighth
  for index, mail in mails {
    if model.stored.has(mail.dump) or pass.order.any(other => mails[other.1].dump == mail.dump) {
      pass.duplicates += 1
      continue
    }

    if pass.model.refused.has(mail.identity()) {
      pass.refusals += 1
      continue
    }

    if settings.lists_senders and mail.sender is :eve and mail.dump != accepted {
      _ = pass.model.held.get_or_insert(mail.identity(), "has an unlisted sender")
    }

    if pass.model.held.get(mail.identity()) is some(reason) {
      details = "serial {mail.dump.serial()} {reason}, sha256 {mail.dump.digest()}"
      pass.held_lines.push("held {mail.shown(index)}: {details}\n")
      continue
    }

    newest = pass.order.last()?.0 else latest else mail.dump.eighth
    position = newest + (mail.dump.eighth - newest + 4).floor_mod(8) - 4
    is_stale = latest is some(eighth) and position <= eighth
    if is_stale or position == newest - 4 or pass.order.any(other => other.0 == position) {
      pass.model.refused.add(mail.identity())
      pass.refusals += 1
    } else {
      pass.order.push((position, index))
      pass.order.sort()
    }
  }

  pass
}

// Returns the exit code and the standard output. `accepted` has to be held.
pub fn Model.ingest(edit self, mails: [Mail], settings: Settings, accepted: Dump?) -> (u8, Text) {
  if mails.find_where(mail => mail.dump == accepted and @is_holding(mail)) is some(at) {
    for mail in mails[at..] {
      if not mails[..at].any(earlier => earlier.identity() == mail.identity()) {
        _ = @held.swap_remove(mail.identity())
      }
    }
  }

  loop {
    pass = pass_over(mails, self, settings, accepted)
    var stored = @stored, output = ""
    for (_, index) in pass.order {
      mail = mails[index]
      if stored.last() is some(before) and mail.dump != accepted {
        if settings.excess(before, mail.dump) is some(reason) {
          @held[mail.identity()] = reason
          break
        }
      }

      name = if stored.is_empty() { "base" } else { "journal-{stored.size.zero_pad(6)}" }
      output.add("stored serial {mail.dump.serial()} as {name}: {mail.shown(index)}\n")
      stored.push(mail.dump)
    }

    if stored.size < @stored.size + pass.order.size { continue }

    self = Model { ..pass.model, stored }
    output.add(pass.held_lines.join(""))
    output.add("{pass.order.size} stored, {pass.duplicates} duplicate, {pass.refusals} refused")
    if pass.held_lines.is_empty() { return (u8(min(pass.refusals, 1)), "{output}\n") }
    return (4, "{output}, {pass.held_lines.size} held\n")
  }
}
