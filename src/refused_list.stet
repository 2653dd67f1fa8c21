// Reads and writes STORE/refused. No other module knows how its lines name a rival.
import io
import ./ledgers
import ./serials
import ./snapshots { Id }

// Why a mail was refused for its serial. A refusal is saved before the run's snapshots are, and the
// run may never store them. So if one of those is in the way, the refusal names it as its rival.
pub type RefusedMail {
  pub readonly reason: Text,
  pub readonly rival: Id?,
  serial_width: Size = 0,  // So a rival's serial keeps any zeros that an editor put before it.
}

pub fn RefusedMail.new(take reason: Text, take rival: Id?) -> RefusedMail {
  RefusedMail { reason, rival }
}

// One that has a rival only stands while that's stored.
pub fn RefusedMail.can_lapse(self) -> Bool { @rival is not none }

// By `ledgers.key`.
pub type Refusals = Map<Text, RefusedMail>

pub fn load(folder: io.Folder) -> Refusals {
  var refusals = Refusals()
  for key, text in take ledgers.load(folder, :refused) { refusals[key] = parse(text) }
  refusals
}

pub fn save(folder: io.Folder, refusals: Refusals) {
  var lines = ledgers.Lines()
  for key, refusal in refusals { lines[key] = refusal.render() }
  ledgers.save(folder, :refused, lines)
}

const serial_label = "; rests on serial "
const digest_label = " sha256 "

fn RefusedMail.render(self) -> Text {
  rival = @rival else return @reason
  serial = Int(rival.serial).zero_pad(@serial_width)
  "{@reason}{serial_label}{serial}{digest_label}{rival.digest}"
}

// A rival that's garbled is taken for part of the reason, so the refusal stands.
fn parse(text: Str) -> RefusedMail { parse_with_rival(text) else RefusedMail(text, none) }

fn parse_with_rival(text: Str) -> RefusedMail? {
  (reason, some(rest)) = text.cut_text(serial_label) else return none
  (digits, some(digest)) = rest.cut_text(digest_label) else return none
  if not ledgers.is_sha256(digest) { return none }

  rival = Id { serial: try serials.parse(digits), digest }
  RefusedMail { reason, rival, serial_width: digits.size }
}
