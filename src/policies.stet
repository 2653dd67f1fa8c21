// The administrator's rules for which snapshots may be stored without being accepted first.
import io
import ./senders
import ./serials { Serial }
import ./snapshots { Id, Snapshot }

pub type Jump = Int where 1 <= it <= 2_147_483_647
pub type Percent = Int where 0 <= it <= 100

// The senders are in lower case. A policy with no settings allows everything.
pub data Policy { senders: Set<Text> = Set(), max_jump: Jump? = none, max_delete: Percent? = none }

// What one run judges snapshots by: the store's policy, and any digest that `--accept` was given.
pub data Terms { policy: Policy, accepted: Text? }

pub fn Terms.is_waived_for(self, id: Id) -> Bool { @accepted == id.digest }

// `sender` is what `senders.sender` found.
pub fn Policy.allows_sender(self, sender: Text?) -> Bool {
  @senders.is_empty() or (sender is some(address) and @senders.has(address))
}

pub fn Policy.allows_jump(self, from: Serial, to: Serial) -> Bool {
  if @max_jump is some(limit) { to -% from <= limit } else { true }
}

// How many of a snapshot's keys are gone from the next, and how many it had.
pub data Deletions { gone: Size, total: Size }

pub fn Deletions.between(before: Snapshot, after: Snapshot) -> Deletions {
  gone = before.records.count((key, _) => not after.records.has(key))
  Deletions { gone, total: before.records.size }
}

pub fn Policy.allows_deletions(self, deletions: Deletions) -> Bool {
  if @max_delete is some(limit) { deletions.gone * 100 <= deletions.total * limit } else { true }
}

// What the limits ask of a snapshot that's stored after `before`.
pub spec fn Policy.is_within_limits(self, before: Snapshot, after: Snapshot) -> Bool {
  jump = (Int(after.serial) - before.serial).floor_mod(4_294_967_296)
  kept = before.records.count((key, _) => after.records.has(key))
  (if @max_jump is some(most) { jump <= most })
    and (if @max_delete is some(most) { kept * 100 >= before.records.size * (100 - most) })
}

pub fn Policy.allows_change(self, before: Snapshot, after: Snapshot) -> Bool {
  claim result == @is_within_limits(before, after)

  // A limit below 100% never lets the mirror be emptied.
  claim if @max_delete is some(most) and most < 100 and result and before.records.size > 0 {
    after.records.size > 0
  }

  // Adding and changing records never counts as deleting them.
  claim if @max_jump is none and before.records.all((key, _) => after.records.has(key)) { result }

  @allows_jump(before.serial, after.serial)
    and (@max_delete is none or @allows_deletions(Deletions.between(before, after)))
}

pub data BadLine { number: Int }

pub BadLine is Shown {
  fn text(self) -> LogLine {
    "line {@number} of the policy isn't a valid setting, or repeats an earlier one"
  }
}

// A Folder follows no link, so one that leads nowhere isn't taken for having no policy.
pub fn load(folder: io.Folder) -> Policy {
  content = folder.read("policy") catch io.Error { reason: :missing, .. } { return Policy {} }

  // A comment may be in any encoding.
  parse(content.utf8_lossy())
}

fn parse(text: Str) -> Policy {
  var policy = Policy {}
  for index, line in text.lines() {
    if line.is_blank() or line.starts_with("#") { continue }
    policy = with_setting(policy, line) else fail BadLine { number: index + 1 }
  }

  policy
}

fn with_setting(take policy: Policy, line: Str) -> Policy? {
  match line.words().list() {
    ["sender", address] if is_bare_address(address) => policy.senders.add(address.lower_ascii())
    ["max-jump", digits] if policy.max_jump is none => {
      policy.max_jump = try Jump.of(try digits.parse_digits(10))
    }
    ["max-delete", share] if policy.max_delete is none => {
      policy.max_delete = try Percent.of(try (try share.strip_suffix("%")).parse_digits(10))
    }
    else => return none
  }

  policy
}

// No mail could match anything else. U+FFFD stands for any bytes that weren't UTF-8.
fn is_bare_address(word: Str) -> Bool {
  senders.only_address(word) == word.lower_ascii() and not word.contains("\u{fffd}")
}
