// The administrator's rules for which snapshots may be stored without being accepted first.
import io
import ./mail
import ./serials { Serial }
import ./snapshots { Id, Snapshot }

pub type Jump = Int where 1 <= it <= 2_147_483_647
pub type Percent = Int where 0 <= it <= 100

// The senders are in lower case. A policy with no settings allows everything.
pub data Policy {
  senders: Set<Text> = Set(),
  max_jump: Jump? = none,
  max_delete: Percent? = none,
  accepted: Text? = none,  // The digest that was given to `--accept`.
}

pub fn Policy.is_waived_for(self, id: Id) -> Bool { @accepted == id.digest }

// `sender` is what `mail.sender` found.
pub fn Policy.allows_sender(self, sender: Text?) -> Bool {
  @senders.is_empty() or (sender is some(address) and @senders.has(address))
}

pub fn Policy.allows_jump(self, from: Serial, to: Serial) -> Bool {
  if @max_jump is some(limit) { to -% from <= limit } else { true }
}

// How many of a snapshot's keys are gone from the next, and how many it had.
pub data Deletions { gone: Size, total: Size }

pub fn Deletions.between(before: Snapshot, after: Snapshot) -> Deletions {
  gone = before.records.count((key, _) => not after.records.has(key))
  Deletions { gone, total: before.records.size }
}

pub fn Policy.allows_deletions(self, deletions: Deletions) -> Bool {
  if @max_delete is some(limit) { deletions.gone * 100 <= deletions.total * limit } else { true }
}

pub data BadLine { number: Int }

pub BadLine is Shown {
  fn text(self) -> LogLine {
    "line {@number} of the policy isn't a valid setting, or repeats an earlier one"
  }
}

// A Folder follows no link, so one that leads nowhere isn't taken for having no policy.
pub fn load(folder: Path) -> Policy {
  store_folder = io.Folder.open_to_read(folder)
  content = store_folder.read("policy") catch io.Error { reason: :missing, .. } { return Policy {} }

  // A comment may be in any encoding.
  parse(content.utf8_lossy())
}

fn parse(text: Str) -> Policy {
  var policy = Policy {}
  for index, line in text.lines() {
    if line.is_blank() or line.starts_with("#") { continue }
    policy = with_setting(policy, line) else fail BadLine { number: index + 1 }
  }

  policy
}

fn with_setting(take policy: Policy, line: Str) -> Policy? {
  match line.words().list() {
    ["sender", address] if is_bare_address(address) => policy.senders.add(address.lower_ascii())
    ["max-jump", digits] if policy.max_jump is none => {
      policy.max_jump = try Jump.of(try digits.parse_digits(10))
    }
    ["max-delete", share] if policy.max_delete is none => {
      policy.max_delete = try Percent.of(try (try share.strip_suffix("%")).parse_digits(10))
    }
    else => return none
  }

  policy
}

// No mail could match anything else. U+FFFD stands for any bytes that weren't UTF-8.
fn is_bare_address(word: Str) -> Bool {
  mail.only_address(word) == word.lower_ascii() and not word.contains("\u{fffd}")
}
