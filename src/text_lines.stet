// What the proofs about the text formats need to know of lines.

spec fn is_one_line(line: [u8]) -> Bool {
  every c in line { c != '\r' and c != '\n' }
}

// Whether a line that's split at its blanks would keep this in one piece.
pub spec fn is_word(text: [u8]) -> Bool {
  text.size > 0 and every c in text { c != ' ' and c != '\t' and c != '\r' and c != '\n' }
}

// The text that has these lines.
pub spec fn joined(lines: [List<u8>]) -> [u8] { lines.flat_map(line => line + "\n") }

pub proof fn splits_back(lines: [List<u8>]) {
  require every line in lines { is_one_line(line) }
  claim joined(lines).line_list() == lines

  if lines.size > 0 {
    splits_back(lines[1..])
    prove joined(lines) == lines[0] + "\n" + joined(lines[1..])
  }
}

// A byte order mark is only dropped from the very start, so `rest` keeps its own.
pub proof fn splits_after_line(text: Str, start: Str, rest: Str) {
  require text == start + rest and start.ends_with("\n")
  claim start.lines().size > 0 and text.lines() == start.lines() + rest.bytes.line_list()
}
