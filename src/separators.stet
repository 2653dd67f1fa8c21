// Guesses whether a text has the start of a mail in it, which the mbox reader didn't take for one.
import extra/mbox

const opening = "From "

// Whether a line that may be a separator is followed by one that may be a header's field.
pub fn has_start_of_mail(text: [u8]) -> Bool {
  if not text.contains(opening) { return false }

  var previous: [u8] = []
  for line in text.split('\n') {
    if may_be_separator(previous) and is_field(line) { return true }
    previous = line
  }

  false
}

fn may_be_separator(line: [u8]) -> Bool {
  if line.starts_with(opening) { return true }
  if line.starts_with(">") { return false }

  var last: [u8]? = none, rest = line
  while rest.find_bytes(opening) is some(at) {
    last = rest[at..]
    rest = rest[at + opening.size..]
  }

  last is some(ending) and is_whole_separator(ending)
}

// The reader also takes a line with no date, or with a sentence around one. Those are too much like
// prose to count in mid-line.
fn is_whole_separator(line: [u8]) -> Bool {
  (_sender, some(rest)) = line[opening.size..].cut(' ') else return false
  date = rest.words().list()

  // This keeps out a line with no time, as in `From - The Registry`.
  if not date.any(word => word.has(':')) { return false }

  // This keeps out a sentence that goes on after the date, as in `2027 by Eve`.
  if date.any(word => word[0] is 'a'..='z') { return false }

  // This keeps out one that ends with the date and some punctuation, as in `2027.`
  if not (rest.trim_end().last() is some(c) and (c.is_digit() or c.is_letter())) { return false }

  // This keeps out what the reader wouldn't take on a line of its own, such as a time with no year.
  (mbox.parse(concat([line, "\n"])) catch _ { return false }).size == 1
}

fn is_field(line: [u8]) -> Bool {
  (name, some(_)) = line.cut(':') else return false
  not name.is_empty() and name.all(c => c is '!'..='~')
}
