// Reads the address in a mail's From header, for the policy's list of senders.
import extra/mime

// The address that a mail says it's from, unless it names none or several.
pub fn sender(message: [u8]) -> Text? {
  [field] = mime.Headers.parse(message).get_all("from") else return none
  only_address(field)
}

// The one address in a From header's value, in lower case.
pub fn only_address(field: [u8]) -> Text? {
  [mailbox] = (mime.parse_mailboxes_strict(field) catch _ { return none }) else return none

  // The parser takes `<a@x> <b@x>` and `<a@x> b@x` for one mailbox.
  if without_quotes_and_comments(field).cut('>').1 is some(rest) {
    if rest.has('<') or rest.has('@') { return none }
  }

  mailbox.address.lower_ascii()
}

// If one of them isn't closed, nothing is left out, since the parser then reads them as plain text.
fn without_quotes_and_comments(field: [u8]) -> List<u8> {
  var kept = List<u8>(), comment_depth = 0, is_quoted = false, is_escaped = false
  for c in field {
    if is_escaped {
      is_escaped = false
    } else if c == '\\' and (is_quoted or comment_depth > 0) {
      is_escaped = true
    } else if c == '"' and comment_depth == 0 {
      is_quoted = not is_quoted
    } else if c == '(' and not is_quoted {
      comment_depth += 1
    } else if c == ')' and comment_depth > 0 {
      comment_depth -= 1
    } else if not is_quoted and comment_depth == 0 {
      kept.push(c)
    }
  }

  if is_quoted or comment_depth > 0 { copy field } else { kept }
}
