// Finds the names that a message's text mentions.
//
// - A quotation is a line that begins with `>`, after any spaces or tabs.
// - A code span runs from some backticks to the next run of just as many, even on a later line.
//   If nothing closes them, one or two backticks are plain text, and more run to the end.
// - A mention is `@name` anywhere else, unless it's escaped or part of a longer word or a link.
import unicode
import ./name { Name }

// The fewest backticks that make a fence, which needn't be closed.
const fence_size = 3

// Returns each name that's mentioned, once, in the order that they first appear.
pub fn names_in(text: Str) -> List<Name> {
  var names = Set<Name>()
  for at in signs_in_prose(text.bytes) {
    if name_at(text, at) is some(name) { names.add(name) }
  }

  names.keys()
}

// Returns the position of each `@` that's in neither a quotation nor a code span.
fn signs_in_prose(text: [u8]) -> List<Int> {
  quoted = quoted_bytes(text)
  var signs = List<Int>(), at = 0
  while at < text.size {
    if text[at] == '`' and not quoted[at] {
      at = skip_code(text, at)
    } else {
      if text[at] == '@' and not quoted[at] { signs.push(at) }
      at += 1
    }
  }

  signs
}

// Returns, for each byte, whether it's in a quotation.
fn quoted_bytes(text: [u8]) -> List<Bool> {
  var quoted = List<Bool>(), is_quoting = false, is_line_blank = true
  for byte in text {
    match byte {
      '\n' | '\r' => {
        is_quoting = false
        is_line_blank = true
      }
      ' ' | '\t' => {}
      else => {
        if byte == '>' and is_line_blank { is_quoting = true }
        is_line_blank = false
      }
    }

    quoted.push(is_quoting)
  }

  quoted
}

// Returns where plain text resumes, after the backticks at `start` and whatever they enclose.
fn skip_code(text: [u8], start: Int) -> Int {
  opened = skip_backticks(text, start)
  size = opened - start
  var at = opened
  while at < text.size {
    end = skip_backticks(text, at)
    if end - at == size { return end }
    at = max(end, at + 1)
  }

  if size >= fence_size { text.size } else { opened }
}

fn skip_backticks(text: [u8], start: Int) -> Int {
  var at = start
  while at < text.size and text[at] == '`' { at += 1 }
  at
}

// Returns the name that the `@` at this position mentions, if any. The whole word has to be a name,
// so that `@josé` doesn't reach "jos".
fn name_at(text: Str, sign: Int) -> Name? {
  if not may_precede_mention(text[..sign]) { return none }
  (word, _) = unicode.split_prefix_where(text[sign + 1..], c => is_in_word(c) or c is '-' | '_')
  (name, _) = unicode.split_suffix_where(word, c => c is '-' | '_')
  Name.of(name.lower_ascii())
}

fn may_precede_mention(before: Str) -> Bool {
  (_, token) = unicode.split_suffix_where(before, c => not c.is_space())
  if token.contains("://") { return false }

  // An underscore may be emphasis, as in `_@ann_`, or part of an address, as in `jo_@example.com`,
  // and a mark may be on a letter or an emoji. So it's what comes before those that counts.
  (rest, _) = unicode.split_suffix_where(token, c => c == '_' or is_mark(c))
  (_, attached) = unicode.split_suffix_where(rest, c => is_in_word(c) or c is '\\' | '@')
  attached.is_empty()
}

fn is_in_word(c: Char) -> Bool { unicode.is_letter(c) or unicode.is_digit(c) or is_mark(c) }

fn is_mark(c: Char) -> Bool { unicode.category(c) is :nonspacing_mark | :spacing_mark }
