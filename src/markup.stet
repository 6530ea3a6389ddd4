// Finds the names that a message's text mentions.
//
// - A quotation is a line that begins with `>`, after any `spaces`.
// - A code span runs from some backticks to the next run of just as many, even on a later line.
//   If nothing closes them, one or two backticks are plain text, and more run to the end.
//   One or two don't reach past a blank line, or a fence that begins a line.
// - A link runs from `://` to the first white space, backtick, `>`, `，` or `。`, or to a `)` if it
//   has had no `(`.
// - A mention is `@name` anywhere else, unless it's escaped or part of a longer word or an email
//   address.
import unicode
import ./markup_spec {
  begins_line, closing, code_end, has_opening, is_alphanumeric, is_attaching, is_code, is_link_sign,
  is_linked, is_quoted, is_sign_in_prose, link_reaches, may_begin_word, may_mention, may_spell,
  must_begin_word, must_mention, must_spell, run_end,
}
import ./name { Name }

// The fewest backticks that make a fence, which needn't be closed.
const fence_size = 3

// What counts as a space at the start of a line. Pasted text may have those beyond ASCII.
const spaces: List<Text> = [
  " ",
  "\t",
  "\u{a0}",
  "\u{3000}",
  "\u{200b}",
  "\u{200e}",
  "\u{200f}",
  "\u{feff}",
]

// Returns each name that's mentioned, once, in the order that they first appear.
pub fn names_in(text: Str) -> List<Name> {
  // Every name comes from an `@` that's outside quotations, code spans and links.
  claim every name in result {
    any at in 0..text.size {
      is_sign_in_prose(text.bytes, at) and name_at(text, at) == name
    }
  }

  // No such name is missed.
  claim every at in 0..text.size {
    if is_sign_in_prose(text.bytes, at) and name_at(text, at) is some(name) { result.has(name) }
  }

  // Those two take `name_at`'s word for what an `@` stands for, and these two don't.
  claim every name in result {
    any at in 0..text.size {
      is_sign_in_prose(text.bytes, at) and may_mention(text.bytes, at, name.bytes)
    }
  }

  claim every at: Int, name: Name {
    if is_sign_in_prose(text.bytes, at) and must_mention(text.bytes, at, name.bytes) {
      result.has(name)
    }
  }

  signs = signs_in_prose(text.bytes)
  var names = Set<Name>()
  for done, at in signs {
    invariant every sign in signs[..done] {
      if name_at(text, sign) is some(name) { names.has(name) }
    }

    invariant every sign in signs[..done] {
      every name: Name {
        if must_mention(text.bytes, sign, name.bytes) { names.has(name) }
      }
    }

    if name_at(text, at) is some(name) { names.add(name) }
  }

  names.keys()
}

// Returns the position of each `@` that's outside quotations, code spans and links.
fn signs_in_prose(text: [u8]) -> List<Int> {
  claim every at in result { is_sign_in_prose(text, at) }
  claim every at in 0..text.size {
    if is_sign_in_prose(text, at) { result.has(at) }
  }

  (quoted, linked) = (quoted_bytes(text), linked_bytes(text))
  var signs = List<Int>(), at = 0
  while at < text.size {
    invariant every i in at..text.size { is_code(text, 0, i) == is_code(text, at, i) }

    if text[at] == '`' and not quoted[at] {
      at = skip_code(text, at)
    } else {
      if text[at] == '@' and not quoted[at] and not linked[at] { signs.push(at) }
      at += 1
    }
  }

  signs
}

// Returns, for each byte, whether it's in a quotation.
fn quoted_bytes(text: [u8]) -> List<Bool> {
  claim result.size == text.size and every at in 0..text.size { result[at] == is_quoted(text, at) }

  var quoted = List<Bool>(), is_quoting = false
  for at, byte in text {
    invariant is_quoting == is_quoted(text, at - 1)

    if byte is '\n' | '\r' { is_quoting = false }
    if byte == '>' and is_first_on_line(text, at) { is_quoting = true }
    quoted.push(is_quoting)
  }

  quoted
}

// Whether only spaces come before this position on its line. It looks back over all of those, so
// don't ask it of every byte.
fn is_first_on_line(text: [u8], at: Int) -> Bool {
  require 0 <= at <= text.size
  claim result == begins_line(text, at)

  var start = at
  while spaces.first_where(space => text[..start].ends_with(space)) is some(space) {
    invariant 0 <= start <= at and begins_line(text, start) == begins_line(text, at)

    start -= space.size
  }

  start == 0 or text[start - 1] is '\n' | '\r'
}

// Returns, for each byte, whether it's in a link.
fn linked_bytes(text: [u8]) -> List<Bool> {
  claim result.size == text.size and every at in 0..text.size { result[at] == is_linked(text, at) }

  var linked = List<Bool>(), is_linking = false, has_parenthesis = false
  spec var start = 0
  for at, byte in text {
    invariant if is_linking {
      0 <= start < at
        and is_link_sign(text, start)
        and link_reaches(text, start, at - 1)
        and has_parenthesis == has_opening(text, start, at)
    }

    invariant every other in 0..if is_linking { start } else { at } {
      not (is_link_sign(text, other) and link_reaches(text, other, at - 1))
    }

    if is_linking {
      if byte == '(' { has_parenthesis = true }
      is_linking = not (stops_link(text, at) or (byte == ')' and not has_parenthesis))
    } else if text[at..] is [':', '/', '/', ..] {
      is_linking = true
      has_parenthesis = false
      spec start = at
    }

    linked.push(is_linking)
  }

  linked
}

fn stops_link(text: [u8], at: Int) -> Bool {
  text.decode_char(at) is some((c, _)) and (c.is_space() or c is '`' | '>' | '，' | '。')
}

// Returns where plain text resumes, after the backticks at `start` and whatever they enclose.
fn skip_code(text: [u8], start: Int) -> Int {
  require 0 <= start < text.size, text[start] == '`'
  claim result == code_end(text, start)

  opened = skip_backticks(text, start)
  size = opened - start
  var at = opened
  while at < text.size {
    invariant opened <= at <= text.size and closing(text, opened, size) == closing(text, at, size)

    end = skip_backticks(text, at)
    if end - at == size { return end }
    ends_paragraph =
      (starts_line_ending(text, at) or end - at >= fence_size) and is_first_on_line(text, at)
    if ends_paragraph and size < fence_size { return opened }
    at = max(end, at + 1)
  }

  if size >= fence_size { text.size } else { opened }
}

// `\r\n` is one ending, so its `\n` doesn't start another.
fn starts_line_ending(text: [u8], at: Int) -> Bool {
  text[at] == '\r' or (text[at] == '\n' and text[..at].last() != '\r')
}

fn skip_backticks(text: [u8], start: Int) -> Int {
  require 0 <= start <= text.size
  claim result == run_end(text, start)

  var at = start
  while at < text.size and text[at] == '`' { at += 1 }

  at
}

// Returns the name that the `@` at this position mentions, if any.
fn name_at(text: Str, sign: Int) -> Name? {
  claim if result is some(name) { may_mention(text.bytes, sign, name.bytes) }
  claim every name: Name {
    if must_mention(text.bytes, sign, name.bytes) { result == name }
  }

  name = try name_from(text, sign + 1)
  if looks_like_email(text.bytes, sign, sign + 1 + name.size) { return none }
  if may_precede_mention(text[..sign]) { name } else { none }
}

// An address may have punctuation before its `@`, as `c++@eng.org` does, and so may a mention, as
// in `+@eng`. It's the domain that tells them apart.
fn looks_like_email(text: [u8], sign: Int, name_end: Int) -> Bool {
  text[..sign].last() is some('!'..='~')
    and text[name_end..] is ['.', 'a'..='z' | 'A'..='Z' | '0'..='9', ..]
}

// The whole word has to be a name, so that `@josé` doesn't reach "jos".
fn name_from(text: Str, start: Int) -> Name? {
  claim if result is some(name) { may_spell(text.bytes, start, name.bytes) }
  claim every name: Name {
    if must_spell(text.bytes, start, name.bytes) { result == name }
  }

  word = first_word(text[start..])
  spec end = start + word.size
  prove end == text.size or not (is_alphanumeric(text[end]) or text[end] is '-' | '_')
  (trimmed, _) = unicode.split_suffix_where(word, c => c is '-' | '_')
  spec stop = start + trimmed.size
  prove trimmed.size <= word.size and trimmed.bytes == text.bytes[start..stop]
  prove every i in stop..end { text[i] is '-' | '_' }
  lower = trimmed.lower_ascii()
  prove lower.size == trimmed.size
    and every i in 0..lower.size { lower[i] == text[start + i].lower_ascii() }

  Name.of(lower)
}

fn first_word(text: Str) -> Str {
  claim result.size <= text.size and result.bytes == text.bytes[..result.size]
  claim every byte in result.bytes {
    byte >= 128 or byte is 'a'..='z' | 'A'..='Z' | '0'..='9' | '-' | '_'
  }

  claim result.size == text.size
    or text[result.size] is not 'a'..='z' | 'A'..='Z' | '0'..='9' | '-' | '_'

  unicode.split_prefix_where(text, c => is_in_word(c) or c is '-' | '_').0
}

fn may_precede_mention(before: Str) -> Bool {
  claim if result { may_begin_word(before.bytes) }
  claim if must_begin_word(before.bytes) { result }

  // An underscore may be emphasis, as in `_@ann_`, or part of an address, as in `jo_@example.com`,
  // and a mark may be on a letter or an emoji. So it's what comes before those that counts.
  (rest, _) = unicode.split_suffix_where(before, c => c == '_' or is_mark(c))
  prove every i in rest.size..before.size { before[i] == '_' or before[i] >= 128 }
  not ends_attached(rest)
}

// Whether an `@` after this text would be escaped, or part of a word.
fn ends_attached(text: Str) -> Bool {
  claim if text.size == 0 { not result }
  claim if text.size > 0 and text[text.size - 1] < 128 {
    result == is_attaching(text[text.size - 1])
  }

  text.chars.next_back() is some(last) and (is_in_word(last) or last is '\\' | '@')
}

fn is_in_word(c: Char) -> Bool {
  claim if Int(c) < 128 { result == (c is 'a'..='z' | 'A'..='Z' | '0'..='9') }

  unicode.is_letter(c) or unicode.is_digit(c) or is_mark(c)
}

fn is_mark(c: Char) -> Bool {
  claim if Int(c) < 128 { not result }

  unicode.category(c) is :nonspacing_mark | :spacing_mark
}
