// What a mention, a quotation, a code span and a link are, in the terms that markup.stet's claims
// use. None of this runs, and it shares no code with the parser.
//
// It doesn't know which characters beyond ASCII are letters. So it gives a mention two bounds,
// which only differ if such a character touches the mention.

// What has to be true for the `@` at this position to mention `name`.
pub spec fn may_mention(text: [u8], at: Int, name: [u8]) -> Bool {
  may_spell(text, at + 1, name)
    and may_begin_word(text[..clamp_to(text, at)])
    and not is_email(text, at, name)
}

// What's enough for it to.
pub spec fn must_mention(text: [u8], at: Int, name: [u8]) -> Bool {
  must_spell(text, at + 1, name)
    and must_begin_word(text[..clamp_to(text, at)])
    and not is_email(text, at, name)
}

pub proof fn bounds_agree_on_ascii(text: [u8], at: Int, name: [u8]) {
  require every byte in text { byte < 128 }
  claim may_mention(text, at, name) == must_mention(text, at, name)
}

// Something is written straight before the `@`, and the name goes on as a domain does.
pub spec fn is_email(text: [u8], at: Int, name: [u8]) -> Bool {
  ' ' < (text.get(at - 1) else ' ') < 127
    and text.get(at + name.size + 1) == '.'
    and is_alphanumeric(text.get(at + name.size + 2) else ' ')
}

spec fn clamp_to(text: [u8], at: Int) -> Int { min(max(at, 0), text.size) }

// The name is written here, in either case, and no letter or digit follows it, even after some `-`
// or `_`.
pub spec fn may_spell(text: [u8], start: Int, name: [u8]) -> Bool {
  0 <= start <= text.size - name.size
    and (every i in 0..name.size { text[start + i].lower_ascii() == name[i] })
    and not is_alphanumeric(text.get(joiners_end(text, start + name.size)) else ' ')
}

pub spec fn must_spell(text: [u8], start: Int, name: [u8]) -> Bool {
  may_spell(text, start, name) and (text.get(joiners_end(text, start + name.size)) else ' ') < 128
}

// An `@` that comes after this text isn't escaped, or part of a word.
pub spec fn may_begin_word(before: [u8]) -> Bool { not is_attaching(last_but_underscores(before)) }

pub spec fn must_begin_word(before: [u8]) -> Bool {
  may_begin_word(before) and last_but_underscores(before) < 128
}

pub spec fn is_alphanumeric(byte: u8) -> Bool { byte is 'a'..='z' | 'A'..='Z' | '0'..='9' }
pub spec fn is_attaching(byte: u8) -> Bool { is_alphanumeric(byte) or byte is '\\' | '@' }

// The start of the text counts as a space.
pub spec fn last_but_underscores(text: [u8]) -> u8 {
  text.get(underscores_start(text, text.size) - 1) else ' '
}

// Where the underscores that end at `end` start.
pub spec fn underscores_start(text: [u8], end: Int) -> Int {
  claim result <= end and text.get(result - 1) != '_'
  claim every i in result..end { text.get(i) == '_' }
  decreases max(end, 0)

  if text.get(end - 1) == '_' { underscores_start(text, end - 1) } else { end }
}

// Where the `-` and `_` at `start` end.
pub spec fn joiners_end(text: [u8], start: Int) -> Int {
  claim result >= start and text.get(result) is not some('-' | '_')
  claim every i in start..result { text.get(i) is some('-' | '_') }
  decreases max(text.size - start, 0)

  if text.get(start) is some('-' | '_') { joiners_end(text, start + 1) } else { start }
}

pub spec fn is_sign_in_prose(text: [u8], at: Int) -> Bool {
  text.get(at) == '@'
    and not is_quoted(text, at)
    and not is_code(text, 0, at)
    and not is_linked(text, at)
}

// Whether a link has started by this position, and hasn't ended.
pub spec fn is_linked(text: [u8], at: Int) -> Bool {
  any start in 0..at + 1 { is_link_sign(text, start) and link_reaches(text, start, at) }
}

pub spec fn is_link_sign(text: [u8], at: Int) -> Bool {
  text.get(at) == ':' and text.get(at + 1) == '/' and text.get(at + 2) == '/'
}

pub spec fn link_reaches(text: [u8], start: Int, at: Int) -> Bool {
  every i in start..at + 1 {
    not is_link_stop(text, i) and (text.get(i) != ')' or has_opening(text, start, i))
  }
}

spec fn is_link_stop(text: [u8], at: Int) -> Bool {
  text.decode_char(at) is some((c, _)) and (c.is_space() or c is '`' | '>' | '，' | '。')
}

pub spec fn has_opening(text: [u8], start: Int, end: Int) -> Bool {
  any i in start..end { text.get(i) == '(' }
}

// A quotation goes from a `>` that begins a line to the end of that line.
pub spec fn is_quoted(text: [u8], at: Int) -> Bool {
  byte = text.get(at) else return false
  if byte is '\n' | '\r' { return false }
  (byte == '>' and begins_line(text, at)) or is_quoted(text, at - 1)
}

// Whether only spaces come before this position on its line.
pub spec fn begins_line(text: [u8], at: Int) -> Bool {
  decreases max(at, 0)

  byte = text.get(at - 1) else return true
  byte is '\n' | '\r'
    or (is_space(text, at - 1, 1) and begins_line(text, at - 1))
    or (is_space(text, at - 2, 2) and begins_line(text, at - 2))
    or (is_space(text, at - 3, 3) and begins_line(text, at - 3))
}

// Whether these bytes are one character, which counts as a space at the start of a line.
spec fn is_space(text: [u8], start: Int, size: Int) -> Bool {
  text.decode_char(start) is some((c, width))
    and width == size
    and c is ' ' | '\t' | '\u{a0}' | '\u{3000}' | '\u{200b}' | '\u{200e}' | '\u{200f}' | '\u{feff}'
}

// Whether a line's ending starts here, and the line has nothing but spaces.
pub spec fn ends_blank_line(text: [u8], at: Int) -> Bool {
  (text.get(at) == '\r' or (text.get(at) == '\n' and text.get(at - 1) != '\r'))
    and begins_line(text, at)
}

// Whether `at` is in a code span, for a reader who starts at `from`. A quoted backtick opens none.
pub spec fn is_code(text: [u8], from: Int, at: Int) -> Bool {
  decreases max(text.size - from, 0)

  if not 0 <= from < text.size or at < from { return false }
  if text[from] != '`' or is_quoted(text, from) { return is_code(text, from + 1, at) }
  at < code_end(text, from) or is_code(text, code_end(text, from), at)
}

// Where the code span ends that the backticks at `start` open.
pub spec fn code_end(text: [u8], start: Int) -> Int {
  opened = run_end(text, start)
  size = opened - start
  closing(text, opened, size) else if size >= 3 { text.size } else { opened }
}

// Where the next run of exactly `size` backticks ends. One or two aren't closed beyond a blank
// line, or in or beyond a fenced block.
pub spec fn closing(text: [u8], from: Int, size: Int) -> Int? {
  claim if result is some(end) { from <= end <= text.size }
  decreases max(text.size - from, 0)

  if not 0 <= from < text.size { return none }
  if size < 3 and ends_blank_line(text, from) { return none }
  if text[from] != '`' { return closing(text, from + 1, size) }
  end = run_end(text, from)
  if size < 3 and end - from >= 3 and begins_line(text, from) { return none }
  if end - from == size { end } else { closing(text, end, size) }
}

// Where the backticks at `start` end.
pub spec fn run_end(text: [u8], start: Int) -> Int {
  claim if text.get(start) == '`' { start < result <= text.size } else { result == start }
  claim result == start or text.get(result - 1) == '`'
  decreases max(text.size - start, 0)

  if text.get(start) == '`' { run_end(text, start + 1) } else { start }
}
