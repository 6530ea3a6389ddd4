// What a quotation and a code span are, in the terms that markup.stet's claims use. None of this
// runs, and it shares no code with the parser.

pub spec fn is_sign_in_prose(text: [u8], at: Int) -> Bool {
  text.get(at) == '@' and not is_quoted(text, at) and not is_code(text, 0, at)
}

// A quotation goes from a `>` that begins a line to the end of that line.
pub spec fn is_quoted(text: [u8], at: Int) -> Bool {
  byte = text.get(at) else return false
  if byte is '\n' | '\r' { return false }
  (byte == '>' and begins_line(text, at)) or is_quoted(text, at - 1)
}

// Whether only spaces and tabs come before this position on its line.
pub spec fn begins_line(text: [u8], at: Int) -> Bool {
  byte = text.get(at - 1) else return true
  byte is '\n' | '\r' or (byte is ' ' | '\t' and begins_line(text, at - 1))
}

// Whether `at` is in a code span, for a reader who starts at `from`. A quoted backtick opens none.
pub spec fn is_code(text: [u8], from: Int, at: Int) -> Bool {
  decreases max(text.size - from, 0)

  if not 0 <= from < text.size or at < from { return false }
  if text[from] != '`' or is_quoted(text, from) { return is_code(text, from + 1, at) }
  at < code_end(text, from) or is_code(text, code_end(text, from), at)
}

// Where the code span ends that the backticks at `start` open.
pub spec fn code_end(text: [u8], start: Int) -> Int {
  opened = run_end(text, start)
  size = opened - start
  closing(text, opened, size) else if size >= 3 { text.size } else { opened }
}

// Where the next run of exactly `size` backticks ends.
pub spec fn closing(text: [u8], from: Int, size: Int) -> Int? {
  claim if result is some(end) { from <= end <= text.size }
  decreases max(text.size - from, 0)

  if not 0 <= from < text.size { return none }
  if text[from] != '`' { return closing(text, from + 1, size) }
  end = run_end(text, from)
  if end - from == size { end } else { closing(text, end, size) }
}

// Where the backticks at `start` end.
pub spec fn run_end(text: [u8], start: Int) -> Int {
  claim if text.get(start) == '`' { start < result <= text.size } else { result == start }
  decreases max(text.size - start, 0)

  if text.get(start) == '`' { run_end(text, start + 1) } else { start }
}
