fn found(text: Str) -> Text { names_in(text).join(" ") }

// The pieces that generated texts are built from. No run of them makes a fence.
table Scrap | written: Str {
  backtick  | "` "
  backticks | "`` "
  word      | "a "
  mention   | "@ann "
  quote     | "> "
  line_end  | "\n"
}

fn text_of(scraps: [Scrap]) -> Text { scraps.map(scrap => scrap.written).join("") }

// Plain mentions.
test found {
  "@ann"                               => "ann"
  "hi @Bo, @ann and @bo."              => "bo ann"
  "(@ann) *@bo* _@cy_ \"@di\" @ed's"   => "ann bo cy di ed"
  "@ann/@bo,@cy"                       => "ann bo cy"
  "+@ann hi...@bo. (@cy.) @di.See"     => "ann bo cy di"
  "@on-call-- now"                     => "on-call"
  "👋@ann👋"                           => "ann"
  "❤\u{fe0f}@ann e\u{301}@bo"          => "ann"
  "@ @- @_ann @@ann"                   => ""
  "\\@ann"                             => ""
  "jo@ann.org jo_@ann.org é@ann.org"   => ""
  "@josé @jose\u{301}"                 => ""
  "https://blog.example/@ann @bo"      => "bo"
  "@abcdefghijklmnopqrstuvwxyz0123456" => ""
}

test "an email address with a sign before its @ mentions nobody" {
  expect found("write to c++@eng.example.com") == ""
}

test "an email address mentions nobody, whatever its first part ends with" {
  sign = Char(u8(each(33..127)))
  if sign is '(' | ')' | '<' | '>' | '[' | ']' | ':' | ';' | ',' { return }  // RFC 5322 bars these.
  expect found("@bo, <jo{sign}@{each("ann.org", "Ann.2.org", "ann-x.co.uk")}>, @cy.") == "bo cy"
}

// Limits that README.md gives.
test found {
  "- > @cy"   => "cy"
  "@cy.smith" => "cy"
  "@cy/pkg"   => "cy"
}

// Links.
test found {
  "[doc](https://x.com/a),@bo"           => "bo"
  "[doc](https://x.com/@cy)@bo"          => "bo"
  "`https://x`,@bo"                      => "bo"
  "<https://x.com/@cy>,@bo"              => "bo"
  "见https://x.com，@bo"                 => "bo"
  "见https://x.com。@bo 请看"            => "bo"
  "https://x.com/a,@bo"                  => ""
  "https://x.com/文档/@bo"               => ""
  "https://x.com/A_(b)/@bo"              => ""
  "[a](https://x.com),https://y.com/@bo" => ""
  "https://x.com`@bo`"                   => ""
  "> [doc](https://x.com/a),@bo"         => ""
}

// None of these ends a link.
table LinkPart | written: Str {
  path         | "/a"
  mention      | "/@cy"
  comma        | ",@cy"
  script       | "文、"
  unseen       | "\u{200b}"
  bracket      | "]<"
  link         | "://"
  opening      | "("
  pair         | "(b)"
}

test "a link hides the names in it, and changes none after it" (parts: [LinkPart], rest: [Scrap]) {
  link = "https://x" + parts.map(part => part.written).join("")
  end = each(" ", "\t", "\n", "\u{a0}", "\u{3000}", "`", ">", "，", "。", ")")
  after = "{end}@bo {text_of(rest)}"
  if end == ")" and link.contains("(") {
    expect found("({link}{after}") == found("x {text_of(rest)}")
  } else {
    expect found("({link}{after}") == found("x{after}")
  }
}

// Quotations.
test found {
  "> @ann"             => ""
  " \t>>@ann"          => ""
  "@ann\n> @bo\n@cy"   => "ann cy"
  "> @ann\r\n@bo"      => "bo"
  "a\r> @ann"          => ""
  "a > @ann"           => "ann"
  "> it`s\n@ann `@bo`" => "ann"
}

// Code spans.
test found {
  "`@ann` @bo"               => "bo"
  "`a`@ann`b`"               => "ann"
  "``a ` @ann`` @bo"         => "bo"
  "`a `` @ann` @bo"          => "bo"
  "`a ``` @ann` @bo"         => "bo"
  "````\n```\n@ann\n````@bo" => "bo"
  "`a\n@ann` @bo"            => "bo"
  "it`s @ann"                => "ann"
  "``@ann `@bo`"             => "ann"
  "```\n@ann\n> a\n```\n@bo" => "bo"
  "@ann ```\n@bo"            => "ann"
  "```\n> a``` @ann\n@bo"    => "bo"
}

test "a stray backtick doesn't open up the block of code below it" {
  expect found("it`s broken:\n```\necho `date` @ann\n```\n@bo look") == "bo"
}

// Blank lines.
test found {
  "it`s done\n\n@bo see `@ann`"        => "bo"
  "it`s done\r\n \t\r\n@bo see `@ann`" => "bo"
  "`a\r\n@ann` @bo"                    => "bo"
  "```\na\n\n@ann\n```\n@bo"           => "bo"
  "``a\n\n@ann``"                      => "ann"
}

const pasted_spaces = ["\u{a0}", "\u{3000}", "\u{200b}", "\u{200e}", "\u{200f}", "\u{feff}"]

test "a quotation may come after a space that pasted text has" {
  expect found("{each(pasted_spaces)}> @cy\n@bo") == "bo"
}

// Pasted spaces.
test found {
  "@bo\n \u{200f}\u{a0}> @cy" => "bo"
  "x\u{a0}> @cy"              => "cy"
  "\u{a0}@cy"                 => "cy"
  "it`s\n\u{a0}\n@bo it`s"    => "bo"
}

test "no other character counts as a space before a quotation" (c: Char) {
  is_skipped = c is ' ' | '\t' | '\n' | '\r' | '>' or pasted_spaces.has("{c}")
  expect found("{c}> @cy") == if is_skipped { "" } else { "cy" }
}

test "later in a line, a pasted space is what it was" {
  space = each(pasted_spaces)
  expect found("a{space}> @ann `b{space}```\n@bo` @cy") == "ann cy"
  expect found("https://a{space}@ann") == if space is "\u{a0}" | "\u{3000}" { "ann" } else { "" }
}

test "a fenced block adds no names, and changes none around it" (
  above: [Scrap],
  code: [Scrap],
  below: [Scrap],
) {
  fence = each("```", " \t````", "\u{feff}\u{a0}```")
  (top, bottom) = (text_of(above).replace("ann", "bo"), text_of(below).replace("ann", "cy"))
  expect names_in("{top}\n{fence}\n{text_of(code)}\n{fence}\n{bottom}")
    == names_in(top) + names_in(bottom)
}

test "a paragraph changes no name in another, whatever blank line parts them" (
  above: [Scrap],
  below: [Scrap],
) {
  gap = "{each("\n", "\r", "\r\n")}{each("", " ", "\t ")}{each("\n", "\r", "\r\n")}"
  if gap == "\r\n" { return }  // That's one ending, so there's no line inside it.
  (top, bottom) = (text_of(above).replace("ann", "bo"), text_of(below))
  expect names_in("{top}{gap}{bottom}") == names_in(top) + names_in(bottom)
}

test "pasted spaces at the start of its lines change no name in a text" (
  lines: [([u8], Bool, [Scrap])],
) {
  var typed = "", pasted = ""
  for i, (indent, is_fence, scraps) in lines {
    line = (if is_fence { "```" } else { "" }) + text_of(scraps).replace("ann", "p{i}") + "\n"
    typed.add(line)
    pasted.add(indent.map(n => pasted_spaces.get(n % 7) else " ").join("") + line)
  }

  expect names_in(pasted) == names_in(typed)
}

test "code goes on over lines that aren't blank, and a fence over those that are" {
  (ticks, end) = ("`".repeat(each(1..=4)), each("\n", "\r", "\r\n"))
  line = each("", " \t", " a ", ">", "\u{c}", "\u{a0}")
  is_cut = ticks.size < 3 and line is "" | " \t" | "\u{a0}"
  expect found("{ticks}{end}{line}{end}@ann{ticks} @bo") == if is_cut { "ann bo" } else { "bo" }
}

test "no text panics, and quoting or fencing it silences it" (text: Text) {
  _ = names_in(text)
  expect found(">" + text.replace("\n", "\n>").replace("\r", "\r>")) == ""
  fence = "`".repeat(max(text.size + 1, 3))
  expect found("{fence} {text}\n@ann {fence} @bo") == "bo"
}

// The claims leave open which characters beyond ASCII belong to a word.
test "a letter, a digit or a mark in any script joins a name, and nothing else does" (c: Char) {
  if Int(c) < 128 { return }
  category = unicode.category(c).name
  is_a_mark = category is "nonspacing_mark" | "spacing_mark"
  is_letter_or_digit = category.ends_with("_letter") or category == "decimal_number"
  expect found("@ann{c} @bo") == if is_letter_or_digit or is_a_mark { "bo" } else { "ann bo" }
  expect found("{c}@ann @bo") == if is_letter_or_digit { "bo" } else { "ann bo" }
  expect found("a{c}@ann @bo") == if is_letter_or_digit or is_a_mark { "bo" } else { "ann bo" }
  expect found("https://a/{c}/@ann") == if c.is_space() or c is '，' | '。' { "ann" } else { "" }
}

// Other scripts.
test found {
  "日本@ann ٣@bo"                 => ""
  "@ann日本 @bo٣ @cy-é"           => ""
  "「@ann」、@bo。"               => "ann bo"
  "https://a.example\u{3000}@ann" => "ann"
  "@\u{212a}im"                   => ""
}
