// The names of people, groups and channels.

// A name has one spelling, in lower case. It begins and ends with a letter or a digit, so that the
// punctuation in `_@ann_` or `@ann--` is never part of one.
pub type Name = Text
  where is_name(it),
    "must be 1 to 32 of a-z, 0-9, - and _, and begin and end with a letter or a digit"

const max_size = 32

pub fn is_name(text: Str) -> Bool {
  1 <= text.size <= max_size
    and text.bytes.all(byte => byte is 'a'..='z' | '0'..='9' or is_joiner(byte))
    and not is_joiner(text[0])
    and not is_joiner(text[text.size - 1])
}

// Whether this byte may only stand in the middle of a name.
fn is_joiner(byte: u8) -> Bool { byte is '-' | '_' }

test is_name {
  "ann"                               => true
  "7"                                 => true
  "on-call_2"                         => true
  "abcdefghijklmnopqrstuvwxyz012345"  => true
  "abcdefghijklmnopqrstuvwxyz0123456" => false
  ""                                  => false
  "Ann"                               => false
  "ann-"                              => false
  "_ann"                              => false
  "a.b"                               => false
  "josé"                              => false
}
