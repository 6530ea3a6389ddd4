// An inbox is a person and a place, written as one text, by which mentions are indexed. A proof can
// follow a range of keys that have two plain parts, but not of (Name, Place, Tick).
import ./name { Name }
import ./state { Place }

pub type Inbox = Text

pub fn inbox(person: Name, place: Place) -> Inbox { "{person} {place.channel} {place.root}" }

// A person's inboxes in a channel are those from the first of these texts up to the second.
pub fn inboxes_in(person: Name, channel: Name) -> (Inbox, Inbox) {
  ("{person} {channel} ", "{person} {channel}!")
}

pub proof fn inboxes_are_together(person: Name, channel: Name, other: Name, place: Place) {
  (first, end) = (inboxes_in(person, channel).0, inboxes_in(person, channel).1)
  claim (first <= inbox(other, place) < end) == (other == person and place.channel == channel)

  prove inbox(other, place).starts_with(first) == (other == person and place.channel == channel)
  spec stem = person.bytes + [' '] + channel.bytes
  range_is_prefix(stem, inbox(other, place).bytes)
}

// `!` is the byte after a space.
proof fn range_is_prefix(stem: [u8], text: [u8]) {
  claim (stem + [' '] <= text < stem + ['!']) == text.starts_with(stem + [' '])
}

pub proof fn inboxes_differ(person: Name, place: Place, other: Name, other_place: Place) {
  claim if inbox(person, place) == inbox(other, other_place) {
    person == other and place == other_place
  }
}
