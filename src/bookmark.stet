// A read mark that always takes the same room. The store packs a small Int into fewer bytes, so
// moving one of those may add data, and that's refused once memory is full.
import server/store

pub type Bookmark { bytes: [u8; 8] } where bytes[0] < 128

// Where there's one now, older builds saved nothing.
pub Bookmark is store.Row {
  version = 2
  fn upgrade(take _old: ()) -> Bookmark { Bookmark.at(0) }
}

pub fn Bookmark.at(tick: Int) -> Bookmark {
  require tick >= 0
  claim result.tick() == tick

  Bookmark { bytes: u64(tick).be_bytes() }
}

pub fn Bookmark.tick(self) -> Int {
  claim result >= 0

  Int(@bytes.be64(0) else panic("it has eight bytes"))
}
