// A read mark is the tick through which a person has read a place. It's stored in one of two ways,
// which other modules needn't tell apart.
//
// Usually it's a tick in the table `read_marks`. But people have to be able to lower a badge when
// memory is full, and a full store refuses a new row, even in exchange for an old one, and a row
// that grows. Every badge already has a row in the table `news`, so that row holds a `Bookmark` of
// a fixed size, and with memory full the mark goes there. It moves to `read_marks` when the row is
// removed. Until then there may be a mark in both tables, and the later one counts.
import error
import server/store
import ./badges
import ./badges_spec { clears_just, has_items, is_countable, keeps_marks, mark }
import ./name { Name }
import ./state { Place, State, Tick }
import ./state_spec { is_valid, keeps_news }

// This is bytes because the store packs a small Int into less room than a large one.
pub type Bookmark { bytes: [u8; 8] } where bytes[0] < 128

// Where there's one now, older builds saved nothing.
pub Bookmark is store.Row {
  version = 2
  fn upgrade(take _old: ()) -> Bookmark { Bookmark.blank() }
}

// A bookmark that holds no mark. Ticks begin at 1, so reading through 0 is reading nothing.
pub fn Bookmark.blank() -> Bookmark { Bookmark.at(0) }

pub fn Bookmark.at(tick: Int) -> Bookmark {
  require tick >= 0
  claim result.tick() == tick

  Bookmark { bytes: u64(tick).be_bytes() }
}

pub fn Bookmark.tick(self) -> Int {
  claim result >= 0

  Int(@bytes.be64(0) else panic("it has eight bytes"))
}

// Returns this person's mark in this place, which is 0 if they've read nothing there.
pub fn read_through(state: State, person: Name, place: Place) -> Tick {
  claim result == mark(state, person, place)

  max(state.read_marks.get((person, place)) else 0, state.news.get((person, place))?.tick() else 0)
}

// Marks what had happened in this place by `through` as read. A mark never moves back, so a slow
// device can't undo what another has read.
pub fn mark_read(edit state: State, person: Name, place: Place, through: Tick) {
  claim succeeds == (0 <= through <= old state.last_tick)
  claim if fails { identical(state, old state) }
  claim if succeeds { clears_just(state, old state, person, place, through) }
  claim if succeeds and is_countable(state) and is_valid(old state) { is_valid(state) }

  check_has_happened(state, through)
  advance(edit state, person, place, through)
  badges.tidy_news(edit state, person, place)
}

// Does the same in a way that a full store accepts, wherever the person has a badge. The badge's
// row of `news` stays even if it's now zero, since that's where the mark is. Elsewhere there's only
// the usual way, which the store may refuse.
pub fn mark_read_when_full(edit state: State, person: Name, place: Place, through: Tick) {
  claim succeeds == (0 <= through <= old state.last_tick)
  claim if fails { identical(state, old state) }
  claim if succeeds { clears_just(state, old state, person, place, through) }
  claim if succeeds and is_countable(state) and is_valid(old state) { is_valid(state) }

  // Wherever they have a badge, it adds no row, and changes at most a bookmark.
  claim if is_valid(old state) and has_items(old state, person, place) {
    identical(state, State { ..old state, news: state.news })
      and keeps_news(old state.news, state.news)
  }

  if not state.news.has((person, place)) { return mark_read(edit state, person, place, through) }
  check_has_happened(state, through)
  state.news.put((person, place), Bookmark.at(max(through, read_through(state, person, place))))
}

fn check_has_happened(state: State, through: Tick) {
  if not 0 <= through <= state.last_tick {
    fail error.bad_request("`through` hasn't happened yet, or is negative.")
  }
}

fn advance(edit state: State, person: Name, place: Place, through: Tick) {
  if through > read_through(state, person, place) { state.read_marks.put((person, place), through) }
}

// Removes a row of `news`, and moves any mark in its bookmark to `read_marks`.
pub fn remove_news_and_keep_mark(edit state: State, person: Name, place: Place) {
  claim keeps_marks(state, old state)
  claim state.news.differs_only_at(old state.news, (person, place))

  bookmark = state.news.get((person, place)) else return
  state.news.remove((person, place))
  if bookmark != Bookmark.blank() { advance(edit state, person, place, bookmark.tick()) }
}

// Whether `rule` holds of each mark that a change has moved, given its old and its new tick. One
// that has only passed from `news` to `read_marks` hasn't moved.
pub inline fn all_moved(
  before: State,
  after: State,
  rule: fn((Name, Place), Tick, Tick) -> Bool,
) -> Bool {
  after.read_marks.all_changes(before.read_marks, (key, _, _) => obeys(before, after, key, rule))
    and after.news.all_changes(before.news, (key, was, now) => {
      // One post may list thousands of badges, so don't look up their marks.
      (was?.tick() else 0) == (now?.tick() else 0) or obeys(before, after, key, rule)
    })
}

inline fn obeys(
  before: State,
  after: State,
  key: (Name, Place),
  rule: fn((Name, Place), Tick, Tick) -> Bool,
) -> Bool {
  (was, now) = (read_through(before, key.0, key.1), read_through(after, key.0, key.1))
  was == now or rule(key, was, now)
}
