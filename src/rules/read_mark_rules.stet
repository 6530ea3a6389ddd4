// The rules on read marks, whichever way they're stored.
import server/saved_state { Tx }
import /src/channels { is_open_to }
import /src/name { Name }
import /src/read_marks
import /src/state { State }

pub fn enforce(before: State, after: State, me: Name?, edit tx: Tx) {
  from_inside = read_marks.all_moved(before, after, ((person, place), _, _) => {
    is_open_to(before, place.channel, person)
  })

  kept_from_inside = tx.keeps_rule("an outsider writes nothing in a channel", from_inside)
  proved require kept_from_inside

  own_marks = read_marks.all_moved(before, after, ((person, _), _, _) => person == me)
  kept_own_marks = tx.keeps_rule("people mark things read for themselves", own_marks)
  proved require kept_own_marks

  marks_in_the_past = after.last_tick >= before.last_tick
    and read_marks.all_moved(before, after, (_, _, now) => now <= after.last_tick)
  kept_marks_in_the_past =
    tx.keeps_rule("nothing is read before it has happened", marks_in_the_past)
  proved require kept_marks_in_the_past

  marks_advance = read_marks.all_moved(before, after, (_, was, now) => now >= was)
  kept_marks_advance = tx.keeps_rule("a read mark never moves back", marks_advance)
  proved require kept_marks_advance
}
