// The caller's badges, what's behind them, and marking that as read.
import error
import json { Json }
import server/http { Request, Response, SignedIn }
import server/verbs { Verbs }
import /src/badges
import /src/badges_spec { is_countable, unread_anywhere }
import /src/name { Name }
import /src/people
import /src/read_marks
import /src/state { database, Place, State, Tick }
import /src/state_spec { is_valid }
import ./address { Address }
import ./paging { Page, Wanted }
import ./retries
import ./views { MentionView, MessageView }

pub fn add_routes(edit router: http.Router<Text>) {
  router.read("GET /badges", show_badges)
  router.read("GET /channels/:place/unread", list_unread)
  router.read("GET /channels/:place/unread-mentions", list_unread_mentions)
  router.write("POST /channels/:place/read", mark_read)
}

data BadgeView is Json { place: Address, unread: Int, mentions: Int }

fn BadgeView.of(place: Place, badge: badges.Badge) -> BadgeView {
  BadgeView { place: Address.of(place), unread: badge.unread, mentions: badge.mentions }
}

// Reading a place through `as_of` clears just what's counted here, whatever has come since.
data BadgesView is Json { unread: Int, mentions: Int, as_of: Tick, places: List<BadgeView> }

fn BadgesView.of(state: State, person: Name) -> BadgesView {
  // Each badge is sent with its own place and counts.
  spec all = badges.all_badges(state, person)
  claim result.places.size == all.size and every i, (place, badge) in all {
    result.places[i].place == Address.of(place)
      and result.places[i].unread == badge.unread
      and result.places[i].mentions == badge.mentions
  }

  claim if is_countable(state) and is_valid(state) {
    result.unread == unread_anywhere(state, person).size()
  }

  claim result.mentions == all.sum(each_one => each_one.1.mentions)
  claim result.as_of == state.last_tick

  places = badges.all_badges(state, person).map(((place, badge)) => BadgeView.of(place, badge))
  BadgesView {
    unread: places.sum(badge => badge.unread),
    mentions: places.sum(badge => badge.mentions),
    as_of: state.last_tick,
    places,
  }
}

fn show_badges(caller: SignedIn<Text>, request: Request) -> BadgesView {
  database.read(request, state => BadgesView.of(state, people.name_of(state, caller.id)))
}

fn list_unread(
  caller: SignedIn<Text>,
  request: Request,
  place: Address,
  wanted: Wanted,
) -> Page<MessageView> {
  database.read(request, state => {
    me = people.name_of(state, caller.id)
    page = badges.unread_page(state, me, place.find(state, me), wanted.from, wanted.limit)
    Page {
      items: page.items.map(((id, message)) => MessageView.of(state, me, id, message)),
      next: page.next,
    }
  })
}

fn list_unread_mentions(
  caller: SignedIn<Text>,
  request: Request,
  place: Address,
  wanted: Wanted,
) -> Page<MentionView> {
  database.read(request, state => {
    me = people.name_of(state, caller.id)
    rows = badges.unread_mentions(state, me, place.find(state, me))
    Page.of(
      rows.page(wanted.from, wanted.limit, (key, mention) => MentionView.of(state, key, mention))
    )
  })
}

data Reading is Json { through: Tick }

fn mark_read(
  caller: SignedIn<Text>,
  request: Request,
  place: Address,
  reading: Reading,
) -> Response {
  retries.check_channel(caller, place.channel)
  database.write(request, caller, (state, tx) => {
    me = people.name_of(state, tx.user_id)
    found = place.find(state, me)
    read_marks.mark_read(edit state, me, found, reading.through)
    badge_reply(state, me, found)
  }) catch error.Error { status: 507, .. } {
    // There's no room for an idempotency key either, but this is harmless to repeat.
    database.change(caller, (state, tx) => {
      me = people.name_of(state, tx.user_id)
      found = place.find(state, me)
      read_marks.mark_read_when_full(edit state, me, found, reading.through)
      badge_reply(state, me, found)
    })
  }
}

fn badge_reply(state: State, person: Name, place: Place) -> Response {
  http.json_of(200, BadgeView.of(place, badges.badge(state, person, place)))
}
