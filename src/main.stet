// A chat service for one team, with mentions and unread badges. api/ has the routes, state.stet has
// the data, rules/ checks every change to it, and NOTES.md lists what must always hold.

import cores
import settings
import system
import server/auth
import server/config
import server/http
import server/members
import server/saved_state
import ./api/account_routes
import ./api/badge_routes
import ./api/channel_routes
import ./api/follow_routes
import ./api/group_routes
import ./api/membership_routes
import ./api/mention_routes
import ./api/message_routes
import ./departures
import ./join_code { JoinCode }
import ./people
import ./state { admin_role, database }
import ./sweeper

// No route signs anyone up but `join`, and it only does once the join code has admitted them.
claim before members.sign_up_and_log_in(_, _, _, _) inside account_routes.join {
  JoinCode.admits returned true
}

claim never uses people.add except [account_routes.join, account_routes.add_owner]

// There's no limit to what someone leaves behind in a channel, so a change sweeps one batch at
// most.
claim never uses departures.sweep except [sweeper.sweep]

// One message may mention the whole team, and that has to fit in one change to the store.
const max_people = 5_000

fn add_routes(edit router: http.Router<Text>) {
  account_routes.add_routes(edit router)
  group_routes.add_routes(edit router)
  channel_routes.add_routes(edit router)
  membership_routes.add_routes(edit router)
  message_routes.add_routes(edit router)
  mention_routes.add_routes(edit router)
  follow_routes.add_routes(edit router)
  badge_routes.add_routes(edit router)
  router.background(() => sweeper.run())
  router.health("/healthz", () => true)
}

fn sign_in(request: http.SignInRequest) -> auth.SignIn<Text> {
  members.identify_caller(request, database.members())
}

// HOSTS lists the names that the server answers to, and DATA is the folder for its data.
fn main() {
  system.private_file_modes()  // so that this machine's other users can't read what it saves
  host = settings.host("HOST") else "127.0.0.1"
  port = settings.port("PORT") else 8080
  http_config = http.Config { max_body: 65_536, staff_role: admin_role }

  // Check the settings first, since opening the data may upgrade it, and that can't be undone.
  http_config.validate(host)
  code = JoinCode.from_settings()
  options = saved_state.Options { members: members.Options { max_members: max_people } }
  with saved_state.Store = database.open(options), settings.Given = settings.give(code) {
    account_routes.add_owner()
    cores.each(config.core_count(port), _ => {
      http.serve(
        host,
        port,
        http_config,
        sign_in,
        http.coded_errors,
        add_routes,
        store: database.upkeep(),
      )
    })
  }
}
