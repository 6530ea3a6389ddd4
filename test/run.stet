// A short check of the built server, on real sockets and files: an empty join code, the longest and
// most awkward messages, a removal that takes several sweeps, and a kill. slow/largest.py tries the
// largest team.
import exec
import json { Json }
import settings
import unix
import web

data Joined is Json { token: Text }
data Named is Json { name: Text }
data Posted is Json { id: Int, mentioned: Int }
data Badges is Json { unread: Int, mentions: Int }

const longest_message = 8_000

// Starts the server, and waits until it says that it's ready.
fn start() -> exec.Child {
  program = settings.program("PROGRAM") else panic("PROGRAM isn't set")
  options = exec.Start { output: :pipe, error: :inherit, overrides: exec.any_environment() }
  :started(server) = exec.start(program, options) else panic("the server didn't start")
  if Exec.stream(server, :output)?.next() is none { panic("the server didn't start") }
  server
}

// A scenario test can't do this, since an empty variable there is an unset one.
fn try_empty_join_code() {
  program = settings.program("PROGRAM") else panic("PROGRAM isn't set")
  options = exec.Start {
    settings: [exec.EnvVar { name: "JOIN_CODE", value: "" }],
    overrides: exec.any_environment(),
  }

  ended = exec.run(program, options, 30s)
  if ended.status is not :exited(2) or not ended.error.contains("JOIN_CODE: is empty") {
    panic("an empty join code wasn't refused")
  }
}

fn join(name: Str) -> web.Client {
  url = settings.url("URL") else panic("URL isn't set")
  var client = web.Client { site: web.site(url) }
  login = json.object().put("name", name).put("password", "a long password").finish()
  client.auth = web.bearer_from_secret(client.post_json<Joined>("/join", login).token, url)
  client
}

fn change_bo(member: web.Client, method: Str) {
  _ = member.request("/channels/plans/members/bo", web.Request { method })
}

// Removes Bo from a private channel where he has more mentions and threads than one sweep takes.
fn remove_with_backlog(ann: web.Client) {
  _ = ann.post_json<Named>("/channels", `{"name":"plans","private":true}`)
  change_bo(ann, "PUT")
  for _ in 0..1_100 {
    _ = ann.post_json<Posted>("/channels/plans/messages", `{"text":"@bo"}`)
  }

  change_bo(ann, "DELETE")
}

fn main() {
  try_empty_join_code()
  var server = start()
  (ann, bo) = (join("ann"), join("bo"))
  _ = ann.post_json<Named>("/channels", `{"name":"general"}`)

  // Each of these makes the parser look far ahead or far back, or takes much room in JSON.
  fillers = ["a", "@", "(@a", "_@", "@é", "` ``", "\n>", "\u{1}", "://(@a", "\n\u{feff}"]
  for filler in fillers {
    text = "@ann " + filler.repeat((longest_message - 5) / filler.size)
    posted =
      bo.post_json<Posted>("/channels/general/messages", json.object().put("text", text).finish())
    if posted.mentioned != 1 { panic("a long message lost its mention") }
  }

  remove_with_backlog(ann)
  _ = exec.stop(server, :kill, 0s)
  server = start()
  if ann.get_json<Badges>("/badges") != (Badges { unread: fillers.size, mentions: fillers.size }) {
    panic("the badges didn't survive a kill")
  }

  no_badges = Badges { unread: 0, mentions: 0 }
  if bo.get_json<Badges>("/badges") != no_badges { panic("a removal didn't survive a kill") }
  change_bo(ann, "PUT")
  if bo.get_json<Badges>("/badges") != no_badges { panic("a new member got old mentions") }

  // On Windows, :term is a kill.
  stopped = exec.stop(server, :term, 10s)
  if stopped is not :exited(0) and Process.system() is not :windows {
    panic("the server didn't stop cleanly")
  }
}
