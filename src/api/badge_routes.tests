import server/scenarios
import /src/scene { badges_of, mark_as_read, say, with_general }

with scenarios

test "a channel's badge counts other people's messages since you followed it" {
  with_general(team => {
    _ = say(team.ann, "general", "before")
    _ = team.bo.put("/channels/general/follow", "")
    first = say(team.ann, "general", "one")
    _ = say(team.bo, "general", "writing doesn't mark anything read")
    _ = say(team.ann, "general", "two @bo")
    _ = team.bo.put("/channels/general/follow", "")
    expect badges_of(team.bo) == "general 2/1"

    unread = team.bo.get("/channels/general/unread")
    expect unread.int_at("items.size") == 2 and unread.int_at("items.0.id") == first
    expect mark_as_read(team.bo, "general", first).body
      == `{"place":"general","unread":1,"mentions":1}`
    expect mark_as_read(team.bo, "general", 0).int_at("unread") == 1
    expect badges_of(team.ann) == "general 1/0"
  })
}

test "a thread has its own badge, and a mention counts where you don't follow" {
  with_general(team => {
    root = say(team.ann, "general", "@bo look")
    _ = say(team.ann, "general:{root}", "here")
    last = say(team.bo, "general:{root}", "@cy too")
    expect badges_of(team.bo) == "general 0/1, general:1 1/0"
    expect badges_of(team.cy) == "general:1 1/1"

    mentions = team.bo.get("/channels/general/unread-mentions")
    expect mentions.int_at("items.size") == 1 and mentions.json_at("items.0.is_read") == "false"
    _ = mark_as_read(team.bo, "general", last)
    expect badges_of(team.bo) == "general:1 1/0"
    expect team.bo.get("/mentions").json_at("items.0.is_read") == "true"
  })
}

test "nothing is marked read before it has happened" {
  with_general(team => {
    _ = say(team.bo, "general", "one")
    as_of = team.ann.get("/badges").int_at("as_of")
    expect mark_as_read(team.ann, "general", as_of + 1).status() == 400
    expect mark_as_read(team.ann, "general", -1).status() == 400
    _ = say(team.bo, "general", "two")
    expect mark_as_read(team.ann, "general", as_of).int_at("unread") == 1
  })
}
