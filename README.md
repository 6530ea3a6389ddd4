# Mentions and Unread Badges

This is a chat server for one team, and its job is to keep unread badges that people can trust.
Members write in channels and side threads, and mention people or groups, which can contain other
groups. The server works out whom each message addresses and why, who follows each thread, and what
each member hasn't read, even as messages are edited and deleted. It has no screens of its own, so
you use it by sending it JSON over HTTP.

## Trying it out

Build the server and start it. The two `ADMIN_` settings create the owner, who is the first
administrator.

    stet build
    ADMIN_NAME=root ADMIN_PASSWORD='a long secret phrase' tmp/main

Then paste this into another shell, which needs bash, curl and Python. The owner logs in and Ann
joins. The owner puts her in the group `web`, which is inside `eng`, and writes to `@eng`.

    api() { curl -s "127.0.0.1:8080$2" -H "Authorization: Bearer $1" "${@:3}"; echo; }
    token() {
      curl -s "127.0.0.1:8080$1" --json "$2" |
        python3 -c 'import json, sys; print(json.load(sys.stdin)["token"])'
    }
    root=$(token /login '{"name": "root", "password": "a long secret phrase"}')
    ann=$(token /join '{"name": "ann", "password": "another long phrase"}')

    api $root /groups --json '{"name": "eng"}'
    api $root /groups --json '{"name": "web"}'
    api $root /groups/eng/members/web -X PUT
    api $root /groups/web/members/ann -X PUT
    api $root /channels --json '{"name": "general"}'
    api $root /channels/general/messages --json '{"text": "@eng we ship today"}'
    api $root /channels/general:1/messages --json '{"text": "a reply, with `@ann` in code"}'

Ann has been mentioned once, through the two groups, and so she follows that message's thread. The
reply there is unread, but it doesn't mention her, because her name is in a code span. Her badge for
the thread goes once she has read it. Each comment below shows what the line above it prints.

    api $ann /messages/1/mentions
    # {"items":[{"name":"ann","reason":{"kind":"group","via":["eng","web"]}}],"next":null}
    api $ann /badges
    # {"unread":1,"mentions":1,"as_of":2,"places":[{"place":"general","unread":0,"mentions":1},{"place":"general:1","unread":1,"mentions":0}]}
    api $ann /channels/general:1/read --json '{"through": 2}'
    # {"place":"general:1","unread":0,"mentions":0}

The server has saved all of that in the folder data/. To start afresh, stop it and delete data/.

## Looking after a server

- It listens on `HOST` and `PORT`, which default to 127.0.0.1 and 8080, and keeps its data in the
  folder that `DATA` names. `ADMIN_PASSWORD` sets only the owner's first password, and
  `POST /password` changes it.
- **Set `JOIN_CODE` before strangers can reach the server,** or anyone can join and read every
  public channel. `POST /join` then needs exactly that text as `code`. Make it hard to guess. To
  change it, restart the server, which leaves members and their sessions alone.
- **Back up the data before you upgrade,** since an older build may refuse it afterwards. Stop the
  server, and then copy the folder.
- The server also holds all of its data in memory, and `STET_MEMORY` sets how much it may use, as in
  `STET_MEMORY=2G`. When memory is full, writes that add data get 507, and **logins can get 507
  too.** So can deleting a message to thousands of people. The cure is to restart with more memory.
  **Restarting with less makes requests fail.**
- With memory full, people who are logged in can still mark things read wherever they have a badge.
  Elsewhere that may get 507.

## Markup

- `@name` mentions a person, or everyone in a group and the groups inside it. Case doesn't matter.
- A line that begins with `>` is a quotation.
- A code span runs from some backticks to the next run of just as many, on any line. Three or more
  are a fence, and one or two don't reach past a blank line, or a fence that begins a line.
- At the start of a line, a tab, U+00A0, U+3000, U+200B, U+200E, U+200F and U+FEFF count as spaces,
  which may come before a `>` or a fence, or fill a blank line.
- A link runs from `://` to the first white space, backtick, `>`, `，`, `。`, or `)` that has no `(`
  before it in that link. So `[doc](https://example.com/@ann),@bo` mentions just Bo.
- `\@name`, an email address and a name in a quotation, a code span or a link mention nobody.

## Badges

A *place* is a channel, such as `general`, or the thread of one of its messages, such as
`general:42`. You have two counts in each place:

- `unread` is other people's messages since you followed the place, that you haven't read.
- `mentions` is the mentions of you there that you haven't read, whether or not you follow it.

You follow a channel by asking to, creating it, being added to it or writing in it. You follow a
thread by asking to, or by writing or being mentioned in it or in its first message.

Each post, edit and deletion takes the next *tick*, and a message's id is the tick of its posting.
To mark a place read, say through which tick. That can be a message's `id`, a mention's `tick`, or
the `as_of` that came with your badges. Whatever happened later stays unread, including a mention
that an edit has added to an old message.

Every mention has a *reason*: either you were named, or it lists the groups that lead from a name in
the text to you. An edit alerts people only through the names that it adds. Someone who has left a
group keeps their mention for as long as the message names the group that begins their reason. So
mending a typo moves nobody's badges.

## Private channels

A channel is public unless you ask otherwise. One that's created with `"private": true` stays
private, and its creator is its first member. For everyone else, even the owner, it and its threads
and messages get the same 404 as ones that never existed, and are in no list.

- Any member may add a person, or everyone whom a group reaches today. Later changes to the group
  move nobody in or out. A new member can read the whole history, and follows the channel from then
  on. Nothing earlier is unread for them or mentions them.
- A message there mentions only members. The answer to a post or an edit has `left_out`, which is
  how many outsiders its names reach. In a public channel that's 0.
- Any member may remove anyone, or leave, unless they're the last (409 `last_member`). That person
  at once stops following the channel and its threads, and loses all of their mentions there. Their
  messages stay. If they're added again they're a new member, who can edit and delete those.
- What they leave behind is cleared away in the background. Adding them again before that's over
  waits for it, with no time limit, and then adds all of a group at once.

Adding and removing take no tick. A public channel has no members to list or change (409 `public`).

## Sharing

A post with `"shares": ID` passes on an earlier message from any place, and its `text` is the
sharer's comment. Every message has `shared`, which is the original's `id`, `place`, `author` and
`text` as they are now. If the original is itself a share, that text is just its comment.

`shared` is null if the message shares nothing, if either of the two has been deleted, or if the
reader is outside the original's private channel. So a private message may be shared anywhere, and
outsiders see only the comment.

Otherwise a share is an ordinary post. Only its comment mentions people, an edit changes only the
comment, and nothing happens to the original. An unknown original gets 404, and a deleted one gets
409 `deleted`.

## Routes

Bodies are JSON. All but the first and the last row need `Authorization: Bearer TOKEN`.

| Route | What it does |
|-|-|
| `POST /join`, `POST /login` | Take `name` and `password`, and return a `token`. Joining also takes the `code` |
| `POST /logout` | Ends the session |
| `POST /password` | Takes `old_password` and `new_password`, ends all of your sessions, and returns a new `token`. A wrong old one gets 403 `bad_password` |
| `GET /people`, `GET /groups`, `GET /channels` | List names |
| `PUT`, `DELETE /admins/NAME` | Appoint an administrator (administrators), or dismiss one (the owner) |
| `POST /groups`, `DELETE /groups/NAME` | Create a group from its `name`, or delete it (administrators) |
| `GET /groups/NAME/members` | Lists the people and groups that are directly in it |
| `PUT`, `DELETE /groups/NAME/members/NAME` | Add or remove a person or a group (administrators) |
| `POST /channels` | Creates a channel from its `name`, and `private` if that's given |
| `GET /channels/NAME` | Shows its `name`, and whether it's `private` |
| `GET /channels/NAME/members` | Lists a private channel's members |
| `PUT`, `DELETE /channels/NAME/members/NAME` | Add a person or a group's people, or remove a person |
| `POST /channels/PLACE/messages` | Posts a `text`, and `shares` a message if that's given |
| `GET /channels/PLACE/messages` | Lists its messages, newest first |
| `GET`, `PATCH`, `DELETE /messages/ID` | Show a message, or replace the `text` of your own, or delete it |
| `GET /messages/ID/mentions` | Lists whom it addresses, and why |
| `PUT`, `DELETE /channels/PLACE/follow` | Follow it, or stop |
| `GET /channels/PLACE/followers`, `GET /following` | List who follows it, or what you follow |
| `GET /badges` | Shows your totals, and each of your badges that isn't zero |
| `GET /channels/PLACE/unread` | Lists the messages behind its `unread`, oldest first |
| `GET /channels/PLACE/unread-mentions` | Lists the mentions behind its `mentions`, oldest first |
| `POST /channels/PLACE/read` | Marks it read `through` a tick, and returns what's left of its badge |
| `GET /mentions` | Lists every mention of you, newest first, with its `reason` and `is_read` |
| `GET /healthz` | Says whether it's ready |

A list is `{"items": […], "next": …}`. Pass `next` as `?from=` for the next page. A page has up to
50 items, or you can ask for 1 to 200 with `?limit=`. An error is `{"error": CODE, "message": …}`.

## Retrying a request

Send an `Idempotency-Key` header with a write to make it safe to retry. A retry with the same key
isn't done twice, and usually gets the first answer. These retries get a different one:

- A retried join gets 409 `taken`, so log in instead.
- An administrator who has since been dismissed gets 409 `role_lowered`.
- A retried change of password gets 401, since its session has ended. Log in to see if it was done.
- Someone who has since left a private channel, or been removed, gets 404 for a write that they made
  there, including leaving. It isn't done again even once they're added back.
- A retried post or edit shows `shared` as it is now.
- If a place was marked read with memory full, the retry may get the badge as it is now.

## Limits

- A message has up to 8,000 bytes, and can't be blank.
- A team has up to 5,000 people, and joining a full one gets 507 `full`. It has up to 2,000 groups,
  which list up to 100,000 members in all, and nest up to 32 deep.
- A person may create 1,000 channels, and post 1,000,000 messages, counting deleted ones.
- Members are trusted, so there's no quota on mentions. A message to 5,000 people takes about 0.5 MB
  of memory, or about 10 MB through the deepest groups. For now nobody can be removed from the team.
- A deleted text can stay in the data folder for a while, and in its author's retry.
- A private channel's name is still taken, so an outsider who tries to create it gets 409 `taken`.
- Ticks are shared by all channels, so gaps in them show an outsider that something happened.
- Quotation marks don't make a quotation, so `ask "@ann"` mentions Ann.
- `- > @cy` alerts Cy, and so do `@cy.smith` and `@cy/pkg`.
- A fence may close in the middle of a line, so code that contains a fence needs a longer one around
  it. A backslash doesn't escape a backtick. Indented lines and `~~~` aren't code.
- A link needs its `://`, so `example.com/@ann` mentions Ann. `@annさん` needs a space to mention her.
- A link's parentheses don't pair up, so after one `(` no `)` ends it. That's why
  `[doc](https://x.com/A_(b)),@bo` mentions nobody. Put a space before the `@`.
- A `from` that isn't one of that list's cursors gets the first page.
- `/badges` has no pages. With 100,000 unread threads it takes 0.6 s and sends 4 MB.

## How fast it is

These times are from four cores.

- A message that mentions 5,000 people through 32 groups takes about 0.2 s to post, edit or delete.
- Counting a badge of 200,000 unread mentions takes about 2 ms, and so does removing someone who has
  that many. Clearing those away takes about 4 s, while other writes go on.
- Editing a message that has been shared 50,000 times takes about 2 ms.
- Adding back a group whose people had 2,000,000 mentions in the channel takes 30 to 75 s, and other
  posts meanwhile take under 0.2 s.

`slow/add_back.py tmp/main` measures the last of those, and `slow/largest.py tmp/main` tries the
rest with the largest team.

## What's proved, and what's only tested

The compiler has checked a *proved* rule for every possible input. A *tested* rule has only been
tried on examples, many of them random. `stet prove` checks the proofs, and `stet test --scripts`
runs the tests.

These are proved:

- A name inside a quotation, a code span or a link doesn't count as a mention.
- A new message mentions exactly the people whom its names reach, through any depth of groups, apart
  from its author and anyone outside its channel. Each gets a true reason.
- An edit alerts only people whom an added name reaches, and a deleted message mentions nobody.
- A badge's `unread` is the number of messages that you haven't read there, whatever has been edited
  or deleted, and `/badges` misses no place where you have something to read.
- Nobody else can mark something read for you, or change your messages. Only an administrator can
  change a group.
- Someone outside a private channel can't write in it or change its members, and a post there
  doesn't mention them.

These are only tested:

- A badge's `mentions` is counted correctly, and a reason is the shortest one.
- Every route hides a private channel from outsiders.
- Each route passes on the right person, place and text, and sends the right JSON. A list's pages
  have every item once and in order.
- What the server has acknowledged survives a crash, and a retry isn't done twice.
- Logging in and changing a password work as described, and nobody else can tell what you've read.
- No group contains itself, and the limits on sizes hold.

The proofs don't promise that an allowed request goes through, since it could still run out of time
or memory, be refused by the store, or stop on an internal error. They trust the library that stores
the data. Most of those about badges, following and private channels also need the saved data to be
consistent. That's proved of a new server and after every change, but data that an older build saved
isn't checked. They suppose fewer than 2^50 messages too, which the limits ensure.

The rest of this page gives the details, for those who need them.

### Mentions
It's proved that:

- An `@name` counts just when it's outside quotations, code spans and links, isn't escaped, and
  isn't part of a word or an email address. Those terms are as Markup and NOTES.md define them,
  which isn't always as Markdown does.
- After an edit, a message mentions exactly those whom an added name reaches, and those who had a
  mention and are still reached, or whose reason begins with a group that's still named. That never
  includes its author or an outsider. Those whom the text reaches get today's reason, and the rest
  keep theirs.
- A post, an edit or a deletion changes no other message or its mentions. The only other way to lose
  a mention is to be removed from its channel.
- An edit that adds no name and drops none changes nobody's unread items or following. That may be
  false of a message that an older build read differently, as NOTES.md explains.
- A new message is unread for everyone else who follows its place, and so is each of its mentions.
  Neither an edit nor a deletion makes a message unread.
- Inside a channel, the code that posts refuses only someone over their limit of messages, or a
  share of a message that they can't read, and then changes nothing. An author may delete their
  message, and edit it until then.

A mention is stored under its message and its person, so nobody can be mentioned twice. Only tests
check whether a character beyond ASCII makes a name part of a longer word, and how a tie between
reasons is settled.

### Following
It's proved that:

- Asking to follow a place, or to stop, does that, and changes no other following.
- After a post, its author follows its place and its thread, and those whom it mentions follow its
  thread. Nobody else starts to follow anything, nobody stops, and no other message becomes read or
  unread.
- After an edit, those whom it adds follow its thread.
- An edit or a deletion takes no other message out of anyone's `unread`, except in its own thread,
  for its author or someone whom it has stopped mentioning.

Only tests check who stops following a thread after an edit or a deletion, and that creating a
channel follows it.

### Badges
It's proved that:

- The list behind a place's `unread` has only unread messages.
- The code that finds your unread mentions in a place finds all of them, and no others.
- `/badges` has each place where you have something to read, once, and no others, so none in a
  channel that you're outside. Its totals are the sums of its places' counts.
- Marking a place read clears just your own items there, up to the tick that you gave.
- The way of marking that's used when memory is full stores no new row where you have a badge.

Only tests check the counting and listing of those mentions, that marking really works with memory
full, and that an emptied badge leaves nothing behind to slow `/badges`, unless memory was full.

### Private channels
It's proved that:

- The code that finds a channel, a place or a message refuses an outsider.
- The lists of followers, of what you follow, of a message's mentions and of your own show nobody in
  a channel that they're outside.
- Any member may add a person or a group, once anything that those people left behind there has been
  cleared away. That adds just the people whom the name reaches, and those who are new follow the
  channel from then on. No other following changes, and nobody gains or loses a mention or an item
  to read, even if they were a member before.
- Any member may remove a person, but the last can't leave. That takes away the person's membership,
  following and mentions there. Nobody else's following, mentions or unread items change, and nor do
  theirs in another channel.
- Clearing away what they left changes nobody's following or unread items, and takes no mention from
  anyone else.
- `left_out` is the number of people outside the channel whom the text's names reach.

Only tests check that an outsider's 404 looks like any other, that `/channels` and its cursors hide
a channel, that a retry shows an outsider nothing, and that a message's `mentioned` leaves out those
who were removed. The same goes for the clearing coming to an end, and for adding people back after
waiting for it.

### Sharing
It's proved that:

- A share is saved with its original's id, and takes one tick. All that's proved of a post's
  mentions, unread items and following holds of a share, with its comment as the text.
- The code that works out `shared` gives the original's id, place, author and present text, just
  when neither message is deleted and the reader is inside the original's channel.

Only tests check that each route asks that for the right reader, and that a retry's answer is
brought up to date.

### Joining
It's proved that `POST /join` signs nobody up until the check of the join code has passed, which it
does just when no code is set, or the one offered has the same bytes. No other route calls the
functions that it uses to sign up and add a person.

Only tests check the reading of the code from `JOIN_CODE` and from the request, the limit on tries,
and that the code is in no answer or log.

### Rules on every change
The server refuses any change to its data that breaks a rule in src/rules/. It's also proved that
no route can break these:

- A person keeps their name, and a channel stays public or private.
- A message stays in its place, stays deleted, and keeps what it shares, which its author could read
  when they posted it.
- Nothing is marked read before it has happened or by an outsider, and a read mark never moves back.

These other rules there are checked as each change is made:

- No name is both a person's and a group's.
- A mention comes from its message's author, and is for someone else.
- Nobody changes what another person chose to follow.
- Every badge that the change leaves above zero will be found by `/badges`.

The exceptions are that someone who is added to a channel starts to follow it, and that someone who
is removed loses their following and mentions there.

### How it's tested
The tests run random histories of posts, shares, edits, deletions, group changes, adding and
removing, reading and refused requests. They compare the results with a second, much plainer version
of the service, both in the data after every step and through the routes. Simulations cover
overlapping requests, crashes, disk faults and retries, and test/full_memory.py fills a real
server's memory.

`slow/upgrade.py OLD tmp/main` checks that the data of a build from before `POST /password` opens as
it was.
