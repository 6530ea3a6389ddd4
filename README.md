# Mentions and Unread Badges

An HTTP chat service for one team. Members write in channels and side threads, and mention people or
nested groups. The service works out whom each message addresses and why, who follows each thread,
and what each member hasn't read.

## Running it

    stet build
    ADMIN_NAME=root ADMIN_PASSWORD='a long secret phrase' tmp/main

It listens on `HOST` and `PORT` (127.0.0.1:8080), and keeps its data in the folder `DATA` (data/).
The two `ADMIN_` settings create the owner, who is the first administrator. In another shell, with
curl and Python:

    api() { curl -s "127.0.0.1:8080$2" -H "Authorization: Bearer $1" "${@:3}"; echo; }
    token() {
      curl -s "127.0.0.1:8080$1" --json "$2" |
        python3 -c 'import json, sys; print(json.load(sys.stdin)["token"])'
    }
    root=$(token /login '{"name": "root", "password": "a long secret phrase"}')
    ann=$(token /join '{"name": "ann", "password": "another long phrase"}')

    api $root /groups --json '{"name": "eng"}'
    api $root /groups --json '{"name": "web"}'
    api $root /groups/eng/members/web -X PUT
    api $root /groups/web/members/ann -X PUT
    api $root /channels --json '{"name": "general"}'
    api $root /channels/general/messages --json '{"text": "@eng we ship today"}'
    api $root /channels/general:1/messages --json '{"text": "a reply, with `@ann` in code"}'

    api $ann /mentions   # one, whose reason is {"kind":"group","via":["eng","web"]}
    api $ann /badges     # one mention in general, and one unread message in general:1
    api $ann /channels/general:1/read --json '{"through": 2}'

## Markup

- `@name` mentions a person, or everyone in a group and the groups inside it. Case doesn't matter.
- A line that begins with `>` is a quotation.
- A code span runs from some backticks to the next run of just as many, on any line.
- `\@name`, an email address and a link such as `https://example.com/@name` mention nobody.

## Badges

A *place* is a channel, such as `general`, or the thread of one of its messages, such as
`general:42`. You have two counts in each place:

- `unread` is other people's messages since you followed the place, that you haven't read.
- `mentions` is the mentions of you there that you haven't read, whether or not you follow it.

You follow a channel by asking to, creating it or writing in it. You follow a thread by asking to,
or by writing or being mentioned in it or in its first message.

Each post, edit and deletion takes the next *tick*, and a message's id is the tick of its posting.
To mark a place read, say through which tick. That can be a message's `id`, a mention's `tick`, or
the `as_of` that came with your badges. Whatever happened later stays unread, including a mention
that an edit has added to an old message.

## Routes

Bodies are JSON. All but the first and the last row need `Authorization: Bearer TOKEN`.

| Route | What it does |
|-|-|
| `POST /join`, `POST /login` | Take `name` and `password`, and return a `token` |
| `POST /logout` | Ends the session |
| `GET /people`, `GET /groups`, `GET /channels` | List names |
| `PUT`, `DELETE /admins/NAME` | Appoint an administrator (administrators), or dismiss one (the owner) |
| `POST /groups`, `DELETE /groups/NAME` | Create a group from its `name`, or delete it (administrators) |
| `GET /groups/NAME/members` | Lists the people and groups that are directly in it |
| `PUT`, `DELETE /groups/NAME/members/NAME` | Add or remove a person or a group (administrators) |
| `POST /channels` | Creates a channel from its `name` |
| `POST /channels/PLACE/messages` | Posts a `text` |
| `GET /channels/PLACE/messages` | Lists its messages, newest first |
| `GET`, `PATCH`, `DELETE /messages/ID` | Show a message, or replace the `text` of your own, or delete it |
| `GET /messages/ID/mentions` | Lists whom it addresses, and why |
| `PUT`, `DELETE /channels/PLACE/follow` | Follow it, or stop |
| `GET /channels/PLACE/followers`, `GET /following` | List who follows it, or what you follow |
| `GET /badges` | Shows your totals, and each of your badges that isn't zero |
| `GET /channels/PLACE/unread` | Lists the messages behind its `unread`, oldest first |
| `GET /channels/PLACE/unread-mentions` | Lists the mentions behind its `mentions`, oldest first |
| `POST /channels/PLACE/read` | Marks it read `through` a tick, and returns what's left of its badge |
| `GET /mentions` | Lists every mention of you, newest first, with its `reason` and `is_read` |
| `GET /healthz` | Says whether it's ready |

A list is `{"items": […], "next": …}`. Pass `next` as `?from=` for the next page, and `?limit=` for
up to 200 items. An error is `{"error": CODE, "message": …}`. Send an `Idempotency-Key` header with
a write to make it safe to retry.

## What's proved, and what's tested

Proved, taking the store's tables and indexes to work as documented:

- Every name that's found in a text comes from an `@` outside its quotations and code spans, and no
  such `@` is passed over. Which name an `@` stands for, if any, is only tested.
- Those names reach everyone in their groups, at any depth, and nobody else. Each reason is a real
  chain of groups from a name in the text to the person. That it's the shortest is only tested.
- Working out a message's mentions saves exactly the people it reaches, apart from its author, with
  those reasons. That each post, edit and deletion does this is only tested.
- A place's `unread` is the number of other people's undeleted messages that came after you followed
  it and after your read mark, and its list has nothing else. That the list misses none is only
  tested.

A mention is stored under its message and its person, so there can't be two.

Checked on every change, which is refused otherwise: only its author changes a message, only an
administrator changes a group, a deleted message mentions nobody, and nothing is marked read by
someone else or ahead of time.

Only tested: the `mentions` count, which places `/badges` lists, and who follows what. Random
histories of posts, edits, deletions, group changes and reading are compared with a plain model
after every step. Simulations cover overlapping requests, crashes, disk faults and retries.

`slow/largest.py tmp/main` tries the largest team. On four cores, a message that mentions 5,000
people through 32 groups takes about 0.1 s, and a badge of 200,000 unread mentions about 1 ms.
