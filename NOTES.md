# Notes

## Rules that must always hold
1. A name inside a quotation, a code span or a link never mentions anyone.
2. A new message mentions everyone but its author whom its names reach, through any nesting of
   groups. After an edit it mentions those, but its author, whom an added name reaches, and those
   whom it did mention if a name reaches them or the group that begins their reason is still named.
   It mentions nobody else, and each of them once. In a private channel, all of that is of members
   only, and being removed is the one other way to lose a mention.
3. Every mention comes with a reason, which begins at a name in the text. It was true at the last
   post or edit whose text reached that person.
4. An edit that adds no name and drops none changes nobody's badges or following, whatever has
   happened to the groups.
5. Every badge equals the number of unread items behind it, even after edits and deletions, and
   after people are added and removed.
6. Nothing is marked read for me by anyone else, or before it has happened.
7. Only its author can change a message, and only an administrator can change a group.
8. Nobody outside a private channel reads it, even through a share, writes in it, changes its
   members, follows it, is mentioned in it or has a badge for it.
9. Adding or removing someone changes nobody else's badges or following, and nothing of theirs in
   another channel. If they're added back, they get nothing of their earlier membership.
10. A share gives everyone the same badges and following as a plain post of its comment would.
11. Once an original is edited or deleted, no share shows its old text. The shares keep their own
    texts and mentions, and none becomes unread again.
12. While a join code is set, nobody joins without it. The code is in no answer and no log.
13. Once I've changed my password, neither the old one nor any earlier session works, even after a
    crash.
14. What the service has acknowledged survives a crash, and a retry doesn't post twice.

## Other rules
Joining
- While `JOIN_CODE` is set, a well-formed request to join with a missing or wrong `code` gets 403
  `bad_code`, even if its name is taken. A `code` that isn't a string is a wrong one.
- Wrong codes and sign-ups share a limit for each address: 600 at once, and 600 more over each hour.
  Past it even the right code gets 429. A restart resets the count.
- The owner whom `ADMIN_NAME` names needs no code.
- Without `JOIN_CODE`, any `code` is ignored. If it's set but empty, the server refuses to start.

Passwords
- A password has at least 8 characters and at most 4,096 bytes. It can't be a very common one, or
  its owner's name in any case (400 `bad_password`). A new one may be the same as the old.
- A person gets ten wrong guesses at `old_password`, from all their sessions together, and then one
  every 30 s. Past that even the right one gets 429. Logins are counted apart, and a restart resets
  the count.

Names and groups
- A name is 1 to 32 of `a-z`, `0-9`, `-` and `_`, and begins and ends with a letter or a digit.
  People and groups share one set of names, and channels have their own.
- Nobody can change their own role or an equal's (403 `outranked`), even to the one it already is.
- A group can't contain itself, however indirectly (409 `cycle`).
- Deleting a group takes it out of the groups that listed it. Old reasons still name it.

Markup
- A backtick in a quotation can close a code span, but can't open one.
- A line ends at `\n`, `\r` or `\r\n`, and is blank if it has nothing but spaces.
- One or two backticks that nothing closes are plain text. Three or more hide the rest of the text.
- The whole word after `@` has to be the name, less any `-` or `_` at its end, so `@josé` doesn't
  mention `jos`. An `@` straight after a letter or a digit, in any script, mentions nobody.
- An `@` straight after ASCII punctuation is in an email address if its name is followed by a dot
  and an ASCII letter or digit. So `c++@eng.org` mentions nobody, and `+@eng` mentions `eng`.
- A name that belongs to nobody is plain text.

Mentions
- A mention has one reason. Being named beats any group, and a shorter chain beats a longer one. A
  tie goes to the group that was written first, and then by the alphabet.
- An edit adds a name if it counts as a mention in the new text and not in the text just before,
  whatever its case or position, and whether or not it then belonged to anyone.
- A message that an older build read differently keeps its mentions until an edit, which reads both
  texts by today's markup. Someone whose name is now in code or a quotation then loses their mention
  even if no name changes, since rule 1 outranks rule 4. Someone whose name that build missed isn't
  alerted.
- Someone who is mentioned both before and after an edit keeps their mention's tick, read or unread.
- After an edit, a reason is the best among all of the text's names, through today's groups. Someone
  whom none of them reaches keeps the reason that they had, even if its group has been deleted.
- A mention in a thread's first message counts in the channel's badge, and not the thread's.

Messages, threads and following
- A text is blank (400) if it has only white space and zero-width characters, such as U+200B.
- Threads don't nest. Reading or leaving a channel does nothing to its threads.
- A deleted message stays in the history with a null `text`. It can't be edited (409 `deleted`), and
  its thread goes on.
- Someone who didn't ask to follow a thread stops once all of their messages and mentions in it are
  deleted or edited away.
- Someone who leaves a thread stays out until they ask, write in it or are newly mentioned in it.
- Leaving a place clears its `unread` for good, and keeps its `mentions`.
- Writing marks nothing as read, and a read mark never moves back.

Private channels
- `private` has to be true or false, so null gets 400. The answer to creating a channel has it only
  if the request did.
- The members' routes look at the channel first (404, or 409 `public`), and then at the name. They
  don't take a thread (404).
- Adding a group that reaches nobody new gets 204.
- `left_out` counts people and not groups, and counts all of an edit's names, added or not.

Sharing
- A post is checked for its body (400), then its place (404), its original (404 or 409) and its
  author's quota. An original in a channel that the sharer is outside gets 404, even if it's deleted.
- A `shares` of 0 or less is an unknown id. One with an exponent, or past 64 bits, gets 400.
- A sharer who is removed from the original's channel can still edit and delete the share, but no
  longer sees `shared`.
