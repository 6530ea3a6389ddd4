# Reviews

## 2027-01-07, at 8e2184a

### Bug: adding a group back to a busy private channel gets 500, and adds nobody
Input, all within the limits:

1. 100 people join, and the group `eng` lists them all.
2. Root creates the private channel `plans`, adds `eng`, and posts "@eng hi" there 20,000 times.
3. Root removes each of the 100 (`DELETE /channels/plans/members/NAME`), which takes 0.2 s in all.
4. Root at once sends `PUT /channels/plans/members/eng`.

The right answer is 204, with all 100 members again. NOTES.md says that adding someone again before
their rows are cleared "waits for it", and README.md says the same.

After 27 s the program answered 500 `unsure`, "this needs more CPU time than a request's limit of
250 ms: it may have been done". Root was still the only member. Sending it again got 204 after
another 17 s, and nothing was lost.

It also happened with 500 people and 4,000 such messages, and with 2,000 of a team of 5,000 removed
after 360 messages to everyone. With 200 people and 5,000 messages it got 204, after 21 s.

### For the owner to decide
- **A link swallows a mention that follows it with no space.** `[doc](https://x.com/a),@bo`,
  `` `https://x`,@bo `` and `见https://x.com，@bo` mention nobody, and the author isn't warned.
- **A missing space after a full stop can lose a mention.** `@cy,@bo.Thanks` mentions only Cy, and
  `cc:@bo.Thanks` nobody, since NOTES.md takes those for email addresses. The other way round,
  `@bo@social.example` and `npm i @bo/pkg` both alert Bo.
- **A stray backtick still turns its own paragraph inside out.** ``it`s `@bo` ok`` alerts Bo.
- **Someone who has left a group can lose a mention while the message still names that group.** Bo
  is in `eng` when Ann posts "@eng ship", and then leaves it. Ann edits it to "@eng @bo ship" and
  back, and Bo's mention is gone. It also goes if "@web @eng" reached him through both, and `@web` is
  edited out. That follows rule 2. README.md promised more, and is now corrected.
- **Mentions through deep groups take far more memory than README.md's 0.5 MB.** That holds of a
  message to 5,000 people through one group. Through 32 groups with long names it's about 10 MB, and
  about 100 messages, a third of them that deep, brought a 600 MB server to 507.
- **Someone who is removed can't delete what they wrote** in that private channel (404).
- **Some retries don't get their first answer.** A repeated `POST /join` gets 409 `taken` and no
  token, so the client has to log in. A dismissed administrator's retry of an earlier post gets 409
  `role_lowered`. Neither is done twice.
- **A retry of a post shows its author its first text,** even after they've deleted it.

The open question in NOTES.md, on sharing a private message, still stands. Outsiders saw none of it.

### Tried, with nothing wrong
- 60 random histories of 700 steps through HTTP, against a model written for this review: posts,
  shares, edits, deletions, groups, private members, following, reading, retries and kills. Badges,
  reasons, `shared`, paged lists and outsiders' 404s all matched.
- 64 copies of one keyed share, 16 at a time. 1,600 keyed shares while their reader was added and
  removed and the server was killed four times. Each was saved once.
- Reading between pages, odd numbers, cursors, places, names and Unicode, and texts of 8,000 bytes
  built to slow the parser (under 0.1 s).
- Wrong join codes and their limit, the log, each change of role, and changing `ADMIN_NAME`.
- The limits on people, groups, their members and their depth. Posts, edits and deletions to 5,000
  members of a private channel took under 0.4 s. Reading, deleting and restarting with memory full.
- Data from the builds before sharing and before private channels.
- The limits that README.md lists for markup, which the owner has already accepted, are as it says.

## 2027-01-07, second review, at 1b3a5e8

I found no new bug. The code hasn't changed since the review above, so its bug is still open.

### For the owner to decide
- **A leaked password can't be changed,** and its other sessions can't be ended. That includes the
  owner's: after a restart with a new `ADMIN_PASSWORD`, the old one logs in and the new one gets 401.
- **With memory full, marking part of a place read gets 507.** Bo had 29,145 unread messages, and
  `through` 5 was refused, while reading them all worked. The review above had no such refusal.
- **With little memory, the messages that filled it may not be deletable.** With `STET_MEMORY=400M`
  full, deleting a message to 5,000 people got 507, and still did a minute later. A restart cured
  that in one run, and in another 353 of 356 such deletions still got 507. With 1G they all worked.
- **A deleted message's text is still in the data folder** after a clean stop. The store's guide says
  that it can stay for a day. README.md doesn't mention it.
- **Some lines that look quoted alert people.** `- > @cy` does, and so does `> @cy` after a
  no-break space, a full-width space, a right-to-left mark or a byte order mark, as pasted text may
  have. The other way round, `>5 errors, @cy look` mentions nobody. All of that follows NOTES.md.
- **Part of a longer name can alert someone.** `@cy.smith` alerts Cy, and so does `@cyril` with an
  invisible soft hyphen after its `y`. `@cy--thanks` mentions nobody.

### Tried, with nothing wrong
- 24,000 random requests, 16 at a time, in a public and a private channel, with 15 stops and kills
  between rounds. None got a 5xx. After each round every badge matched its lists, outsiders had
  nothing, no group had a cycle, and the restart changed nothing.
- Two members leaving at once, or removing each other, 300 times. One always stayed.
- Data from an early build (1bb6d1c) after 3,000 random requests. It opened with the same badges,
  mentions and following, and the random requests above went on from it.
- One person's full quota of 1,000,000 posts, each mentioning Bo and with a reply. His `/badges` was
  right, and took 4 s. Removing him took 2 ms, adding him back 14 s, and a restart 7 s.
- `/badges` with 100,000 threads while 16 other clients read or wrote (1.4 s at most).
- Groups 32 deep with about 99,000 listings, half of them groups in groups. Posts, edits and
  deletions to 5,000 members of a private channel took under 0.5 s, and 16 at once all went through.
- Removing 4,998 members with 250 mentions each, then posting, editing and restarting during the
  sweep. Small posts took under 0.05 s, and a page of history up to 0.9 s. Nothing old came back.
- The data file cut short, damaged, emptied or missing, and a second server on the same folder: each
  is refused with a reason. A folder behind a link works. When the folder was swapped for a copy
  while in use, one more post got 201 and wasn't in the copy, and later ones got 503.
- A data file that can't grow: posts get 507, and reading, deleting and removing a member still work.
- Another person's or channel's cursor, an outsider's `HEAD`, `OPTIONS` and bad bodies, one key used
  by two people or two sessions, repeated JSON fields, broken Unicode, and joining as a group's name.
