# Notes

## Open questions
- **Is text between quotation marks a quotation?** Taken as no. A quotation is markup, a line that
  begins with `>`, so `ask "@ann"` mentions Ann.
- **Who may join, and who sees what?** One server is one team. Anyone who can reach it may sign up,
  and every member may read every channel. Nobody can be removed from the team.
- **Does a change to a group reach old messages?** Taken as no. A message's names are looked up
  when it's posted, and again when it's edited.

## Rules that must always hold
1. A name inside a quotation or a code span never mentions anyone.
2. A message mentions everyone but its author whom its names reach, through any nesting of groups,
   and mentions each of them once.
3. Every mention comes with a reason, and the reason is true.
4. Every badge equals the number of unread items behind it, even after edits and deletions.
5. Nothing is marked read for me by anyone else, or before it has happened.
6. Only its author can change a message, and only an administrator can change a group.
7. What the service has acknowledged survives a crash, and a retry doesn't post twice.
