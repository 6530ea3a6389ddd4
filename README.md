# Mentions and Unread Badges

An HTTP chat service for one team. SPEC.md says what it's for, and NOTES.md what must always hold.
