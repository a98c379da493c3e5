# Notes

## Open questions
None.

## Rules that must always hold
1. A reversal never costs me my work: damage that's under anyone else's change is left alone, and
   its file is listed as a conflict.
2. A reversal brings back the exact bytes and path of every other file that the client changed in
   the period, unless another file now has that path.
3. Whatever is overwritten, renamed or deleted is kept, even when a reversal displaces it.
4. Displaced contents never expire while their incident is open, even if its token is thawed, nor
   before their time.
5. A token, even a thawed one, is frozen by the change that takes it over any of the five limits, or
   by the administrator, and in no other way. A frozen token changes no file.
6. Only the administrator manages tokens, limits and incidents, or sees displaced contents,
   apart from the copies that the administrator asks for.
7. A reversal undoes nothing outside its period, and no two files ever share a path.
8. A repeated write, or one whose condition fails, changes no file and adds nothing to the history.
   A reversal isn't such a write, and ignores idempotency keys.
9. Copying never changes, moves or replaces an existing file, and never keeps back one of that
   reversal's restores. Copies come out of members' share of memory, and never use what's kept for
   restores.
10. A copy starts with exactly the bytes that its change displaced, and no change's version is copied
    twice, even if reversals race or are cut short.
11. When I ask for copies, every lost version is copied, or listed with the reason why not.
12. Only the administrator thaws a token.
13. A token never has two open incidents.
14. Once a token has been thawed, no reversal from that incident saves anything without `to`.
15. I'm told that members' share of memory is full only when the files and their history fill it, and
    what's kept for restores stays kept.
16. If a write under a key is saved, every repeat gets its reply, however soon it arrives.

## Other rules
- Every member can read and change every file. The administrator can read files, but changes them
  only by a reversal. A frozen token can still read.
- A path has 1 to 1,024 bytes, and is compared byte for byte. It has no ASCII control character or
  backslash, and no part that's empty, `.` or `..`, even between semicolons. There are no folders, so
  `a` and `a/b` can both exist.
- A file keeps its identity through renames. An upload to a free path is a new file, so it's no
  change to one that used to be there.
- An idempotency key is its token's, across uploads, renames and deletions, and a token may use
  100,000 in a day. A refused request leaves its key unused. A repeat has the same method, target and
  body, whatever its headers, and gets the first reply even if the token is frozen or has no room.
- A write's conditions name a file by its `sha256` in quotes, so the same bytes have the same tag. 423,
  and a deletion's 404, come before 412. Renames ignore conditions, and every write ignores those
  about dates.
- A client is one token. Another token of the same member counts as someone else.
- Each change is counted, even several to one file, or to the token's own files. The change that
  crosses a limit is saved, and freezes the token in the same step.
- A new limit applies from a token's next change that counts toward it, with those already in the
  window. A new retention applies to all history. Changes expire within about an hour of their time,
  or of the close of the incident that held them.
- An open incident holds all of its token's history, and not just the burst. That includes what the
  token does while it's thawed, so none of that leaves its quotas until the incident is closed.
- Closing an incident starts the counts again even if its token is already thawed.
- After a thaw, `to` may be any time, so one that's later than the thaw takes in new work. If it's in
  the future, what the token saves during the reversal may be undone, copied from, or left for a repeat.
- A reversal removes the files that the token created in the period, unless they're conflicts. It
  doesn't list one that the token also deleted.
- If several files had one path, it goes to the one that's still there, or to one that has traded
  paths with that in a circle, or else to the one that had it last. The others are conflicts.
- A change that has been reversed no longer counts as touching its file. So if two runaways damaged
  one file, reverse the later one first, and then the other.
- A reversal can be repeated, with any period, while its incident is open. If it's cut short, each
  file is either restored or untouched, and a repeat does the rest. It can't itself be reversed, but
  what it displaced can be downloaded.
- If the start of a run of the token's changes has expired, its lost version is what the oldest change
  that's left displaced. Someone else's change still breaks a run once it has expired.
- A copy is `path_too_long` if the first free path is, even when that's only for its `-2`.
- A copy is like any other file to a later reversal, so it can have a path that one wants.
- Files that have traded paths in a circle go back in one step, and other writers wait for it.
- The replies that are kept for repeats under a key count as history in members' share of memory, for
  up to 25 hours.
- If the whole process is short of memory, writes and copies get 507 `memory` however empty the share is.
- Once members' share of memory is full, none of them can write, even to delete, until history
  expires or the limit is raised. A reversal frees none of it. A circle of nearly all the files can
  need more than is left, and then takes a restart with more memory.
- A token may have 250,000 changes in its history, with a reversal's among them, and 1 TiB in a
  million uploads that are still kept. Past that its writes are refused, and it isn't frozen.
