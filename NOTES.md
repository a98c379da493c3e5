# Notes

## Rules that must always hold
1. A reversal never costs me my work: damage that's under anyone else's change is left alone, and
   its file is listed as a conflict.
2. A reversal brings back the exact bytes and path of every other file that the client changed in
   the period, unless another file has or gets that path. It undoes nothing outside the period.
3. No two files ever share a path.
4. Whatever is overwritten, renamed or deleted is kept, even when a reversal displaces it. It never
   expires before its time, or while its incident is open, even if its token is thawed.
5. A token, even a thawed one, is frozen by the change that takes it over any of the five limits, or
   by the administrator, and in no other way. A frozen token changes no file.
6. A token never has two open incidents.
7. Once a token has been thawed, no reversal from that incident saves anything without `to`.
8. Only the administrator thaws a token, manages tokens, limits and incidents, or sees displaced
   contents, apart from the copies that the administrator asks for.
9. If a member's write is saved under a key, every repeat gets its reply, however soon it arrives.
   Neither a repeat nor a write whose condition fails changes a file or adds to the history.
10. When I ask for copies, every lost version is copied with exactly the bytes that its change
    displaced, or is listed with the reason why not. None is copied twice, even if reversals race or
    are cut short.
11. Copying never changes, moves or replaces an existing file, and never keeps back one of that
    reversal's restores.
12. I'm told that members' share of memory is full only when the files and their history fill it.
    Writes and copies come out of that share, and never use what's kept for restores.

## Other rules
### Files and writes
- Every member can read and change every file. The administrator can read files, but changes them
  only by a reversal. A frozen token can still read.
- A path has 1 to 1,024 bytes, and is compared byte for byte. It has no ASCII control character or
  backslash, and no part that's empty, `.` or `..`, even between semicolons. There are no folders, so
  `a` and `a/b` can both exist.
- A file keeps its identity through renames. An upload to a free path is a new file, so it's no
  change to one that used to be there. Renaming a file to its own path gets 409 `path_taken`.
- An idempotency key is its token's, across uploads, renames and deletions. A refused request leaves
  its key unused. A repeat has the same method, target and body, whatever its headers, and gets the
  first reply even if the token is frozen or has no room.
- 423, and a deletion's 404, come before 412. Renames ignore conditions, and every write ignores those
  about dates.

### Limits and history
- A client is one token. Another token of the same member counts as someone else.
- Each change is counted, even several to one file, or to the token's own files. The change that
  crosses a limit is saved, and freezes the token in the same step.
- A new limit applies from a token's next change that counts toward it, with those already in the
  window. A new retention applies to all history. Changes expire within about an hour of their time,
  or of the close of the incident that held them.
- An open incident holds all of its token's history, and not just the burst. That includes what the
  token does while it's thawed, so none of that leaves its quotas until the incident is closed.

### Reversals and copies
- After a thaw, `to` may be any time, so one that's later than the thaw takes in new work. If it's in
  the future, what the token saves during the reversal may be undone, copied from, or left for a repeat.
- A reversal removes the files that the token created in the period, unless they're conflicts. It
  doesn't list one that the token also deleted.
- If several files would end up at one path, it goes to the one that's there and is staying, or else
  to one that has traded paths in a circle with the one that's there. Failing that, it goes to the
  file whose first change to be undone is the latest, which needn't be the last to have had the path.
  The others are conflicts.
- Files that have traded paths in a circle go back in one step, and other writers wait for it.
- A change that has been reversed no longer counts as touching its file. So if two runaways damaged
  one file, reverse the later one first, and then the other.
- A reversal can be repeated, with any period, while its incident is open. It ignores idempotency
  keys, so a repeat reports only what was left to do. If it's cut short, each file is either restored
  or untouched. It can't itself be reversed, but what it displaced can be downloaded.
- If the start of a run of the token's changes has expired, its lost version is what the oldest change
  that's left displaced. Someone else's change still breaks a run once it has expired.
- A copy is `path_too_long` if the first free path is, even when that's only for its `-2`.
- A copy can have a path that a later reversal wants, and that file is then a conflict.
