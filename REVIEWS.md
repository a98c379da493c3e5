# Reviews

## 2027-01-07, of 7c14827
One bug, which refuses good writes. No wrong restore or lost data was found.

### Bug: a large upload makes other members' writes fail with 507, on an almost empty server
**Input.** Start a fresh server with `STET_MEMORY=520M`, which README.md allows for the largest upload,
and the default limits. Ann uploads 128 MiB to `big` 20 times, one after another. Meanwhile Bo creates
one-byte files, one after another, with no pause.

**Right answer.** All of Bo's uploads get 201. README.md gives 507 only "once the files' rows and their
history take a quarter of the memory limit". That's 130 MB, or about 42,000 such files, and he makes 3,000.

**What it did.** 13 of Bo's 3,008 uploads got 507 `memory`, "there's no room to save it", and the log
said "Members' share of the server's memory is full". His later ones were saved. NOTES.md says that
this error lasts until history expires, so a client has no reason to try again.
- A frozen token does it too. With Ann frozen, her 20 uploads got 423, and 4 of Bo's 1,004 got 507.
- With `STET_MEMORY=1G` and the limits raised, it didn't happen on an empty server, but did (2 of 2,272
  writes) with 50,000 small files stored. There was then room for 20,000 more.
- It depends on timing. With Bo pausing 20 ms between writes, it wasn't seen.

### For the owner to decide
README.md or NOTES.md names each of these but the last. Each was tried, and could hurt a user.
1. **A second freeze takes away the need for `to`, without your doing anything.** A thawed script saved
   a good `report`, and a reversal without `to` got 400. The script then crossed a limit, and the same
   request got 200 and removed `report`. That can't be reversed, though the bytes can be downloaded.
   Should a token that has ever been thawed in this incident need `to`?
2. **Closing an old incident destroys what its conflicts lost, at once and with no warning.** After 31
   days, a conflict's only good version could be downloaded, and 5 seconds after the close it was gone.
   Thawing makes long incidents likelier. Should retention run from the close?
3. **Undoing a runaway that filled memory doesn't let anyone work again.** After a full reversal and a
   restart, an innocent member still got 507. That lasts until history expires or memory is raised.
4. **A thaw doesn't help a token that has 250,000 changes.** The thaw got 200, and its next upload 403
   `over_quota`. Nothing expires while the incident is open.
5. **`burst_began_at` can miss damage.** With `window_seconds` 1 and `max_deleted` 2, a script deleted two
   files, paused, and deleted three. A reversal from then left the first two deleted, and said that
   `is_history_complete`.
6. **Damage under the limits goes unnoticed.** With the defaults, 500 files of random bytes were replaced
   by other random bytes within a second, and no incident was opened.
7. **Copies show what someone deleted on purpose** to every member, even the frozen script.
8. **Some conditions are ignored, and not refused.** An upload with `If-Unmodified-Since` in 1994 replaced
   its file, and a rename with a wrong `If-Match` went through.
9. **"The one that had it last" isn't always who gets a contested path.** Ann creates `a`, the script
   renames it to `x`, and Bo creates `a`. The script deletes that, renames `x` to `a`, and deletes it.
   Ann's file had `a` last, but Bo's gets it, and hers is `path_taken`. That seems the better answer, so
   perhaps only NOTES.md should change.
10. **An upload with `Content-Encoding: gzip` is stored compressed,** and downloads with no such header.

### What was tried
On the built server, unless it says otherwise:
- 2,000 random histories of three tokens, with 11,800 previews and reversals, with periods, thaws and
  copies. They matched a separate model, which took the server's word for who wins a contested path.
- Two reversals at once, beside writes by a member and the thawed script, killed at six points and
  repeated. 24 callers at once against a limit, over thaws and restarts.
- 250,000 overwrites of one file (reversed in 1 s), a circle of 120,000 files (12 s), and full memory
  with short and long paths, with and without keys, reversed after a restart. An overwrite took about
  8 KB, where README.md allows about 6.
- 4,000 odd paths, odd queries and cursors, doubled headers, bodies cut short, repeats under a key, and
  strangers and members on the administrator's routes.
- Contents that were cut short, altered or missing (503), a journal cut short (it won't start), a second
  server on the same data (refused), and data behind a link.
- Expiry at a close, in a scene. That expiry frees memory, on a build with days turned into seconds.

Not tried: a really full disk, a power failure, a clock that's set back, and an older build's data.
