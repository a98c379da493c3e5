# Reviews
Each review says what was so at its commit. The four bugs below have since been fixed, and a second
freeze no longer takes away the need for `to`. The owner has left the other behaviors as they are.

## 2027-01-07, of 709e0fb
A second look at the same code, where the review below didn't go. Its bug is still open. There are
three more, and each refuses a good request. No wrong restore or lost data was found on a steady clock.

### Bug 1: on a full disk, a reversal of even two files restores nothing
**Input.** Bo uploads `good` to `f0` and `f1`, and Ann overwrites both with `bad`. The disk fills. The
administrator freezes Ann and applies a reversal from 2020. To see it, give the test "on a full disk, a
runaway can still be frozen…" in src/faults.tests more damaged files.

**Right answer.** 200, with both restored. NOTES.md says that on a disk that's completely full, some
files can be restored, "about 250 if their paths are short".

**What it did.** 507 `full`, and so did each repeat, with both files still `bad`. The test has just one
file, which works.
- It was the same for each size that was tried from 2 to 200, once renames were being refused too. Before
  that it's luck: 50 and 100 files were restored, but 20 and 200 weren't.
- This was seen on the tests' simulated disk, and on the built server under a tracer that refused it any
  more disk blocks. Once there was room, a repeat restored everything.

### Bug 2: a repeat under a key can get 423 for an upload that was saved
**Input.** `max_emptied` is 0, and eight other members are uploading without a pause, under raised
limits. Ann uploads `one` to `a`. A new token sends an empty `PUT /files/a` twice, up to 20 ms apart,
with the same `Idempotency-Key`.

**Right answer.** Both get 200. NOTES.md says that a repeat "gets the first reply even if the token is
frozen".

**What it did.** In 7 of 1,000 tries, one got 200 and the other 423 `token_frozen`. A client that has
given up on its first request is then told that it was refused, though `a` is empty. The change was
saved just once, and a later repeat got 200.
- It depends on timing. On an idle server it wasn't seen with two requests, but was with twelve (20 of
  1,000 tries).

### Bug 3: the largest file is refused if it's sent in chunks
**Input.** On a fresh server with the default settings, send exactly 128 MiB with no `Content-Length`:
`head -c 128M /dev/zero | curl -T - -H "Authorization: Bearer $TOKEN" 127.0.0.1:8080/files/big`. Someone
who cuts a backup into pieces of the largest size, and pipes them in, would do that.

**Right answer.** 201. README.md allows a body "of up to 128 MiB", and the same bytes are saved when
they're sent with their length.

**What it did.** 507 `over_memory`, every time, with or without a key, and whether the server had 520 MB
or 24 GB. A body that's 4 KiB shorter failed too, and one that's 8 KiB shorter was saved.

### For the owner to decide
Neither README.md nor NOTES.md mentions the first two.
1. **If the clock is set back, `to` may not keep a thawed token's new work.** After a step back of 5 or 30
   seconds, changes all got the same time until the clock caught up. A script overwrote `a`, was frozen
   and thawed, and created `n` two seconds after the overwrite. A reversal with the overwrite's time as
   `to` removed `n`. Should a period be able to end at a change's id?
2. **Starting with a clock that's far ahead expires history for good.** Within 3 seconds of starting a
   year ahead, a deletion that had just been made was forgotten. Only an open incident holds history then.
3. **`curl -C -` can't resume a download.** The reply says `Accept-Ranges: bytes`, but a `Range` without
   `If-Range` gets the whole file, so curl gives up. README.md names only `If-Range`.

### What was tried
On the built server:
- Data from three older builds (d2701c3, d4be3e9 and d893e35), killed with an incident open, and then
  reversed, copied from and thawed. Each older build then refused the newer data, and said why.
- Under the tracer: a clock set back by 5 seconds to a day, with and without a restart; 70 days of expiry
  around an open incident and its copies; a key just before and after its day; a full disk, with freezes,
  thaws and a restart; and a failing `fsync`.
- With members' memory full: eight previews or four reversals at once, and a reversal of 26,891 files
  while the frozen token went on uploading over as many as 300 connections.
- Up to 64 large uploads at once, a stalled one, a freeze or a revocation in the middle of one, and a
  download while its file was overwritten and reversed.
- Twelve members adding to one counter with `If-Match`, 5,485 renames to odd paths that were then fetched
  and listed, conditional downloads after a reversal, a repeated `POST /tokens`, and odd times, limits,
  keys and administrator's tokens.

Not tried: a real power failure, or a real file system that's full.

## 2027-01-07, of 7c14827
One bug, which refuses good writes. No wrong restore or lost data was found.

### Bug: a large upload makes other members' writes fail with 507, on an almost empty server
**Input.** Start a fresh server with `STET_MEMORY=520M`, which README.md allows for the largest upload,
and the default limits. Ann uploads 128 MiB to `big` 20 times, one after another. Meanwhile Bo creates
one-byte files, one after another, with no pause.

**Right answer.** All of Bo's uploads get 201. README.md gives 507 only "once the files' rows and their
history take a quarter of the memory limit". That's 130 MB, or about 42,000 such files, and he makes 3,000.

**What it did.** 13 of Bo's 3,008 uploads got 507 `memory`, "there's no room to save it", and the log
said "Members' share of the server's memory is full". His later ones were saved. NOTES.md says that
this error lasts until history expires, so a client has no reason to try again.
- A frozen token does it too. With Ann frozen, her 20 uploads got 423, and 4 of Bo's 1,004 got 507.
- With `STET_MEMORY=1G` and the limits raised, it didn't happen on an empty server, but did (2 of 2,272
  writes) with 50,000 small files stored. There was then room for 20,000 more.
- It depends on timing. With Bo pausing 20 ms between writes, it wasn't seen.

### For the owner to decide
README.md or NOTES.md names each of these but the last. Each was tried, and could hurt a user.
1. **A second freeze takes away the need for `to`, without your doing anything.** A thawed script saved
   a good `report`, and a reversal without `to` got 400. The script then crossed a limit, and the same
   request got 200 and removed `report`. That can't be reversed, though the bytes can be downloaded.
   Should a token that has ever been thawed in this incident need `to`?
2. **Closing an old incident destroys what its conflicts lost, at once and with no warning.** After 31
   days, a conflict's only good version could be downloaded, and 5 seconds after the close it was gone.
   Thawing makes long incidents likelier. Should retention run from the close?
3. **Undoing a runaway that filled memory doesn't let anyone work again.** After a full reversal and a
   restart, an innocent member still got 507. That lasts until history expires or memory is raised.
4. **A thaw doesn't help a token that has 250,000 changes.** The thaw got 200, and its next upload 403
   `over_quota`. Nothing expires while the incident is open.
5. **`burst_began_at` can miss damage.** With `window_seconds` 1 and `max_deleted` 2, a script deleted two
   files, paused, and deleted three. A reversal from then left the first two deleted, and said that
   `is_history_complete`.
6. **Damage under the limits goes unnoticed.** With the defaults, 500 files of random bytes were replaced
   by other random bytes within a second, and no incident was opened.
7. **Copies show what someone deleted on purpose** to every member, even the frozen script.
8. **Some conditions are ignored, and not refused.** An upload with `If-Unmodified-Since` in 1994 replaced
   its file, and a rename with a wrong `If-Match` went through.
9. **"The one that had it last" isn't always who gets a contested path.** Ann creates `a`, the script
   renames it to `x`, and Bo creates `a`. The script deletes that, renames `x` to `a`, and deletes it.
   Ann's file had `a` last, but Bo's gets it, and hers is `path_taken`. That seems the better answer, so
   perhaps only NOTES.md should change.
10. **An upload with `Content-Encoding: gzip` is stored compressed,** and downloads with no such header.

### What was tried
On the built server, unless it says otherwise:
- 2,000 random histories of three tokens, with 11,800 previews and reversals, with periods, thaws and
  copies. They matched a separate model, which took the server's word for who wins a contested path.
- Two reversals at once, beside writes by a member and the thawed script, killed at six points and
  repeated. 24 callers at once against a limit, over thaws and restarts.
- 250,000 overwrites of one file (reversed in 1 s), a circle of 120,000 files (12 s), and full memory
  with short and long paths, with and without keys, reversed after a restart. An overwrite took about
  8 KB, where README.md allows about 6.
- 4,000 odd paths, odd queries and cursors, doubled headers, bodies cut short, repeats under a key, and
  strangers and members on the administrator's routes.
- Contents that were cut short, altered or missing (503), a journal cut short (it won't start), a second
  server on the same data (refused), and data behind a link.
- Expiry at a close, in a scene. That expiry frees memory, on a build with days turned into seconds.

Not tried: a really full disk, a power failure, a clock that's set back, and an older build's data.
