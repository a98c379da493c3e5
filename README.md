# Undo a Runaway Client

This is an HTTP file store for a group of people who share files. A faulty script can overwrite or
delete thousands of those in minutes. The store notices such a burst, stops the script, and can
reverse its damage while keeping everyone else's later work.

Each client signs in with a *token*, and uploads, renames and deletes files as usual. The store keeps
what each change displaces. A token that makes more changes than the limits allow is *frozen*, so that
it can't write, and that opens an *incident*. The administrator then previews and applies a *reversal*
of the token's changes over a period. A file that someone else has changed since is a *conflict*, and
is left alone, though the version that it lost can be copied into a folder. A client that has been
mended can be *thawed*, so that it can work again before its incident is closed.

## Try it
Run these commands in one shell, from the project's top folder. First build the server, start it, and
wait until it answers.

```sh
stet build
export ADMIN_TOKEN=$(head -c 24 /dev/urandom | base64)
tmp/main 2> server.log &
curl -s --retry 10 --retry-connrefused -o /dev/null 127.0.0.1:8080/healthz

admin() { curl -s -w '\n' -H "Authorization: Bearer $ADMIN_TOKEN" "127.0.0.1:8080$@"; }
member() { curl -s -w '\n' -H "Authorization: Bearer $TOKEN" "127.0.0.1:8080$@"; }
issue() { admin /tokens --json "{\"member\": \"$1\"}" | sed 's/.*"token":"\([^"]*\).*/\1/'; }
```

Ann saves a file, and a script deletes it. The limit here allows no deletions, so that freezes the
script, and its next upload gets 423 `token_frozen`.

```sh
admin /limits -X PATCH --json '{"max_deleted": 0}'
TOKEN=$(issue ann)
member /files/plans/roof.txt -X PUT --data-binary 'Mend the roof first.'
TOKEN=$(issue script)
member /files/plans/roof.txt -X DELETE
member /files/other.txt -X PUT --data-binary 'x'
```

The administrator finds the incident, and previews a reversal.

```sh
INCIDENT=$(admin /incidents | cut -d'"' -f6)
admin "/incidents/$INCIDENT/reversal?from=2020-01-01T00:00:00Z"
```

The preview prints this, on one line. It says that one file would come back, and that nobody else's
work is in the way.

```json
{
  "restores": [
    {
      "current": null,
      "earlier": {
        "path": "plans/roof.txt",
        "size": 20,
        "sha256": "d4d90515ceb2e2412c5112611a8cc4ff77672a5a77bf3093e88726d7b4ca724b"
      },
      "is_partial": false
    }
  ],
  "conflicts": [],
  "copies": [],
  "is_history_complete": true
}
```

A `POST` to the same address applies the reversal, and the download then prints `Mend the roof first.`
The last two lines close the incident and stop the server.

```sh
admin "/incidents/$INCIDENT/reversal?from=2020-01-01T00:00:00Z" -X POST
member /files/plans/roof.txt
admin "/incidents/$INCIDENT/close" -X POST
kill $!
```

## Routes
Send a token as `Authorization: Bearer …`. A failure is `{"error": code, "message": …}`. A list is
`{"items": […], "next": cursor}`, and takes `cursor` and `limit` (100, and at most 1,000).

| For members | What it does |
|-|-|
| `GET /files?prefix=` | Lists each file's `path`, `size` and `sha256` |
| `GET /files/PATH` | Downloads a file |
| `PUT /files/PATH` | Creates (201) or overwrites (200) a file with the body, of up to 128 MiB, which may be sent in chunks. A `Content-Range` gets 400 |
| `POST /renames` `{"from", "to"}` | Renames a file. It's 409 if another has that path |
| `DELETE /files/PATH` | Deletes a file |

**To retry safely,** send an `Idempotency-Key` with an upload, a rename or a deletion. For a day,
a repeat gets the first reply and changes nothing, even after a restart, and a different request
under that key gets 409 `key_reused`. One that arrives while the first is being saved waits for it.
Without a key, every upload is a change.

**To keep from replacing someone's newer work,** send `If-Match` with an upload or a deletion, and the
file's `sha256` in quotes, from a listing or an upload. That's also an upload's `ETag`.
`If-None-Match: *` only creates. Both take a list or `*`, and are judged as the change is saved. A
failed one gets 412 `precondition_failed`, and changes nothing.

**A download has another `ETag`,** which a write's conditions never match. It's only for the
conditions of another download, such as `If-Range` to resume one, and those don't match the `sha256`.
A `Range` alone gets the whole file, so `curl -C -` can't resume a download.

**An upload's `Content-Encoding` is ignored.** Gzipped bytes are stored as they were sent, and are
downloaded without that header.

| For the administrator | What it does |
|-|-|
| `POST /tokens` `{"member"}` | Issues a token. Its secret, `token`, is shown only this once |
| `GET /tokens`, `DELETE /tokens/ID` | Lists tokens, and revokes one |
| `GET /tokens/ID/changes` | Lists a token's history, newest first |
| `GET /changes/ID/displaced` | Downloads what a change displaced |
| `GET /limits`, `PATCH /limits` | Shows and sets the limits |
| `GET /incidents`, `GET /incidents/ID` | Shows incidents, newest first, with their `cause`, `burst_began_at` and `is_frozen` |
| `POST /incidents` `{"token_id"}` | Freezes a token by hand, which opens an incident (201) unless it's thawed under one (200). It's 409 `already_frozen` if it's frozen |
| `POST /incidents/ID/thaw` | Thaws the token, and leaves the incident open |
| `GET /incidents/ID/reversal?from=&to=&recover_into=` | Previews the reversal of an open incident's token |
| `POST /incidents/ID/reversal?from=&to=&recover_into=` | Applies it, to the files as they are by then |
| `POST /incidents/ID/close` | Closes the incident, thaws the token if it's frozen, and lets its history expire again |

`GET /healthz` needs no token.

## When a token is frozen
A token is frozen when its changes within the window go over any of the five `max_` limits. The
administrator sets these with `PATCH /limits`.

| Limit | Default | What it counts or sets |
|-|-|-|
| `window_seconds` | 300 | The sliding window in which a token's changes are counted, up to a day |
| `max_deleted` | 100 | Deletions |
| `max_emptied` | 20 | Overwrites that leave nothing of a file that had something |
| `max_scrambled` | 20 | Overwrites that move the byte distribution of a file of 64 bytes or more |
| `scramble_percent` | 50 | How far they have to move it: the share of bytes that would have to change value |
| `max_overwritten` | 500 | Uploads over an existing file, even those that empty it, scramble it or have the same bytes |
| `max_changed` | 10,000 | Uploads, renames and deletions |
| `retention_days` | 30 | How long displaced contents are kept when no incident holds them |

**Raise `max_overwritten` and `max_changed` before a bulk import,** or it will be frozen. A script that
stays under them can still fill the server.

One change can count toward several limits. An incident's `cause` is `by_hand`, or the first limit
that was crossed of `deleted`, `emptied`, `scrambled`, `overwritten` and `changed`. Refused requests,
repeats under a key and a reversal's own changes count toward nothing, and a thaw or a close starts
the token's counts again.

Shuffling a file's bytes, cutting it short, or encrypting one that's already compressed, barely moves
its distribution, so that's counted like any other overwrite.

## Reversing the damage
`from` and `to` are RFC 3339 times, both included. `recover_into` may be left out, and so may `to` until
the token is first thawed. Any other name in the query gets 400, and so does a reversal with a body.
`burst_began_at` is only the first change in the window that counted toward the cause's limit, so look
in the token's history for earlier damage before you choose `from`. A reversal reports:
- `restores`: each file's `current` and `earlier` state, either of which is null if it doesn't exist
  then. `is_partial` means that it goes back only as far as someone else's change, so it's among the
  conflicts too.
- `conflicts`: the files whose damage is left alone, with the `current` state that they stay in. The
  `reason` is `changed_by_others`, `changed_after_period` (by the same token) or `path_taken`, and
  `change_id` is the change whose displaced contents you can download to mend it by hand.
- `copies`: the versions that the conflicts lost, as below. It's empty without `recover_into`.
- `is_history_complete`: false if changes since `from` had expired before the incident was opened.

**Closing an incident that's older than `retention_days` lets its conflicts' lost versions expire within
seconds,** so copy them first, with `recover_into`.

### Letting a token work before its incident is closed
`POST /incidents/ID/thaw` lets the token write again, starts its counts again, and replies with the
incident. That stays open, so the token's history is still held and can still be reversed. Thawing a
thawed token gets 200 and changes nothing, a closed incident gets 409 `incident_closed`, and a revoked
token stays revoked. A thaw survives a restart.

An incident's `is_frozen` is true just when it's open and its token is frozen. If a thawed token
crosses a limit, or you freeze it by hand, it's frozen under the same incident, which keeps its `cause`,
`burst_began_at` and `opened_at`. You can thaw it again, and close the incident either way.

Previews and reversals work while the token is thawed, and don't freeze it. But **after a thaw, they need
`to` for as long as that incident is open,** even if the token is frozen again, so that you don't undo
its new work by accident. Without it they get 400 `to_needed`, and change nothing. A thaw also stops a
reversal that's under way without `to`, with the same error. What that has saved stands, and a repeat
with `to` does the rest. A later incident starts afresh.

### Recovering what the conflicts lost
With `recover_into=FOLDER`, which has to be a valid path, a reversal makes the same restores, and then
copies each lost version to a new file. **Every member can read the copies,** even of contents that
someone has since overwritten or deleted on purpose, so look at the preview first.

Of the changes to a conflict's file that stay in effect, each unbroken run of the token's in the period
has one lost version: what its first change displaced, unless that created the file. Its copy goes to
`FOLDER/` and its earlier path, or if that's taken, to the first of `FOLDER-2/`, `FOLDER-3/` and so on
in which it's free.

`copies` is in rising order of `change_id`, the change that displaced the version. An entry also has
the version's `earlier` path, size and hash, the copy's `path` or null, and `skipped`, which is null if
it's copied now, or else the first of these that applies:

| `skipped` | When |
|-|-|
| `already_copied` | It was copied before, into any folder and in any incident. `path` is where it was put, even if the copy has since been changed or deleted |
| `same_contents` | Its file still exists, and is left with those very bytes |
| `path_too_long` | The copy's path would be over 1,024 bytes. Repeat with a shorter folder |

A copy is like any other file, and stays when the history expires. Its contents aren't stored a second
time. Making it is in the token's history as a `reversal`, and counts toward no limit. No reversal
removes a copy, and later damage to one can be reversed. If a reversal is cut short, or gets 507 for
lack of room to copy, its restores and the copies so far stand, and a repeat does the rest.

## Running a server
The server reads these environment variables.

| Variable | Default | What it sets |
|-|-|-|
| `ADMIN_TOKEN` | It's required | The administrator's token, of at least 16 bytes |
| `HOST` and `PORT` | 127.0.0.1 and 8080 | Where the server listens |
| `DATA` | data | The folder that holds its data |
| `STET_MEMORY` | The container's or the machine's memory | The memory limit, such as `520M` |

This build opens the data of any earlier one, but an earlier build refuses data that this one has
written. So back up `DATA` before you upgrade. In data from before there were thaws, each open
incident's token is frozen. In data from before a thaw was remembered, an incident counts as having
been thawed only if its token is still thawed.

## The operator's limits
### Memory
The files' rows and their history are kept in memory, where they may take a quarter of `STET_MEMORY`.
That's members' share, and the rest is kept for restores. Requests and replies that are under way
don't count toward it.

| For each | Allow this much of `STET_MEMORY` | With the longest paths |
|-|-|-|
| File | About 7 KB | About 18 KB |
| Change that's kept | About 7 KB | About 18 KB |
| Write under an idempotency key, for up to 25 hours | About 3 KB more | Up to 15 KB more |

- Once the share is full, members' writes and a reversal's copies get 507 `memory`. Nobody can even
  delete a file until history expires or you raise the limit, and a reversal frees none of it.
- They also get 507 `memory` if the whole process is short of memory, however empty the share is.
- If nearly all the files have traded paths in one circle, restoring them can need more memory than
  is left. Restart the server with more.

### Large uploads
- A file may have up to 128 MiB. That needs a `STET_MEMORY` of at least 520 MB, or 560 MB if it's sent in
  chunks when members' share is all but full.
- Large bodies that are under way share another quarter of the memory. Past that, one with a
  `Content-Length` waits its turn, and one in chunks gets 503, and can be sent again.

### Each token's quotas
A token may have 250,000 changes in its history, with a reversal's among them, and 1 TiB in a million
uploads that are still kept. It may use 100,000 idempotency keys in a day. Past a quota its writes are
refused, and it isn't frozen. The quotas don't stop one token from filling the memory or the disk.

### A full disk
When the disk is completely full, you can still freeze a token, and a reversal still restores **at least
250 files whose paths have up to 100 bytes,** even if it has more to do. That room is shared by all
reversals until the disk has space again. Longer paths take more of it, and a file whose path has
several hundred bytes, or that has traded paths in a circle, may have to wait, as does one that needs
its path. If anything is left, the reversal gets 507 `full`. What it has saved stands, and a repeat
does the rest once there's room.

### The clock
- After the clock is set back, changes share one time until it catches up, so **`to` can take in newer
  work.** If it goes back by more than a minute, they get its earlier times, with the same result.
- **A clock that's far ahead expires history for good,** unless an open incident holds it.

## What's proved, and what's tested
`stet prove` checks the proofs, which cover every input. `stet test --scripts` runs the tests, which
cover only the cases that they try.

A reversal first makes a *plan* of its restores and conflicts. It saves the restores in *batches* of
about 250 files, or of one on a full disk, and then the copies. The *damage* is what its token changed
in its period.

### What the proofs leave out
They trust the library that stores rows and files, and its sign-in. Unless a rule below says
otherwise, these are only tested:
- The code that reads a request, passes it to the proved code, and sends that code's answer.
- That valid requests are accepted.
- That the bytes on the disk are the ones that were sent, and come back unchanged. The proofs only
  follow which stored contents each file has.
- The loops that save a reversal's batches, restores first, and join their reports.
- Races, crashes, power failures and full disks. The 250 restores on a full disk are tested on a
  simulated one, by src/full_disk.tests.
- That an earlier build's tokens are read with the same meaning.

The proofs also rely on these facts, which are **checked on every call.** If one is false, that batch or
upload saves nothing.
- The changes being undone are in order, and the oldest belongs to that file.
- A batch has no file twice, and a new file's id is unused.
- An open incident is its token's.
- What's copied was displaced by the token in the period.

### The history
**Proved of everything that's saved,** and checked again at each change (src/rules/):
- Whenever a file is overwritten, renamed, deleted or restored, the history gets the version that it
  had and the time. A change in the history is never edited.
- A change doesn't expire while its token has an open incident, or before it's as old as
  `retention_days` then says. A deleted file's record is kept as long as its deletion is.
- No two files share a path. This is proved from an empty store on.

**Only tested:** that old contents do expire.

### Freezing and thawing
**Proved of everything that's saved,** and checked again at each change:
- A change's `harm` is `deleted`, `emptied` or `scrambled` just when that's what it did.
- A change that takes a token over any of the five limits leaves it frozen, even if it was thawed. Only
  the administrator can freeze it otherwise, and only a thaw or a close starts the counts again.
- A frozen token changes no file.
- Opening an incident freezes its token, and only the administrator thaws the token or closes the
  incident. An incident's `cause`, `burst_began_at` and `opened_at` never change.
- No token has two open incidents. This is proved from an empty store on.

**Also proved:**
- A thaw works for any open incident, and leaves a revoked token revoked. It changes only that
  incident's token, and only if that's frozen.
- No batch of restores or copies freezes a token.
- Each upload is measured from the bytes that were sent, and a rename keeps a file's contents and their
  measurement.
- If a file of 64 bytes or more is overwritten and not emptied, it's scrambled if the two distributions
  are `scramble_percent` apart, and isn't if they fall 0.4 points short of that. In between, it depends
  on rounding.

**Only tested:**
- Working out whether a token is over a limit: which changes count, how many are in the window, and
  comparing that with the limit.
- Which `cause` and `burst_began_at` an incident gets, and its `is_frozen`.

### Reversals
**Proved of everything that's saved,** and checked again at each change:
- A reversal undoes only its token's changes in its period, newest first, and only while that token
  has an open incident. The file gets exactly the path and contents that it had before them.
- Once a token has been thawed, no reversal restores or copies anything for it without a `to` until
  that incident is closed, even if it's frozen again.

**Also proved:**
- Once you've saved or deleted a file, a batch of another token's reversal never takes it back to
  anything older. If every change since is that token's and in the period, you get back exactly what
  you saved, or the file is left alone (src/later_work.stet).
- A preview and a reversal are for the period that was asked for, and the incident's token.
- The plan has every damaged file, as a restore or a conflict, unless the damage has expired or been
  undone. If nobody has changed a file since, it's only a conflict if another file gets its earlier
  path, or stays there.
- A plan's report has all of its conflicts and restores, and a conflict for each partial restore. It
  leaves out only a file that exists neither before nor after. It calls the history complete only if
  none of the token's changes since `from` has expired.
- Every restore in the plan is in a batch. A batch undoes all of the damage to each of its files, or
  else reports that file as a conflict. Whatever it reports as restored has been saved.

**Only tested,** against a slow model or through the server:
- Which file gets a contested path, and that files which have traded paths in a circle do go back.
- That cutting a plan into batches keeps back no restore.
- `is_partial`, what a conflict shows of its file, and whether its reason is `changed_by_others` or
  `changed_after_period`.
- That a preview needs `to` after a thaw, and that a later incident's reversal doesn't.

### Copies
**Proved of everything that's saved,** and checked again at each change:
- A copy is a new file, with exactly the contents that its incident's token displaced in its period.
- The history never has two copies of one change's version. This is proved from an empty store on.

**Also proved:**
- Every lost version is found, in order, and nothing else is. That's what the first change displaced,
  in each unbroken run of damage that isn't undone.
- A batch of copies changes, moves and replaces no file, and has an entry for each of its versions.
  One that's reported as copied is at its `path`, one that's `already_copied` was put there, and one
  that's `same_contents` has the hash that its file has now.
- A reversal only copies when it's asked to, and for the period and the incident that it's asked for.

**Only tested,** against the slow model or through the server:
- That only conflicts have lost versions, and that a preview has the same copies.
- Which path a copy gets, that `path_too_long` is only given when it's true, and which reason for
  skipping comes first.
- All that's said here of a copy's later life, and of its share of the disk.

### Conditions and retries
**Proved:** an upload or a deletion is only saved if its conditions were judged to hold for the very
version that it displaces.

**Only tested:** that they're judged as HTTP says, and all that's said here of idempotency keys and ETags.

### Who may do what
**Proved of everything that's saved,** and checked again at each change: only the administrator saves a
reversal, issues or revokes a token, or sets the limits.

**Also proved:**
- Only the administrator can call a route, apart from the members' five and `/healthz`.
- What those five answer doesn't depend on displaced contents (src/privacy.stet).

**Only tested:**
- **That the members' five refuse strangers and revoked tokens,** and that a member's token doesn't sign
  in as the administrator.
- What the second proof leaves out, which is a download's headers, and refusals for lack of memory or
  over the quota of bytes, which counts a token's own displaced uploads. A test calls every route as a
  member, on two servers that differ only in displaced contents. Neither it nor the proof looks at timing.

### Memory and size
**Proved:** a check for room comes before each member's change and each copy. What that check decides
isn't proved. It adds up an estimate for each row.

**Only tested,** on the built server:

| Script | What it tries |
|-|-|
| test/full_memory.stet | A full share leaves enough memory for a reversal |
| test/full_memory_keyed.stet | It still does when each write has an idempotency key |
| test/share.stet | Traffic makes no difference to how many files fit |
| test/runaway.stet | The largest file and 2,000 renamed ones are restored |
| test/recovery.stet | Two reversals make copies at once, and another has no room for them |
| test/large_uploads.stet | The largest file is saved, with and without a key, and beside small writes |
| test/chunks.stet | The largest file is sent in chunks |
| test/repeats.stet | One upload is sent twelve times at once under a key |
