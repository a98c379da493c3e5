# Undo a Runaway Client

An HTTP file store that notices bursts of destructive changes, and can reverse one client's damage
while keeping everyone else's later work.

Members upload, rename and delete shared files, and the service keeps what each change displaces. A
token that deletes, empties, scrambles, overwrites or just changes more files than the limits allow is
frozen, which opens an incident. The administrator then previews and applies a reversal of its
changes over a period, which can also put what it can't restore in a folder, as copies. A client
that's been mended can be thawed in the meantime.

## Running it

    stet build
    export ADMIN_TOKEN=$(head -c 24 /dev/urandom | base64)
    tmp/main &

`ADMIN_TOKEN` needs at least 16 bytes. The server listens on `HOST` and `PORT` (127.0.0.1:8080), and
keeps its data in the folder `DATA` (data).

Members' writes and a reversal's copies get 507 once the files' rows and their history take a quarter
of the memory limit, `STET_MEMORY`, since the rest is kept for restores. Allow about 7 KB for each
file and each change that's kept, or two and a half times that with the longest paths. A write under an
idempotency key takes about 3 KB more for a day, or up to 15 KB with the longest paths. Requests and
replies that are under way don't count.

The largest upload needs at least 520 MB, or 560 MB if it's sent in chunks when that quarter is all but
full. Large bodies that are under way share another quarter. Past that, one with a `Content-Length`
waits its turn, and one in chunks gets 503, and can be sent again.

Here a script is frozen at its first deletion, and undone:

    admin() { curl -s -H "Authorization: Bearer $ADMIN_TOKEN" "127.0.0.1:8080$@"; }
    member() { curl -s -H "Authorization: Bearer $TOKEN" "127.0.0.1:8080$@"; }
    issue() { admin /tokens --json "{\"member\": \"$1\"}" | sed 's/.*"token":"\([^"]*\).*/\1/'; }

    admin /limits -X PATCH --json '{"max_deleted": 0}'
    TOKEN=$(issue ann)
    member /files/plans/roof.txt -X PUT --data-binary 'Mend the roof first.'
    TOKEN=$(issue script)
    member /files/plans/roof.txt -X DELETE
    member /files/other.txt -X PUT --data-binary 'x'                      # 423 token_frozen

    INCIDENT=$(admin /incidents | cut -d'"' -f6)
    admin "/incidents/$INCIDENT/reversal?from=2020-01-01T00:00:00Z"           # previews
    admin "/incidents/$INCIDENT/reversal?from=2020-01-01T00:00:00Z" -X POST   # applies
    member /files/plans/roof.txt                                          # Mend the roof first.
    admin "/incidents/$INCIDENT/close" -X POST

## Routes
Send a token as `Authorization: Bearer …`. A failure is `{"error": code, "message": …}`. A list is
`{"items": […], "next": cursor}`, and takes `cursor` and `limit` (100, and at most 1,000).

| For members | |
|-|-|
| `GET /files?prefix=` | Lists each file's `path`, `size` and `sha256` |
| `GET /files/PATH` | Downloads a file |
| `PUT /files/PATH` | Creates (201) or overwrites (200) a file with the body, of up to 128 MiB, which may be sent in chunks. A `Content-Range` gets 400 |
| `POST /renames` `{"from", "to"}` | Renames a file. It's 409 if another has that path |
| `DELETE /files/PATH` | Deletes a file |

**To retry safely,** send an `Idempotency-Key` with an upload, a rename or a deletion. For a day,
a repeat gets the first reply and changes nothing, even after a restart, and a different request
under that key gets 409 `key_reused`. One that arrives while the first is being saved waits for it.
Without a key, every upload is a change.

**To keep from replacing someone's newer work,** send `If-Match` with an upload or a deletion, and the
file's `sha256` in quotes, from a listing or an upload. That's also an upload's `ETag`.
`If-None-Match: *` only creates. Both take a list or `*`, and are judged as the change is saved. A
failed one gets 412 `precondition_failed`, and changes nothing.

**A download has another `ETag`,** which a write's conditions never match. It's only for the
conditions of another download, such as `If-Range` to resume one, and those don't match the `sha256`.

| For the administrator | |
|-|-|
| `POST /tokens` `{"member"}` | Issues a token. Its secret, `token`, is shown only this once |
| `GET /tokens`, `DELETE /tokens/ID` | Lists tokens, and revokes one |
| `GET /tokens/ID/changes` | A token's history, newest first |
| `GET /changes/ID/displaced` | Downloads what a change displaced |
| `GET /limits`, `PATCH /limits` | Shows and sets the limits |
| `GET /incidents`, `GET /incidents/ID` | Incidents, newest first, with their `cause`, `burst_began_at` and `is_frozen` |
| `POST /incidents` `{"token_id"}` | Freezes a token by hand, which opens an incident (201) unless it's thawed under one (200). It's 409 `already_frozen` if it's frozen |
| `POST /incidents/ID/thaw` | Thaws the token, and leaves the incident open |
| `GET /incidents/ID/reversal?from=&to=&recover_into=` | Previews the reversal of an open incident's token |
| `POST /incidents/ID/reversal?from=&to=&recover_into=` | Applies it, to the files as they are by then |
| `POST /incidents/ID/close` | Closes the incident, thaws the token if it's frozen, and lets its history expire again |

`GET /healthz` needs no token.

| Limit | Default | |
|-|-|-|
| `window_seconds` | 300 | The sliding window in which a token's changes are counted, up to a day |
| `max_deleted` | 100 | Deletions |
| `max_emptied` | 20 | Overwrites that leave nothing of a file that had something |
| `max_scrambled` | 20 | Overwrites that move the byte distribution of a file of 64 bytes or more |
| `scramble_percent` | 50 | How far they have to move it: the share of bytes that would have to change value |
| `max_overwritten` | 500 | Uploads over an existing file, even those that empty it, scramble it or have the same bytes |
| `max_changed` | 10,000 | Uploads, renames and deletions |
| `retention_days` | 30 | How long displaced contents are kept when no incident holds them |

**Raise `max_overwritten` and `max_changed` before a bulk import,** or it will be frozen. A script that
stays under them can still fill the server.

One change can count toward several limits. An incident's `cause` is `by_hand`, or the first limit
that was crossed of `deleted`, `emptied`, `scrambled`, `overwritten` and `changed`. Refused requests,
repeats under a key and a reversal's own changes count toward nothing, and a thaw or a close starts
the token's counts again.

Shuffling a file's bytes, cutting it short, or encrypting one that's already compressed, barely moves
its distribution, so that's counted like any other overwrite.

`from` and `to` are RFC 3339 times, both included. `recover_into` may be left out, and so may `to` until
the token is first thawed. Any other name in the query gets 400, and so does a reversal with a body.
`burst_began_at` is only the first change in the window that counted toward the cause's limit, so look
in the token's history for earlier damage before you choose `from`. A reversal reports:
- `restores`: each file's `current` and `earlier` state, either of which is null if it doesn't exist
  then. `is_partial` means that it goes back only as far as someone else's change, so it's among the
  conflicts too.
- `conflicts`: the files whose damage is left alone, with the `current` state that they stay in. The
  `reason` is `changed_by_others`, `changed_after_period` (by the same token) or `path_taken`, and
  `change_id` is the change whose displaced contents you can download to mend it by hand.
- `copies`: the versions that the conflicts lost, as below. It's empty without `recover_into`.
- `is_history_complete`: false if changes since `from` had expired before the incident was opened.

### On a full disk
When the disk is completely full, you can still freeze a token, and a reversal still restores **at least
250 files whose paths have up to 100 bytes,** even if it has more to do. That room is shared by all
reversals until the disk has space again. Longer paths take more of it, and a file whose path has
several hundred bytes, or that has traded paths in a circle, may have to wait, as does one that needs
its path. If anything is left, the reversal gets 507 `full`. What it has saved stands, and a repeat
does the rest once there's room.

### Letting a token work before its incident is closed
`POST /incidents/ID/thaw` lets the token write again, starts its counts again, and replies with the
incident. That stays open, so the token's history is still held and can still be reversed. Thawing a
thawed token gets 200 and changes nothing, a closed incident gets 409 `incident_closed`, and a revoked
token stays revoked. A thaw survives a restart. In data from before there were thaws, each open
incident's token is frozen.

An incident's `is_frozen` is true just when it's open and its token is frozen. If a thawed token
crosses a limit, or you freeze it by hand, it's frozen under the same incident, which keeps its `cause`,
`burst_began_at` and `opened_at`. You can thaw it again, and close the incident either way.

Previews and reversals work while the token is thawed, and don't freeze it. But **after a thaw, that
incident's always need `to`,** even if the token is frozen again, so that you don't undo its new work by
accident. Without it they get 400 `to_needed`, and change nothing. A thaw also stops a reversal that's
under way without `to`, with the same error. What that has saved stands, and a repeat with `to` does
the rest. A later incident starts afresh. In data from before this rule, an incident counts as having
been thawed only if its token is still thawed.

### Recovering what the conflicts lost
With `recover_into=FOLDER`, which has to be a valid path, a reversal makes the same restores, and then
copies each lost version to a new file. **Every member can read the copies,** even of contents that
someone has since overwritten or deleted on purpose, so look at the preview first.

Of the changes to a conflict's file that stay in effect, each unbroken run of the token's in the period
has one lost version: what its first change displaced, unless that created the file. Its copy goes to
`FOLDER/` and its earlier path, or if that's taken, to the first of `FOLDER-2/`, `FOLDER-3/` and so on
in which it's free.

`copies` is in rising order of `change_id`, the change that displaced the version. An entry also has
the version's `earlier` path, size and hash, the copy's `path` or null, and `skipped`, which is null if
it's copied now, or else the first of these that applies:

| `skipped` | When |
|-|-|
| `already_copied` | It was copied before, into any folder and in any incident. `path` is where it was put, even if the copy has since been changed or deleted |
| `same_contents` | Its file still exists, and is left with those very bytes |
| `path_too_long` | The copy's path would be over 1,024 bytes. Repeat with a shorter folder |

A copy is like any other file, and stays when the history expires. Its contents aren't stored a second
time. Making it is in the token's history as a `reversal`, and counts toward no limit. No reversal
removes a copy, and later damage to one can be reversed. If a reversal is cut short, or gets 507 for
lack of room to copy, its restores and the copies so far stand, and a repeat does the rest.

## What's proved, and what's tested
A reversal first makes a *plan* of its restores and conflicts. It saves the restores in *batches* of
about 250 files, or of one on a full disk, and then the copies. The *damage* is what its token changed in its period.

The proofs trust the library that stores rows and files, and its sign-in. Unless a rule below says
otherwise, these are only tested:
- Reading a request, passing it to the proved code, and sending that code's answer as the reply.
- That valid requests are accepted.
- That the bytes on the disk are the ones that were sent, and come back unchanged. The proofs only
  follow which stored contents each file has.
- The loops that save a reversal's batches, restores first, and join their reports.
- Races, crashes, power failures and full disks. The 250 restores on a full disk are tested on a
  simulated one, by src/full_disk.tests.

**Proved of everything that's saved,** and checked again at each change (src/rules.stet):
- A reversal undoes only its token's changes in its period, newest first, and only while that token
  has an open incident. The file gets exactly the path and contents that it had before them.
- Once a token has been thawed, no reversal restores or copies anything for it without a `to` until
  that incident is closed, even if it's frozen again.
- Whenever a file is overwritten, renamed, deleted or restored, the history gets the version that it
  had and the time. A change in the history is never edited.
- A change doesn't expire while its token has an open incident, or before it's as old as
  `retention_days` then says. A deleted file's record is kept as long as its deletion is.
- Opening an incident freezes its token, and only the administrator thaws the token or closes the
  incident. An incident's `cause`, `burst_began_at` and `opened_at` never change.
- A frozen token changes no file, and only the administrator saves a reversal, issues or revokes a
  token, or sets the limits.
- A change's `harm` is `deleted`, `emptied` or `scrambled` just when that's what it did.
- A change that takes a token over any of the five limits leaves it frozen, even if it was thawed. Only
  the administrator can freeze it otherwise, and only a thaw or a close starts the counts again.
- A copy is a new file, with exactly the contents that its incident's token displaced in its period.
- No two files share a path, no token has two open incidents, and the history never has two copies of
  one change's version. These are proved from an empty store on.

Only tested: working out whether a token is over a limit (which changes count, how many are in the
window, and comparing that with the limit), which `cause` and `burst_began_at` an incident gets, and
that old contents do expire.

**Proved of a thaw:** it works for any open incident, and leaves a revoked token revoked. It changes
only that incident's token, and only if that's frozen. No batch of restores or copies freezes a token.

Only tested: `is_frozen`, that a preview needs `to`, and that a later incident's reversal doesn't.

**Proved of a reversal:**
- Once you've saved or deleted a file, a batch of another token's reversal never takes it back to
  anything older. If every change since is that token's and in the period, you get back exactly what
  you saved, or the file is left alone (src/later_work.stet).
- A preview and a reversal are for the period that was asked for, and the incident's token.
- The plan has every damaged file, as a restore or a conflict, unless the damage has expired or been
  undone. If nobody has changed a file since, it's only a conflict if another file gets its earlier
  path, or stays there.
- A plan's report has all of its conflicts and restores, and a conflict for each partial restore. It
  leaves out only a file that exists neither before nor after. It calls the history complete only if
  none of the token's changes since `from` has expired.
- Every restore in the plan is in a batch. A batch undoes all of the damage to each of its files, or
  else reports that file as a conflict. Whatever it reports as restored has been saved.

Only tested, against a slow model or through the server: which file gets a contested path, that files
which have traded paths in a circle do go back, and that cutting a plan into batches keeps back no
restore. So are `is_partial`, what a conflict shows of its file, and whether its reason is
`changed_by_others` or `changed_after_period`.

**Proved of copies:**
- Every lost version is found, in order, and nothing else is. That's what the first change displaced,
  in each unbroken run of damage that isn't undone.
- A batch of copies changes, moves and replaces no file, and has an entry for each of its versions.
  One that's reported as copied is at its `path`, one that's `already_copied` was put there, and one
  that's `same_contents` has the hash that its file has now.
- A reversal only copies when it's asked to, and for the period and the incident that it's asked for.

Only tested, against the slow model or through the server: that only conflicts have lost versions,
which path a copy gets, that `path_too_long` is only given when it's true, which reason for skipping
comes first, and that a preview has the same copies. So is all that's said of a copy's later life, and
of its share of the disk.

**Proved of scrambling:** each upload is measured from the bytes that were sent. If a file of 64
bytes or more is overwritten and not emptied, it's scrambled if the two distributions are
`scramble_percent` apart, and isn't if they fall 0.4 points short of that. In between, it depends on
rounding. A rename keeps a file's contents and their measurement.

**Proved of conditions:** an upload or a deletion is only saved if its conditions were judged to hold
for the very version that it displaces. That they're judged as HTTP says is only tested, and so is
all that's said here of idempotency keys and ETags.

**Proved of who sees what:** only the administrator can call a route, apart from the members' five and
`/healthz`. What those five answer doesn't depend on displaced contents (src/privacy.stet).

That proof leaves out a download's headers, and refusals for lack of memory or over the quota of bytes,
which counts a token's own displaced uploads. So a test also calls every route as a member, on two
servers that differ only in displaced contents. Neither looks at timing.

Only tested: **that the members' five refuse strangers and revoked tokens,** and that a member's token
doesn't sign in as the administrator.

**Proved of memory:** a check for room comes before each member's change and each copy. What that check
decides isn't proved. It adds up an estimate for each row. That this leaves enough for a reversal is
only tested, by test/full_memory.stet, and so is that traffic makes no difference, by test/share.stet.

**Checked on every call,** and relied on by those proofs: that the changes being undone are in order
and the oldest belongs to that file, that a batch has no file twice, that an open incident is its
token's, that what's copied was displaced by the token in the period, and that a new file's id is
unused. If one of those fails, that batch or upload saves nothing.

**Tested on the built server:** test/runaway.stet uses the largest file and 2,000 renamed ones, and
test/recovery.stet runs two recoveries at once and one that has no room. test/large_uploads.stet makes
small writes beside the largest, test/chunks.stet sends that in chunks, and test/repeats.stet sends one
upload twelve times at once under a key.
