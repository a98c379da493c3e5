# Undo a Runaway Client

An HTTP file store that notices bursts of destructive changes, and can reverse one client's damage
while keeping everyone else's later work.

Members upload, rename and delete shared files, and the service keeps what each change displaces. A
token that deletes, empties or scrambles more files than the limits allow is frozen, which opens an
incident. The administrator then previews and applies a reversal of its changes over a period.

## Running it

    stet build
    export ADMIN_TOKEN=$(head -c 24 /dev/urandom | base64)
    tmp/main &

`ADMIN_TOKEN` needs at least 16 bytes. The server listens on `HOST` and `PORT` (127.0.0.1:8080), and
keeps its data in the folder `DATA` (data). Here a script is frozen at its first deletion, and undone:

    admin() { curl -s -H "Authorization: Bearer $ADMIN_TOKEN" "127.0.0.1:8080$@"; }
    member() { curl -s -H "Authorization: Bearer $TOKEN" "127.0.0.1:8080$@"; }
    issue() { admin /tokens --json "{\"member\": \"$1\"}" | sed 's/.*"token":"\([^"]*\).*/\1/'; }

    admin /limits -X PATCH --json '{"max_deleted": 0}'
    TOKEN=$(issue ann)
    member /files/plans/roof.txt -X PUT --data-binary 'Mend the roof first.'
    TOKEN=$(issue script)
    member /files/plans/roof.txt -X DELETE
    member /files/other.txt -X PUT --data-binary 'x'                      # 423 token_frozen

    INCIDENT=$(admin /incidents | cut -d'"' -f6)
    admin "/incidents/$INCIDENT/reversal?from=2020-01-01T00:00:00Z"           # previews
    admin "/incidents/$INCIDENT/reversal?from=2020-01-01T00:00:00Z" -X POST   # applies
    member /files/plans/roof.txt                                          # Mend the roof first.
    admin "/incidents/$INCIDENT/close" -X POST

## Routes
Send a token as `Authorization: Bearer …`. A failure is `{"error": code, "message": …}`. A list is
`{"items": […], "next": cursor}`, and takes `cursor` and `limit` (100, and at most 1,000).

| For members | |
|-|-|
| `GET /files?prefix=` | Lists each file's `path`, `size` and `sha256` |
| `GET /files/PATH` | Downloads a file |
| `PUT /files/PATH` | Creates (201) or overwrites (200) a file with the body, of up to 128 MiB |
| `POST /renames` `{"from", "to"}` | Renames a file. It's 409 if another has that path |
| `DELETE /files/PATH` | Deletes a file |

| For the administrator | |
|-|-|
| `POST /tokens` `{"member"}` | Issues a token. Its secret, `token`, is shown only this once |
| `GET /tokens`, `DELETE /tokens/ID` | Lists tokens, and revokes one |
| `GET /tokens/ID/changes` | A token's history, newest first |
| `GET /changes/ID/displaced` | Downloads what a change displaced |
| `GET /limits`, `PATCH /limits` | Shows and sets the limits |
| `GET /incidents`, `GET /incidents/ID` | Incidents, newest first, with their `cause` and `burst_began_at` |
| `POST /incidents` `{"token_id"}` | Freezes a token by hand |
| `GET /incidents/ID/reversal?from=&to=` | Previews the reversal of an open incident's token |
| `POST /incidents/ID/reversal?from=&to=` | Applies it, to the files as they are by then |
| `POST /incidents/ID/close` | Thaws the token, and lets its history expire again |

`GET /healthz` needs no token.

| Limit | Default | |
|-|-|-|
| `window_seconds` | 300 | The sliding window in which a token's harm is counted, up to a day |
| `max_deleted` | 100 | Deletions |
| `max_emptied` | 20 | Overwrites that leave nothing of a file that had something |
| `max_scrambled` | 20 | Overwrites that move the byte distribution of a file of 64 bytes or more |
| `scramble_percent` | 50 | How far they have to move it: the share of bytes that would have to change value |
| `retention_days` | 30 | How long displaced contents are kept when no incident holds them |

Shuffling a file's bytes, or encrypting one that's already compressed, barely moves its
distribution. That isn't noticed, but it can be reversed once the token is frozen by hand.

`from` and `to` are RFC 3339 times, both included, and `to` may be left out. A reversal reports:
- `restores`: each file's `current` and `earlier` state, either of which is null if it doesn't exist
  then. `is_partial` means that it goes back only as far as someone else's change.
- `conflicts`: the files that are left alone. The `reason` is `changed_by_others`,
  `changed_after_period` (by the same token) or `path_taken`, and `change_id` is the change whose
  displaced contents you can download to mend it by hand.
- `is_history_complete`: false if changes since `from` had expired before the incident was opened.

## What's proved, and what's tested
The proofs trust the library that stores rows and files, and its sign-in.

**Proved for every route and job,** and checked again at each change:
- Whenever a file is overwritten, renamed, deleted or restored, the history gets the version that it
  had. A change in the history is never edited.
- A change doesn't expire before its retention has passed, or while its token is frozen. Opening an
  incident freezes its token, and only the administrator's closing it thaws that.
- A frozen token changes no file, and only the administrator saves a reversal, issues or revokes a
  token, or sets the limits.
- A change that takes a token's count over a limit leaves it frozen. Labeling each change as harm,
  counting it within the window and finding its limit are only tested.

**Proved of the choice for each file:** a reversal undoes only the token's own changes in the period,
from the newest back, with none skipped, and stops only at one that isn't such a change. A file whose
newest change is anyone else's is never chosen to be restored. Finding the damaged files, and passing
these choices on to be saved and reported, are only tested.

**Checked at each change, but not proved:** a restored file gets exactly the path and contents that
one of the token's changes displaced, and has no other token's change on top. No two files share a
path.

**Only tested:** which file gets a contested path, and that all the others are restored, against a
slow model. Also who may read what, that contents do expire, races, crashes, power failures and full
disks. test/runaway.stet runs the built server with the largest file and 2,000 renamed ones.
