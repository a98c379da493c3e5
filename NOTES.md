# Notes

## Open questions
- **A file that the client damaged, someone else saved, and the client damaged again.** The spec
  leaves alone "files changed later by someone else", but also keeps "everyone else's later work".
  The reversal undoes the last damage, which brings back the other person's version, and marks the
  file `is_partial`. It never goes back past that version.
- **What is "one client"?** One token. Another token of the same member counts as someone else.
- **The change that crosses a limit** is saved, and freezes the token in the same step. It can be
  reversed like the others. Should it be refused instead?

## Rules that must always hold
1. A reversal never costs me my work: a file that anyone else has changed since is left alone, and
   listed as a conflict.
2. A reversal brings back the exact bytes and path of every other file that the client changed in
   the period, unless another file now has that path.
3. Whatever is overwritten, renamed or deleted is kept, even when a reversal displaces it.
4. Displaced contents never expire while their incident is open, nor before their time.
5. A token is frozen by the change that takes it over a limit, and a frozen token changes no file.
6. Only the administrator manages tokens, limits and incidents, or sees displaced contents.
