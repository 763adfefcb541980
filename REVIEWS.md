# Reviews

## 2027-01-06, of 5228b98
**No bug found.** Below, F is `0123456789` and G is `abc`.

### What I tried, on the built server
- 16 clients sharing and competing for revisions, with overlapping chunks and cut frames, through 164 kills and shutdowns. No acknowledged byte was asked for again, and every saved file was right.
- 43 odd names at five revision numbers, 5,000 pages from odd positions, 20,000 mangled frames, a half-closed connection, and an upload beside 500 stalled readers.
- 4 GiB in chunks of 64 KiB, with a reset and a kill during the save. Sending took 71 s in order, and 218 s shuffled.
- Logs that were changed or deleted, and logs and finished files replaced by links, pipes and folders. State files cut short or deleted, `DATA` replaced while in use or reached by a link, the staff's own files inside it, a second server on it, and writes that fail for a while.
- The sample client, with empty files, pipes, bad arguments and bad links. A revision such as `x` or `-1` gets a Python traceback from upload.py in place of its usage, and nothing is sent.

I didn't try a power loss, a disk that ignores case, or waiting out the 30 days.

### For the owner to decide
Each of these follows from something that README.md or NOTES.md says, so I don't call it a bug. I saw each one, and it could hurt a user. The worst are first.

1. **The sample client can't get a file over a very poor link.** With the link cut every 200,000 bytes, a 1 MiB upload gave up after 61 s with nothing stored, as each chunk is 256 KiB. Cut every 300,000, it was saved. Through a relay that buffers and never drops, it timed out and gave up after 91 s at 7,000 bytes a second (256 KiB stored) and at 4,000 (nothing stored). At 16,000 it was saved. Are school links ever that poor?
2. **A deleted finished file can't be sent again, and the student is told that it's saved.** Upload F as `a` 1, delete its finished file, and upload it again: `saved, after sending 0 bytes`, and there's still no file. The student might then delete the last copy. Should they be warned, or be able to put it back?
3. **A stranger, or a mistyped number, can decide for good what "the latest" is.** Save F as `a` 1, announce an empty file as `a` 4294967295, and save F as `a` 2. fetch.py with no number gets the empty file, and no later upload can outrank it. Should the staff be able to withdraw a revision?
4. **A stranger can stop all new uploads for 30 days.** Filling the 10,000 places took one connection 2 s. A new announcement then got `try_later`, even after a restart. Should the staff be able to clear them?
5. **Lost state also forgets the saved revisions,** where README.md warns only of unfinished ones. Save F as `a` 1, delete `DATA/state.*`, and start without `DATA_THERE`. The list is empty, and fetching F gets `not_announced`. G can then take `a` 1, and gets `try_later` once it's complete, while F gets `revision_taken: 0 missing, 3 bytes`. F's finished file is untouched.
6. **One wrong byte costs a student three runs.** If someone who knows the checksum sends it during an upload, the sample client stops with `contradiction`. The next run stops with `bad_checksum`, and the third sends everything again.
7. **Archiving by a link gets `try_later` for as long as the link is there.** Move `DATA/spreads/a` out of `DATA`, and leave a link to it. Fetches and late chunks for `a` 1 get `try_later`, and so does saving `a` 2. NOTES.md says so only of `DATA/spreads` itself. A log that's moved out and linked leaves its upload stuck in the same way.
8. **An edit that keeps the size and the modification time is served as the revision.** After one fetch of F and such an edit, a fetch got `X123456789`. The sample client caught it, but another client might not.

### What's called proved
In a scratch copy, I made these three slips together, and all 170 claims were still proved. The committed code has none of them. README.md now says where each proof stops.
- A list from the very start skips every revision 0. The claims on a page share `Position.is_after` with the code, and its own claim only covers names that a spread could have.
- A rival's request drops the other upload, if its log is gone, before it looks at whose the number is.
- The sweep's `Folder.remove_stray` removes a file under `DATA/spreads`.
