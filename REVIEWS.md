# Reviews
Each is of the code as it was then. The second review's three bugs have since been fixed, and so have the first one's gaps 1 and 2 and its traceback. The other gaps remain.

## 2027-01-06, of 5228b98
**No bug found.** Below, F is `0123456789` and G is `abc`.

### What I tried, on the built server
- 16 clients sharing and competing for revisions, with overlapping chunks and cut frames, through 164 kills and shutdowns. No acknowledged byte was asked for again, and every saved file was right.
- 43 odd names at five revision numbers, 5,000 pages from odd positions, 20,000 mangled frames, a half-closed connection, and an upload beside 500 stalled readers.
- 4 GiB in chunks of 64 KiB, with a reset and a kill during the save. Sending took 71 s in order, and 218 s shuffled.
- Logs that were changed or deleted, and logs and finished files replaced by links, pipes and folders. State files cut short or deleted, `DATA` replaced while in use or reached by a link, the staff's own files inside it, a second server on it, and writes that fail for a while.
- The sample client, with empty files, pipes, bad arguments and bad links. A revision such as `x` or `-1` gets a Python traceback from upload.py in place of its usage, and nothing is sent.

I didn't try a power loss, a disk that ignores case, or waiting out the 30 days.

### For the owner to decide
Each of these follows from something that README.md or NOTES.md says, so I don't call it a bug. I saw each one, and it could hurt a user. The worst are first.

1. **The sample client can't get a file over a very poor link.** With the link cut every 200,000 bytes, a 1 MiB upload gave up after 61 s with nothing stored, as each chunk is 256 KiB. Cut every 300,000, it was saved. Through a relay that buffers and never drops, it timed out and gave up after 91 s at 7,000 bytes a second (256 KiB stored) and at 4,000 (nothing stored). At 16,000 it was saved. Are school links ever that poor?
2. **A deleted finished file can't be sent again, and the student is told that it's saved.** Upload F as `a` 1, delete its finished file, and upload it again: `saved, after sending 0 bytes`, and there's still no file. The student might then delete the last copy. Should they be warned, or be able to put it back?
3. **A stranger, or a mistyped number, can decide for good what "the latest" is.** Save F as `a` 1, announce an empty file as `a` 4294967295, and save F as `a` 2. fetch.py with no number gets the empty file, and no later upload can outrank it. Should the staff be able to withdraw a revision?
4. **A stranger can stop all new uploads for 30 days.** Filling the 10,000 places took one connection 2 s. A new announcement then got `try_later`, even after a restart. Should the staff be able to clear them?
5. **Lost state also forgets the saved revisions,** where README.md warns only of unfinished ones. Save F as `a` 1, delete `DATA/state.*`, and start without `DATA_THERE`. The list is empty, and fetching F gets `not_announced`. G can then take `a` 1, and gets `try_later` once it's complete, while F gets `revision_taken: 0 missing, 3 bytes`. F's finished file is untouched.
6. **One wrong byte costs a student three runs.** If someone who knows the checksum sends it during an upload, the sample client stops with `contradiction`. The next run stops with `bad_checksum`, and the third sends everything again.
7. **Archiving by a link gets `try_later` for as long as the link is there.** Move `DATA/spreads/a` out of `DATA`, and leave a link to it. Fetches and late chunks for `a` 1 get `try_later`, and so does saving `a` 2. NOTES.md says so only of `DATA/spreads` itself. A log that's moved out and linked leaves its upload stuck in the same way.
8. **An edit that keeps the size and the modification time is served as the revision.** After one fetch of F and such an edit, a fetch got `X123456789`. The sample client caught it, but another client might not.

### What's called proved
In a scratch copy, I made these three slips together, and all 170 claims were still proved. The committed code has none of them. README.md now says where each proof stops.
- A list from the very start skips every revision 0. The claims on a page share `Position.is_after` with the code, and its own claim only covers names that a spread could have.
- A rival's request drops the other upload, if its log is gone, before it looks at whose the number is.
- The sweep's `Folder.remove_stray` removes a file under `DATA/spreads`.

## 2027-01-07, of a580375
**Three bugs.** The first lets a stranger stop all new uploads for good. F and G are as above.

### Bugs, worst first
1. **Some allowed names can never be saved, and their uploads keep their places for ever.**
   - **Input:** The name N is the eight bytes `f4 8f bb 83 f4 8f ba a9`, or `"\U0010fec3\U0010fea9"` in Python. Announce an empty file as N, at each revision from 0 to 9,999. Then announce F as `cover.pdf` 1. It needs no `--share`.
   - **Right answer:** Each empty file is `saved`, and `cover.pdf` gets its gaps. N is UTF-8 that README.md allows, and rule 7 says that a file can be saved if the disk works. Even a refusal of N should take no place.
   - **What it did:** All 10,000 got `try_later`, in 2 s, and were kept as unfinished. `cover.pdf` then got `try_later`, also after a restart. Unlike gap 4 of the last review, this doesn't pass: on a simulated clock, N 1 was still `0 missing, 0 bytes` after 45 days, when an ordinary upload had been cleared away. There's no log for the staff to delete, and no file in the way to move.
   - **Also:** upload.py, with F in a file named N, sent every byte and gave up on `try_later` after 61 s. A name that has those eight bytes in the middle isn't saved either.
2. **fetch.py can write into the user's own file.** It takes an interruption at the last instant of a fetch, or a link, so it will be rare.
   - **Input:** Save F as `a` 1. Run `fetch.py HOST:PORT a out`, with a Ctrl-C just as `out` appears. I timed that with `strace -e inject=link,linkat:signal=INT`. Rename `out` to `mine`, write G over it in place, and run the same fetch again.
   - **Right answer:** `out` holds F, and `mine` still holds G. README.md says that a fetch can be run again, and never replaces an existing file.
   - **What it did:** `mine` became `abc3456789`, and there was no `out`. The error said only that the checksum didn't match. Without the edit, the second run succeeded, but `out` and `mine` were one file, so an edit to either changes both.
   - **Also:** With no interruption, a symbolic link at the `.fetch-…` name, to a file that holds G, got that file changed in the same way. Anyone who can write in the folder can work out that name.
3. **Some finished files aren't at the path that README.md gives.**
   - **Input:** Save G as revision 1 of the name `78 f4 8f ba 80`, or `"x\U0010fe80"`.
   - **Right answer:** The file is `DATA/spreads/NAME/r1-NAME`, with those five bytes as NAME.
   - **What it did:** It said `saved`, and nothing was there. The file was under the name `78 80`, which isn't UTF-8. It can still be fetched.

Only names with a character from U+10FE80 to U+10FEFF showed 1 or 3, so a student is unlikely to meet either by chance. I couldn't make two names share a path.

### What I tried
- 23,112 names, which between them have every allowed character. Each was saved, fetched and looked for on disk, and they were counted in the list after a restart.
- 4,928 first frames whose lengths and bytes could pass for another protocol's, and 4,096 chunks sent before any reply was read.
- 268 runs of the built server with a system call failing, or a kill at one, at each step of an upload in turn. No acknowledged byte was asked for again, and each file was saved. I also read the order of the syncs for one save.
- 40 sample clients sending and then fetching 200 MiB each, 60 on a server with 64 MB or with 64 open files, and 16 saves of 768 MiB at once. Every one finished.
- Memory filled with saved revisions and then a restart, an older state put back over newer files, and a log with a second hard link.
- On a simulated clock and disk: 45 quiet days, a month on a full disk, and 900 short runs.

I didn't try a real power loss, a real full disk, or a disk that ignores case.

### For the owner to decide
The last review's eight gaps are still there, as no code has changed. These are new.

1. **Abandoned uploads may never free a full disk.** On a simulated disk that refused every write for 32 days, an abandoned upload kept its bytes. It still had its number two hours after the disk worked again. A real disk may do better, since the store keeps some room in reserve. Should the staff be able to clear uploads by hand?
2. **A server that never runs for a whole hour never clears anything away.** After 900 simulated runs of 55 minutes, or 34 days in all, an abandoned upload still had its number. NOTES.md does say whole hours. Is it ever run for just one lesson at a time?
3. **A stranger can fill the memory too,** which README.md doesn't warn of. Saved revisions have no limit, and are never forgotten. With `STET_MEMORY=32M`, about 70,000 empty files took 52 s, and announcements then got `try_later`. One was accepted again after a restart.
4. **A new connection can wait when a whole class starts at once.** As 40 clients began fetching 200 MiB each, a new connection's announcement waited up to 14 s, and an open one's 0.02 s. It passed by itself, and the sample client allows 30 s.
