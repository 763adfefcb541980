# Notes

## Rules that must always hold
1. Unless my upload is dropped, I'm told exactly what's missing: every byte that the server lacks, and none that it has acknowledged, even after it crashes or loses power.
2. A frame that's cut off midway counts for nothing.
3. My revision never gets bytes that were sent for another, even if we upload the same spread at once.
4. Sending bytes again does no harm. A range that contradicts what's held is refused whole, and changes nothing. My chunk is compared with the bytes that my upload holds now, whatever came before under that name and number.
5. A finished file appears only when it's complete and has the checksum that I announced. It's never replaced or cleared away.
6. My upload is only dropped, so that I have to send it again in full, if every byte arrived and the checksum is wrong, if an earlier version accepted a name that can't be saved, if its log (its file in `DATA/incoming`) was deleted, cut short or found damaged, or if it was abandoned. It isn't abandoned while I'm still working on it, and a disk failure that passes never costs me acknowledged bytes.
7. Whatever has happened to my upload's log, if the disk works I can get my file saved by announcing it and sending what's missing, with nobody's help.
8. What I fetch is the revision that I asked for, byte for byte, and never part of an unfinished one.
9. Paging through the list shows every revision that's there throughout exactly once, whatever is uploaded meanwhile.
10. A list, a fetch or a request that gets `revision_taken` changes nothing that the server holds: it doesn't save or drop an upload, or restart its 30 days. A slow reader never holds up an upload.
11. The only checksum that a reply ever gives is a saved revision's, and never an unfinished upload's, though the two may be of the same file. Without `--share`, no reply gives any spread's name, checksum or bytes.
12. The details in `revision_taken` are all of the one file that had the number when I was refused, and never of mine or of one that had it earlier.
13. Any name that the server accepts for an upload can be saved, if the disk works.
14. When my announcement, ask or chunk gets `saved`, a file was at the path that README.md gives during that request.
15. A fetch with the sample client never changes a file of mine, however an earlier run was stopped.

## Other rules that a user would notice

### Names and numbers
- Names are compared byte for byte, so `Cover.pdf` and `cover.pdf` are different spreads. Revision numbers needn't be in order, and a newer revision never cancels an older one.
- The first file to be announced under a revision number keeps it, and clients that announce that same file share one upload. The number stays taken for good once its file is saved. It's free again if its upload is dropped.
- Data from an earlier version may have names with a character from U+10FE80 to U+10FEFF. Those uploads are dropped by the first sweep after a start, even if they're complete. Those that are saved are listed and can be fetched. Their files have the single byte `80` to `ff` in place of each such character.

### Unfinished uploads
- The 30 days are counted in whole hours that the server has run, and are checked at each start and hourly. The machine's clock plays no part.
- A complete upload that couldn't be saved is never cleared away as abandoned. The save is tried again at each announcement, ask or chunk for it, at each start, and hourly. It needs room for a second copy of the file while it runs.
- An upload is dropped when its log is found deleted, cut short or damaged. Its files are removed, the server logs why, and the request that finds it gets `not_announced`, even if it's an announcement.
  - A log is damaged if the part that counts can't be made into whole pieces that lie inside the file. Other changes to it may give `contradiction`, and end in `bad_checksum`.
  - Each announcement, ask, chunk and sweep looks at the log's size, but it's only read to compare an overlap or to save the file. A list, a fetch and `revision_taken` never look at it. So the upload is reported as before until the fault is found.
  - A read or write that fails, a full disk and a shutdown aren't damage, and get `try_later`. So does a log that the server can't open, as when it lacks permission, or a folder or a link out of `DATA` is in its place.
- A file in `DATA/incoming` that no upload has is removed only if it's named as the server's are: 32 lowercase hex digits, with or without `.whole`.

### Finished files
- If some other file is already at a finished file's path, it's left alone, and announcements, asks and chunks for that revision get `try_later` until it's moved.
- A chunk for a saved revision is compared with the finished file, and gets `saved` or `contradiction`. After an edit that keeps the file's size, the original bytes can get `contradiction`. If it has another size, any chunk for it gets `saved`, and nothing is written.
- A folder, a pipe or a link to nothing in a finished file's place counts as no file, so an announcement, ask, chunk or fetch gets `unavailable`, and nothing is written. If the server can't look there, as when it lacks permission or a link leads out of `DATA/spreads/NAME`, the answer is `try_later`. So is a fetch's, if the file can't be opened or changes meanwhile.
- A finished file is read whole at its first fetch after each start, and again if it's replaced or its size or modification time changes. Other fetches of it wait for that, and get `try_later` after a minute. A file with the wrong checksum is read again at each fetch, so it's available as soon as it's mended.
- `DATA/spreads` has to be on the same file system as `DATA/incoming`, and can't be a link to somewhere outside `DATA`, or every save gets `try_later`.

### Requests and connections
- An announcement gets `try_later` if all 10,000 places for unfinished uploads are taken. So does any announcement, ask or chunk for an unfinished upload while nothing can be written to the disk, and one that has waited a minute for others on the same revision.
- A fetch's manifest is judged first, as a chunk's is. After that, a list or a fetch with too few or too many bytes is `bad_frame`, whatever its numbers are.
- A connection is closed after 5 minutes of silence between frames, 1 minute of silence inside a frame, 15 minutes on one frame, or 1 minute in which the client reads none of a reply.

### The sample client
- Its minute starts at a request's first failure, and anew for each request. Making a request smaller doesn't restart it. It gives up on a silent connection after 30 seconds, and a second more for each 7 MiB of the file, since the server is silent as it saves or checks one. After `not_announced`, an upload announces again up to 60 times, with a second's pause before each. Any refusal but that and `try_later` ends the run.
- It only resumes a fetch from a hidden file that's an ordinary one with no other name. If a link or a pipe is there, it removes that name and starts afresh.
- On a disk without hard links, such as a USB stick, it looks for an existing file just before it renames its own. One that's made in that instant would be replaced.
