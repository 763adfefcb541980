# Notes

## Open questions
None.

## Rules that must always hold
1. I'm told exactly what's missing: every byte that the server lacks, and none that it has acknowledged, even after it crashes or loses power. The one exception is an upload that's dropped, which has to be sent again in full. That only happens if every byte arrived and the checksum is wrong, if it was abandoned, if an earlier version accepted a name that can't be saved, or if its log (its file in `DATA/incoming`) was deleted, cut short or found damaged. A disk failure that passes never costs me acknowledged bytes.
2. A frame that's cut off midway counts for nothing.
3. My revision never gets bytes that were sent for another, even if we upload the same spread at once.
4. Sending bytes again does no harm. A range that contradicts what's held is refused whole, and changes nothing. My chunk is compared with the bytes that my upload holds now, whatever came before under that name and number.
5. A finished file appears only when it's complete and has the checksum that I announced, and it's never replaced.
6. My upload isn't cleared away while I'm still working on it, and a finished file never is.
7. Whatever has happened to my upload's log, if the disk works I can get my file saved by announcing it and sending what's missing, with nobody's help.
8. What I fetch is the revision that I asked for, byte for byte, and never part of an unfinished one.
9. Paging through the list shows every revision that's there throughout exactly once, whatever is uploaded meanwhile. Listing and fetching change nothing that the server holds: they don't save or drop an upload, or restart its 30 days. A slow reader never holds up an upload.
10. No reply ever gives away an unfinished upload's checksum. Without `--share`, no reply gives any spread's name, checksum or bytes.
11. The details in `revision_taken` are all of the one file that had the number when I was refused, and never of mine or of one that had it earlier.
12. Being told `revision_taken` does nothing to the other file: it isn't saved or dropped, and its 30 days don't restart.
13. Any name that the server accepts for an upload can be saved, if the disk works.
14. When my announcement, ask or chunk gets `saved`, a file was at the path that README.md gives during that request.
15. A fetch with the sample client never changes a file of mine, however an earlier run was stopped.

## Other rules that a user would notice
- Names are compared byte for byte, so `Cover.pdf` and `cover.pdf` are different spreads. Revision numbers needn't be in order, and a newer revision never cancels an older one.
- Data from an earlier version may have names with a character from U+10FE80 to U+10FEFF. Those uploads are dropped by the first sweep after a start, even if they're complete. Those that are saved are listed and can be fetched. Their files stay where they are, with the single byte `80` to `ff` in place of each such character.
- Clients that announce the same file share one upload, and each one's chunks count for both.
- The first file to be announced under a revision number keeps it. The number stays taken for good once its file is saved. It's free again if its upload is dropped.
- `revision_taken` describes an unfinished upload as a list does, without looking at its log. So one whose log has been deleted keeps its number and its count of missing bytes until it's dropped.
- The owner has agreed that `revision_taken` gives the checksum only for a saved file with `--share`, and gives the size and progress even without it.
- With `--share`, a saved revision's checksum is given even while the same file is being uploaded under another name or number. The owner has agreed to that for the list, and `revision_taken` tells no more than the list does.
- A chunk for a saved revision is compared with the finished file, and gets `saved` or `contradiction`. The staff may edit a finished file, and it's then still reported as saved. After an edit that keeps its size, the original bytes can get `contradiction`. If it has another size, any chunk for it gets `saved`, and nothing is written.
- While a saved revision has no file at its path, an announcement, ask or chunk for it gets `unavailable`, and nothing is written. The list and `revision_taken` still say that it's saved. If the server can't look there, as when it lacks permission or a link leads out of `DATA/spreads/NAME`, the answer is `try_later`.
- If some other file is already at a finished file's path, it's left alone, and announcements, asks and chunks for that revision get `try_later` until it's moved.
- A complete upload that couldn't be saved is never cleared away as abandoned. The save is tried again at each announcement, ask or chunk for it, at each start, and hourly. It needs room for a second copy of the file while it runs.
- The 30 days are counted in whole hours that the server has run, and are checked at each start and hourly. Time that it's off doesn't count, and the machine's clock plays no part. Requests for a different file under the same number don't restart them.
- An upload whose log has been deleted or cut short, or is found damaged, is dropped: its files are removed, its revision number is free, and the server logs why. The request that finds it gets `not_announced`, even if it's an announcement.
- A log is damaged if it was read, and the part that counts can't be made into whole pieces that lie inside the file. It's only read to compare an overlap or to save the file, so until then the gaps are reported as before. Other changes to it may give `contradiction`, and end in `bad_checksum`.
- A read or write that fails, a full disk and a shutdown aren't damage, and get `try_later`. That includes a log that the server can't open, as when it lacks permission or a folder is in its place.
- A file in `DATA/incoming` that no upload has is removed only if it's named as the server's are: 32 lowercase hex digits, with or without `.whole`.
- `DATA/spreads` has to be on the same file system as `DATA/incoming`, and can't be a link to somewhere outside `DATA`, or every save gets `try_later`.
- At most 10,000 uploads can be unfinished at once, and a further announcement gets `try_later`. So does any announcement, ask or chunk for an unfinished upload while nothing can be written to the disk, and one that has waited a minute for others on the same revision.
- A connection is closed after 5 minutes of silence between frames, 1 minute of silence inside a frame, 15 minutes on one frame, or 1 minute in which the client reads none of a reply.
- A list or a fetch never looks at an upload's log. If that has been deleted, the upload is listed as before, and gets `not_saved`, until another request or the hourly sweep drops it.
- A fetch's manifest is judged first, as a chunk's is. After that, a list or a fetch with too few or too many bytes is `bad_frame`, whatever its numbers are.
- A finished file is read whole at its first fetch after each start, and again if it's replaced or its size or modification time changes. Other fetches of it wait for that, and get `try_later` after a minute. A file with the wrong checksum is read again at each fetch, so it's available as soon as it's mended.
- A folder, a pipe or a link to nothing in a finished file's place is `unavailable`. A fetch gets `try_later` if the finished file can't be opened, or changes meanwhile.
- The sample client's minute starts at a request's first failure, and anew for each request. Making a request smaller doesn't restart it. It takes a silent connection for dropped after 30 seconds, and a second more for each 7 MiB of the file, since the server is silent as it saves or checks one. An upload announces again up to 60 times, with a second's pause before each. Any other refusal ends the run.
- The sample client only resumes a fetch from a hidden file that's an ordinary one with no other name. If a link or a pipe is there, it removes that name and starts afresh.
- On a disk without hard links, such as a USB stick, the sample client looks for an existing file just before it renames its own. One that's made in that instant would be replaced.
