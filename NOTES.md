# Notes

## Open questions
- **What if every byte arrives and the checksum doesn't match?** SPEC.md says that acknowledged bytes are never requested again, but nothing can tell which of them are wrong. The server drops that upload, says so, and the client has to announce it again. That, and an abandoned upload being cleared away, are the only times that the server gives up bytes that it has acknowledged and still has.
- **What if two students give different files the same revision number?** The first to announce has the number. The other is refused, and has to pick another.
- **Should time that the server is off count toward an upload's 30 days?** It doesn't, since the server couldn't tell that from a clock that was wrong. So on a machine that's only on in school hours, an abandoned upload keeps its space and its revision number for about four months.
- **Who may upload?** SPEC.md has no accounts, so anyone who can reach the port may. They can fill the disk or all 10,000 places, or take a revision number for good with an empty file. If they know an upload's checksum, one wrong byte from them makes it start again.
- **Should the server keep finished files where the staff can't change them?** It doesn't, so a late chunk is compared with whatever is there. After an edit that keeps the size, the original bytes can get `contradiction`. After a move or a resize, wrong bytes get `saved`, though nothing is written.
- **Should an upload with a damaged log be dropped at once?** If a piece's header can't be read, it's kept, in case the log can be restored. Once complete, it gets `try_later` and holds its revision number until someone deletes the file that the server's log names.
- **Will the data be on a disk that ignores case,** as a Mac's does? There `Cover.pdf` and `cover.pdf` share a path, so for the same revision number the second file gets `try_later` until the first is moved.
- **Will clients send small chunks in random order?** Each request rewrites its upload's list of gaps, which is up to 1 MiB. So 64 MiB in shuffled chunks of 4 KiB writes about 2 GB. Storing the gaps one by one would cure that, with a change of the saved layout.

## Rules that must always hold
1. I'm told exactly what's missing: every byte that the server lacks, and none that it has acknowledged, even after it crashes or loses power.
2. A frame that's cut off midway counts for nothing.
3. My revision never gets bytes that were sent for another, even if we upload the same spread at once.
4. Sending bytes again does no harm. A range that contradicts what's held is refused whole, and changes nothing.
5. A finished file appears only when it's complete and has the checksum that I announced, and it's never replaced.
6. My upload isn't cleared away while I'm still working on it, and a finished file never is.

## Other rules that a user would notice
- Names are compared byte for byte, so `Cover.pdf` and `cover.pdf` are different spreads. Revision numbers needn't be in order, and a newer revision never cancels an older one.
- Clients that announce the same file share one upload, and each one's chunks count for both.
- A revision number stays taken for good once its file is saved. It's free again if its upload is dropped.
- A chunk for a saved revision is compared with the finished file, and gets `saved` or `contradiction`. The staff may move a finished file away or edit it, and it's then still reported as saved. If it's gone or has another size, any chunk for it gets `saved`.
- If some other file is already at a finished file's path, it's left alone, and requests for that revision get `try_later` until it's moved.
- A complete upload that couldn't be saved is never cleared away as abandoned. The save is tried again at each request for it, at each start, and hourly. It needs room for a second copy of the file while it runs.
- The 30 days are counted in whole hours that the server has run, and are checked at each start and hourly. The machine's clock plays no part. Requests for a different file under the same number don't restart them.
- An upload whose file in `DATA/incoming` has been deleted or cut short is dropped, and gets `not_announced`. If that file has been changed in some other way, the upload may end in `bad_checksum`, or get `try_later` until the file is deleted.
- A file in `DATA/incoming` that no upload has is removed only if it's named as the server's are: 32 lowercase hex digits, with or without `.whole`.
- `DATA/spreads` has to be on the same file system as `DATA/incoming`, and can't be a link to somewhere outside `DATA`, or every save gets `try_later`.
- At most 10,000 uploads can be unfinished at once, and a further announcement gets `try_later`. So does any request for an unfinished upload while nothing can be written to the disk, and one that has waited a minute for others on the same revision.
- A connection is closed after 5 minutes of silence between frames, 1 minute of silence inside a frame, or 15 minutes on one frame.
