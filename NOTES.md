# Notes

## Open questions
- **Should an upload with a damaged log be dropped at once?** If a piece's header can't be read, it's kept, in case the log can be restored. Once complete, it gets `try_later` and holds its revision number until someone deletes the file that the server's log names.

## Rules that must always hold
1. I'm told exactly what's missing: every byte that the server lacks, and none that it has acknowledged, even after it crashes or loses power. The one exception is an upload that's dropped, which has to be sent again in full. That only happens if every byte arrived and the checksum is wrong, if it was abandoned, or if its log (its file in `DATA/incoming`) was deleted or cut short.
2. A frame that's cut off midway counts for nothing.
3. My revision never gets bytes that were sent for another, even if we upload the same spread at once.
4. Sending bytes again does no harm. A range that contradicts what's held is refused whole, and changes nothing.
5. A finished file appears only when it's complete and has the checksum that I announced, and it's never replaced.
6. My upload isn't cleared away while I'm still working on it, and a finished file never is.

## Other rules that a user would notice
- Names are compared byte for byte, so `Cover.pdf` and `cover.pdf` are different spreads. Revision numbers needn't be in order, and a newer revision never cancels an older one.
- Clients that announce the same file share one upload, and each one's chunks count for both.
- The first file to be announced under a revision number keeps it. The number stays taken for good once its file is saved. It's free again if its upload is dropped.
- A chunk for a saved revision is compared with the finished file, and gets `saved` or `contradiction`. The staff may move a finished file away or edit it, and it's then still reported as saved. After an edit that keeps its size, the original bytes can get `contradiction`. If it's gone or has another size, any chunk for it gets `saved`, and nothing is written.
- If some other file is already at a finished file's path, it's left alone, and requests for that revision get `try_later` until it's moved.
- A complete upload that couldn't be saved is never cleared away as abandoned. The save is tried again at each request for it, at each start, and hourly. It needs room for a second copy of the file while it runs.
- The 30 days are counted in whole hours that the server has run, and are checked at each start and hourly. Time that it's off doesn't count, and the machine's clock plays no part. Requests for a different file under the same number don't restart them.
- An upload whose file in `DATA/incoming` has been deleted or cut short is dropped, and gets `not_announced`. If that file has been changed in some other way, the upload may end in `bad_checksum`, or get `try_later` until the file is deleted.
- A file in `DATA/incoming` that no upload has is removed only if it's named as the server's are: 32 lowercase hex digits, with or without `.whole`.
- `DATA/spreads` has to be on the same file system as `DATA/incoming`, and can't be a link to somewhere outside `DATA`, or every save gets `try_later`.
- At most 10,000 uploads can be unfinished at once, and a further announcement gets `try_later`. So does any request for an unfinished upload while nothing can be written to the disk, and one that has waited a minute for others on the same revision.
- A connection is closed after 5 minutes of silence between frames, 1 minute of silence inside a frame, or 15 minutes on one frame.
