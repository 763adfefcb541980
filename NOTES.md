# Notes

## Open questions
- **What if every byte arrives and the checksum doesn't match?** SPEC.md says that acknowledged bytes are never requested again, but nothing can tell which of them are wrong. The server drops that upload, says so, and the client has to announce it again. That, and an abandoned upload being cleared away, are the only ways that acknowledged bytes are lost.
- **What if two students give different files the same revision number?** The first to announce has the number. The other is refused, and has to pick another.
- **Who may upload?** SPEC.md has no accounts, so anyone who can reach the port may.

## Rules that must always hold
1. I'm told exactly what's missing: every byte that the server lacks, and none that it has acknowledged, even after it crashes or loses power.
2. A frame that's cut off midway counts for nothing.
3. My revision never gets bytes that were sent for another, even if we upload the same spread at once.
4. Sending bytes again does no harm. A range that contradicts what's held is refused whole, and changes nothing.
5. A finished file appears only when it's complete and has the checksum that I announced, and it's never replaced.
6. My upload isn't cleared away while I'm still working on it, and a finished file never is.
