# Notes

## Open questions
- **Can an area be closed for two reasons at once?** The spec gives an area one status, so the latest
  notice wins. An official who reopens after rain also lifts a colleague's closure for algae.
- **Must a boat be able to tell the real server from an impostor?** The spec asks for plain TCP, so
  the feed is public and unsigned. On a network that isn't trusted, it needs a tunnel.
- **Are areas ever renamed or retired?** The spec doesn't say, so they aren't. A retired one stays closed.

## Rules that must always hold
1. My boat shows an area as open only if it has every update since its snapshot, and they leave it open.
2. My boat shows an area as open only if it has heard a recent heartbeat. One that was held up on the
   way isn't recent.
3. After a gap or a silence, nothing shows as open until a fresh snapshot arrives. What was closed
   stays closed.
4. A closure that's entered while my boat is connecting reaches it, in the snapshot or right after.
5. A stalled boat never holds up notices to mine.
6. A closure that the server has confirmed is never lost, even in a power cut.
7. Only an official can close or reopen an area.
