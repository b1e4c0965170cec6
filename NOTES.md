# Notes

## Open questions
- **Can an area be closed for two reasons at once?** The spec gives an area one status, so the latest
  notice wins. An official who reopens after rain also lifts a colleague's closure for algae.
- **Must a boat be able to tell the real server from an impostor?** The spec asks for plain TCP, so
  the feed is public and unsigned. On a network that isn't trusted, it needs a tunnel.
- **Are areas ever renamed or retired?** The spec doesn't say, so they aren't. A retired one stays closed.
- **After a restart, should areas be open straight away?** They are. So if a closure couldn't be saved
  and the server is restarted, boats go from unknown back to open until it's entered again. The
  alternative is to send no heartbeats after a start until an official says so, even after a power cut.
- **Should any hung save stop the heartbeats?** Only a closure of an open area does. One that's sent
  behind another hung command on the same connection isn't seen, so boats show its area as open while
  the disk hangs. The alternative makes every area unknown whenever a save takes over 2 seconds.
- **Who may take the feed's places?** Anyone, for as long as they like. One machine on the server's own
  network can take them all, and new boats then show unknown. A limit for each address would stop
  that, but would also limit boats that share a tunnel.

## Rules that must always hold
1. My boat shows an area as open only if it has every update since its snapshot, and they leave it open.
2. My boat shows an area as open only if it has heard a recent heartbeat. One that was held up on the
   way isn't recent.
3. After a gap or a silence, nothing shows as open until a fresh snapshot arrives. What was closed
   stays closed.
4. A closure that's entered while my boat is connecting reaches it, in the snapshot or right after.
5. A stalled boat never holds up notices to mine.
6. A closure that the server has confirmed is never lost, even in a power cut.
7. Only an official can close or reopen an area.

## Other rules
- An area has to be added before it can be closed, so a misspelled closure is refused.
- A name is 1 to 64 lower-case letters, digits, hyphens and dots. A reason is optional, and is up to
  200 bytes with no control characters. There can be 2,000 areas.
- Closing a closed area replaces its reason. That takes a number, as does reopening an open one.
- If a closure fails, or isn't saved within 2 seconds, all heartbeats stop while its area is open, so
  boats show unknown. That lasts until it's saved, or until a notice for that area that was entered
  after the failure is saved. A restart forgets this, so enter the closure again.
- The desk takes one connection's commands in turn, so one that's sent behind a save that hangs hasn't
  been entered yet. out/official makes a connection for each.
- The server logs each notice with its official's name, and keeps only the latest 1,000 in its data.
- A boat is disconnected if it's over 1,000 updates behind, if it sends anything, or if the server has
  been unable to write to it for 30 seconds.
- The server takes as many boats as its memory and file limits allow, at 640 KB each, and hangs up on
  the rest. The desk has 64 places of its own, and hangs up after 15 idle minutes, a wrong token or a
  line that isn't a command.
- A snapshot alone opens nothing. A recent heartbeat has to follow it within 20 seconds.
- The client tries again forever, after half a second at first and 10 seconds at most. That's counted
  from when a try fails, which takes 10 seconds if nothing answers, or 20 if the server stays silent.
- The client starts again from a snapshot within a second of waking from sleep, or of a change to its
  machine's date. It also does so once a slow clock at the server has lost 15 seconds on one connection.
- On a terminal, the board has the whole screen, leaves nothing in the scrollback, and is taken away
  when the client ends. After a client is killed outright, `reset` brings the usual screen back.
- A signal ends the client, even Ctrl-Z, and leaves nothing shown as open. One that's killed outright
  or frozen, as by Ctrl-S, can't redraw, so on a terminal the board's time ticks each second.
