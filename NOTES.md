# Notes

## Rules that must always hold
1. My boat shows an area as open only if it has every update since its snapshot, and they leave it open.
2. My boat shows an area as open only if it has heard a recent heartbeat. One that was held up on the
   way isn't recent.
3. After a gap or a silence, nothing shows as open until a fresh snapshot arrives. What was closed
   stays closed.
4. A closure that's entered while my boat is connecting reaches it, in the snapshot or right after.
5. A stalled boat never holds up notices to mine.
6. A closure that the server has confirmed is never lost, even in a power cut.
7. Only an official can close or reopen an area.
8. An area never opens while a confirmed closure on it hasn't been lifted for its own cause.
9. A command for several areas takes effect in all of them or in none, even in a power cut.
10. `LIFT cause ALL` removes no other cause.
11. A running boat that can write shows what it knows now, whatever happened to earlier writes.
12. A refused command changes nothing.
13. An area that LIST has as closed and UNSAVED is never opened by lifting another cause.

## Other rules
- An area has to be added before it can be closed, so a misspelled closure is refused.
- A name is 1 to 64 lower-case letters, digits, hyphens and dots. A reason is optional, and is up to
  200 bytes with no control characters. There can be 2,000 areas.
- Every closure has a cause, which is 1 to 20 of the characters that a name allows. An area is open
  exactly when no closure stands on it, and holds up to 8 causes besides `general`.
- ADD, CLOSE and REOPEN are for the cause `general`, which closures in old data also have. REOPEN is
  refused while another cause stands. Reopening an open area takes a number.
- Closing an area for a cause that stands replaces only its reason, and takes a number. Who imposed it
  and when stay as they were, even if old data doesn't say.
- IMPOSE and LIFT name 1 to 100 areas, counting repeats. They make one update for each area, even one
  that stays closed, in the order in which they're first named.
- `ALL`, in capitals and alone, may stand for the names in IMPOSE and LIFT. IMPOSE then acts on every
  area that there is when its turn comes, and LIFT on each where the cause stands, in byte order of
  name. It's refused if there's no such area, and the cause `general` is a `bad_cause` with it. IMPOSE
  is refused whole if one area has no room for the cause.
- A refused IMPOSE, LIFT or LIST changes nothing and keeps the connection. A bad cause comes first, then
  a bad name, too many names and a bad reason, then the first area that's at fault, and last of all
  `reason_is_area` or `unsaved_closure`.
- A boat is given the reason alone for an area that's closed only for `general`. Otherwise it's given
  every cause in byte order, each with its reason, or all bare if that would pass 200 bytes.
- If a closure of any cause fails, or isn't saved within 2 seconds, all heartbeats stop while any of its
  areas is open, so boats show unknown. A failed one is cleared area by area, by a saved command for
  that area and cause that was entered after the failure, or by a restart. Until then LIST has it as
  UNSAVED.
- An IMPOSE of ALL that fails is UNSAVED in each area that the server had by then. A LIFT of ALL clears
  nothing in the areas that it passes over.
- REOPEN gets `unsaved_closure` even if the area is already open, since it would leave it open.
- A LIFT or REOPEN takes turns with any other command that's for another cause in one of its areas, so
  the later one waits for the earlier to be saved or to fail. For this, ALL counts as every area.
- In LIST, a space, a control character or a `%` in an official's name is percent-encoded.
- An IMPOSE, LIFT or LIST line may be 256 KiB, which is enough to name every area and be told that it's
  too many. Any other may be 1,024 bytes. A longer one is a `bad_command`.
- out/official itself refuses a bad cause, name or reason, and exits with 2. It leaves `general` with
  `ALL` to the desk, and exits with 1.
- The desk takes one connection's commands in turn, so one that's sent behind a save that hangs hasn't
  been entered yet. out/official makes a connection for each.
- The server logs each notice with its official's name, and keeps only the latest 2,200 in its data.
- A boat is disconnected if it's over 2,200 updates behind, if it sends anything, or if the server has
  been unable to write to it for 30 seconds. One command makes at most 2,000 updates, but several that
  are saved together can pass the limit, and boats then come back for a snapshot.
- The server takes as many boats as its memory and file limits allow, at 640 KB each, and hangs up on
  the rest. The desk has 64 places of its own, and hangs up after 15 idle minutes, a wrong token or a
  line that isn't a command.
- A snapshot alone opens nothing. A recent heartbeat has to follow it within 20 seconds.
- The client tries again forever, after half a second at first and 10 seconds at most. That's counted
  from when a try fails, which takes 10 seconds if nothing answers, or 20 if the server stays silent.
- The client starts again from a snapshot within a second of waking from sleep, or of a change to its
  machine's date. It also does so once a slow clock at the server has lost 15 seconds on one connection.
- On a terminal, the board has the whole screen, leaves nothing in the scrollback, and is taken away
  when the client ends. After a client is killed outright, `reset` brings the usual screen back.
- A terminal is sent only the lines that have changed, and why there's no feed is one of them. It gets
  a whole board after a resize or a failed write, at each new page, and each second if it's too small
  for the page. A line is given rows by its bytes, so a long one that isn't ASCII may leave one blank.
- Typing or other output may move or spoil the board. So a whole one is also drawn once an OPEN line has
  gone, though not within 10 seconds of the last. After those 10 seconds, one more row is drawn again
  at each tick, which puts a quiet screen of 24 rows right within 35 seconds.
- A signal ends the client, even Ctrl-Z, and leaves nothing shown as open if it can still write. One
  that's killed outright or frozen, as by Ctrl-S, can't redraw, so on a terminal the board's time ticks
  each second.
- The client says `CAN'T DRAW` once for each run of failed writes, and tries again each second. In a
  file, it first finishes any line that was cut short, and adds a blank line. It reads the size of
  /dev/stdout to find the cut.
- A client whose output isn't a terminal says `STOPPED` once, before it writes its last board. It only
  finds that its reader has gone when it next has a board to write.
- The client exits with 1 if its reader has gone, or its last board can't be written within 1.5 seconds.
