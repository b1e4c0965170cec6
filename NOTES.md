# Notes

## Rules that must always hold
1. My boat shows an area as open only if it has every update since its snapshot, they leave it open, and
   it has heard a recent heartbeat. One that was held up on the way isn't recent. After a gap or a
   silence, nothing shows as open until a fresh snapshot arrives, and what was closed stays closed.
2. A running boat that can write shows what it knows now, whatever happened to earlier writes.
3. A closure that's entered while my boat is connecting reaches it, in the snapshot or right after.
4. A stalled boat never holds up notices to mine.
5. Only an official can close or reopen an area.
6. A closure that the server has confirmed is never lost, even in a power cut.
7. A lift removes only its own cause, even with `ALL`. It never opens an area that's closed for another,
   or one that LIST has as closed and UNSAVED for another.
8. A command takes effect in all of its areas or in none, even in a power cut. A refused one changes
   nothing.

## Other rules
These are the ones that neither SPEC.md nor README.md gives.

### Commands
- A name is 1 to 64 lower-case letters, digits, hyphens and dots, and a cause is 1 to 20 of those. A
  reason is up to 200 bytes with no control characters.
- There can be 2,000 areas, and each holds up to 8 causes besides `general`.
- An area has to be added before it can be closed, so a misspelled closure is refused.
- Reopening an open area takes a number, unless it gets `unsaved_closure`.
- Repeats count toward the 100 names of an IMPOSE or a LIFT. Its updates are in the order in which the
  areas are first named. `ALL` has to be in capitals, and alone.
- A refused IMPOSE, LIFT or LIST keeps the connection. A bad cause comes first, then a bad name, too many
  names and a bad reason, then the first area that's at fault, and last of all `reason_is_area` or
  `unsaved_closure`.
- An IMPOSE, LIFT or LIST line may be 256 KiB, which is enough to name every area and be told that it's
  too many. Any other may be 1,024 bytes. A longer one is a `bad_command`.
- A LIFT or REOPEN takes turns with any other command that's for another cause in one of its areas, so
  the later one waits for the earlier to be saved or to fail. For this, ALL counts as every area.
- An IMPOSE of ALL acts on the areas that there are when its turn comes. If it fails, it's UNSAVED in each
  that the server had by then.
- An UNSAVED closure is cleared area by area, and only by a command that was entered after it failed. A
  LIFT of ALL clears nothing in the areas that it passes over.
- A closure in data from before there were causes has the cause `general`. Closing its area again doesn't
  fill in who imposed it or when.
- In LIST, a space, a control character or a `%` in an official's name is percent-encoded.
- out/official itself refuses a bad cause, name or reason, and exits with 2. It leaves `general` with
  `ALL` to the desk, and exits with 1.

### The server
- It logs each notice with its official's name, and keeps only the latest 2,200 in its data.
- It takes as many boats as its memory and file limits allow, at 640 KB each, and hangs up on the rest.
- It disconnects a boat that's over 2,200 updates behind, that sends anything, or that it has been unable
  to write to for 30 seconds. One command makes at most 2,000 updates, but several that are saved together
  can pass the limit, and boats then come back for a snapshot.
- The desk has 64 places of its own, and hangs up after 15 idle minutes, a wrong token or a line that
  isn't a command.

### The client
- A snapshot alone opens nothing. A recent heartbeat has to follow it within 20 seconds.
- The client tries again forever, after half a second at first and 10 seconds at most. That's counted
  from when a try fails, which takes 10 seconds if nothing answers, or 20 if the server stays silent.
- It starts again from a snapshot within a second of waking from sleep, or of a change to its machine's
  date. It also does so once a slow clock at the server has lost 15 seconds on one connection.
- On a terminal, the board has the whole screen, leaves nothing in the scrollback, and is taken away
  when the client ends. After a client is killed outright, `reset` brings the usual screen back.
- A terminal is sent only the lines that have changed. It gets a whole board after a resize or a failed
  write, at each new page, and each second if it's too small for the page. A line is given rows by its
  bytes, so a long one that isn't ASCII may leave one blank.
- Typing or other output may move or spoil the board. So a whole one is also drawn once an OPEN line has
  gone, though not within 10 seconds of the last. After those 10 seconds, one more row is drawn again
  at each tick.
- A signal ends the client, even Ctrl-Z, and leaves nothing shown as open if it can still write. One
  that's killed outright or frozen, as by Ctrl-S, can't redraw, so on a terminal the board's time ticks
  each second.
- The client says `CAN'T DRAW` once for each run of failed writes, and tries again each second. In a
  file, it first finishes any line that was cut short, and adds a blank line. It reads the size of
  /dev/stdout to find the cut.
- It says `STOPPED` once, before it writes its last board.
- It exits with 1 if its reader has gone, or its last board can't be written within 1.5 seconds.
