# Reviews

## 2027-01-06, of commit 06b8636
**No bug was found.** There are some gaps for the owner to decide, below.

### What was tried
These ran against the built server, boat and tool.
- The ticket's cases 1 to 5, `ALL` in each wrong place, odd names and reasons, half a line, a caller who
  hangs up, 300 wrong tokens, and strangers in every place at the desk.
- Six officials at once entered 4,400 IMPOSEs and LIFTs, about half with `ALL`, while boats connected
  3,300 times. Each OK, snapshot and update that was read agreed with a separate model.
- 2,000 areas with 8 causes each. An ALL took 0.1 s, or up to 2 s with 1,000 boats, and dropped none.
  Every notice was logged, and a log that nobody read held up nothing.
- A frozen server, and a link of 1,500 bytes a second during an ALL. OPEN was gone within 20 seconds,
  and the boat recovered.
- Failed and hung writes, `kill -9`, a second server through a link, each data file cut short, damaged or
  removed, the folder replaced while in use, and data from the server that kept 1,000 notices.

### For the owner to decide
Each of these was seen.
1. **Should the tool say which areas it closed?** `official impose storm bay cove`, with a space for the
   comma, prints `entered as update 5` and exits with 0. It closes bay with the reason "cove", and cove
   stays OPEN. That follows the usage, but nothing shows the official the slip.
2. **Should a restart forget a closure that failed?** `impose algae bay` fails on a bad disk, and boats
   show bay as UNKNOWN. A second after a restart they show it OPEN, and LIST is empty. README.md says so.
3. **Should a LIFT open an area that has an UNSAVED closure?** bay is closed for rain, `impose algae bay`
   fails, and the disk recovers. `lift rain bay` then succeeds with no warning. A boat goes from CLOSED
   to OPEN and "current" for 19 seconds, while LIST has `UNSAVED bay algae`. A test allows for that delay.
4. **Should one area with 8 causes stop a storm closure?** `impose storm ALL` is refused with that area's
   name, and the rest of the coast stays OPEN. This is the open question in NOTES.md.
5. **Should the server start on data that has lost its end?** After `IMPOSE algae bay` got OK, the server
   was killed and the last 60 bytes of records were cut from state.1, as a bad copy might. It started
   with bay OPEN, and only its log told of the cut. After a clean stop, it refuses the same cut.
6. **May one machine take the whole feed?** With 512 files allowed, 500 idle connections kept a new boat
   at UNKNOWN for all of the 70 seconds tried. The desk still worked. README.md says so.
7. **Should any hung save stop the heartbeats?** With the disk hung, `ADD reef` and then `CLOSE bay` were
   sent on one connection. bay was still OPEN 32 seconds later. `CLOSE bay` alone made it UNKNOWN within
   20. README.md says so, and the tool isn't affected, since it connects for each command.

Two more gaps that README.md names could hurt a crew, and weren't tried: a forged feed, and a boat that's
frozen or killed outright, which leaves its last board.

### Smaller things
- README.md said that a running server goes on saving to a folder that's moved aside. It refuses each
  command with `ERR not_saved` instead, which is safer.
- A terminal wraps a long reason, so a row can begin with any of its words. With 66 letters and then
  `OPEN     bay` as the reason, a closed bay's line has that from column 81. Only an official can write it.
- The claim in src/end_to_end.stet counts an earlier closure as saved when the boat connected, so by itself
  it allows OPEN for a connection's first 20 seconds. The claims on the feed and the view rule that out.

## 2027-01-06, a second review, of commit 7ae5995
**One bug was found,** in the boat. This review looked where the one above didn't.

### The bug: after one failed write, the boat never draws again, and its last board goes on saying OPEN
**Input.** bay is open, and the boat's output goes to a file, as for a display that follows it. The file
can't be written for a second, as on a disk that's briefly full, and bay is closed in that second.

    out/boat --server 127.0.0.1:7000 > boards 2> errors & boat=$!
    sleep 1
    prlimit --pid $boat --fsize=1:              # Writes fail.
    out/official --desk 7001 impose algae bay
    sleep 1
    prlimit --pid $boat --fsize=unlimited:      # They work again.
    out/official --desk 7001 add reef
    sleep 60; tail -3 boards; cat errors

**The right answer.** Once it can write again, the boat shows `CLOSED   bay: algae`. Failing that, it says
at once that it can't draw, and ends. SPEC.md has an area shown as open only while the boat's information
is complete and fresh, and NOTES.md has a signal leave nothing shown as open. Its only exceptions are for a
boat that's frozen or killed outright, and this one is neither.

**What it did.** A minute later the boat was still running, `errors` was empty, and `boards` still ended
with the board from before the closure. The later update, for reef, wasn't drawn either.

    OPEN     bay
    -- current, at update 4 --  2027-01-06T14:30:52Z

SIGTERM left that board in place too. Only then did the boat say that it couldn't write, and exit with
101. In a file, the old time is no warning, since a healthy boat also prints nothing until a change.
It did the same when strace made one write fail with ENOSPC or EIO. On a terminal, one EIO stopped all
drawing, with OPEN on the screen and the time standing still.

### What else was tried
These ran against the built server, boat and tool, and showed no other bug.
- 17 minutes of ALL on 2,000 areas, which made 11 million updates. Memory, open files and the data didn't
  keep growing, and the boat was never dropped. Nor was a boat on a quiet server. An idle official was.
- 60 restarts in the middle of ALLs, half of them by `kill -9`. None lost a confirmed one or kept a part.
- Failed syncs, a full disk and a log that can't be written, each followed by recovery.
- Every place on the feed taken by a stalled boat, with 128 MB to 1 GB of memory allowed. A closure was
  still saved, and reached a healthy boat, within 0.1 s.
- The largest snapshot at 1,200 bytes a second, and a smaller one at 300. The boat got there at its first try.
- A forged feed with huge numbers, escapes, bad UTF-8 and endless lines. None ended the boat or got an
  escape drawn. A well-formed one is believed, as README.md says.
- Two signals at once, a terminal that's closed or resized, wide characters, and IPv6.
- Names and reasons that look like options or HTTP, odd tokens and OFFICIALS, ports that are in use, and
  500 commands sent at once, ahead of a bad line or a half-close.

Not tried: a real power cut, and a boat whose machine sleeps.

### For the owner to decide
Each of these was seen. The numbers carry on from the review above.

8. **Should a LIFT that seemed to fail take effect at a restart?** The disk fails a sync and then refuses
   to truncate, as when it turns read-only. `lift rain bay` says `NOT CONFIRMED … so check the feed`, and
   the feed and LIST both have bay closed. After a restart bay is OPEN, at an update that's never logged.
   So README.md's advice to look at the feed doesn't settle it while the disk is bad.
9. **Should a slow terminal be sent a whole board every second?** With 20 areas, most with a reason, boards
   piled up on a pseudo-terminal that was read at 240 bytes a second (2,400 baud). bay was still being
   drawn OPEN 46 seconds after its closure. At 480 the closure took 27 seconds to show, and at 960 it took 2.
10. **Should a boat that can't take its board down leave OPEN on the screen?** `boat | tee log` and then
    Ctrl-C leaves `OPEN     bay` and "current" above the prompt and at the end of the log, since tee ends
    first. NOTES.md says that a signal leaves nothing shown as open. With `tee -i` that holds. `kill -9`
    leaves the board too, and after Ctrl-S bay was still OPEN 25 seconds after its closure, as NOTES.md says.

### Smaller things
- While syncs fail, `impose algae typo` is listed as `UNSAVED typo algae`, though there's no such area. It
  stops no heartbeat, and stays in LIST after the disk recovers.
- A terminal of three rows shows no area at all, and one of two rows shows only the page number.
