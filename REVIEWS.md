# Reviews

## 2027-01-06, of commit 06b8636
**No bug was found.** There are some gaps for the owner to decide, below.

### What was tried
These ran against the built server, boat and tool.
- The ticket's cases 1 to 5, `ALL` in each wrong place, odd names and reasons, half a line, a caller who
  hangs up, 300 wrong tokens, and strangers in every place at the desk.
- Six officials at once entered 4,400 IMPOSEs and LIFTs, about half with `ALL`, while boats connected
  3,300 times. Each OK, snapshot and update that was read agreed with a separate model.
- 2,000 areas with 8 causes each. An ALL took 0.1 s, or up to 2 s with 1,000 boats, and dropped none.
  Every notice was logged, and a log that nobody read held up nothing.
- A frozen server, and a link of 1,500 bytes a second during an ALL. OPEN was gone within 20 seconds,
  and the boat recovered.
- Failed and hung writes, `kill -9`, a second server through a link, each data file cut short, damaged or
  removed, the folder replaced while in use, and data from the server that kept 1,000 notices.

### For the owner to decide
Each of these was seen.
1. **Should the tool say which areas it closed?** `official impose storm bay cove`, with a space for the
   comma, prints `entered as update 5` and exits with 0. It closes bay with the reason "cove", and cove
   stays OPEN. That follows the usage, but nothing shows the official the slip.
2. **Should a restart forget a closure that failed?** `impose algae bay` fails on a bad disk, and boats
   show bay as UNKNOWN. A second after a restart they show it OPEN, and LIST is empty. README.md says so.
3. **Should a LIFT open an area that has an UNSAVED closure?** bay is closed for rain, `impose algae bay`
   fails, and the disk recovers. `lift rain bay` then succeeds with no warning. A boat goes from CLOSED
   to OPEN and "current" for 19 seconds, while LIST has `UNSAVED bay algae`. A test allows for that delay.
4. **Should one area with 8 causes stop a storm closure?** `impose storm ALL` is refused with that area's
   name, and the rest of the coast stays OPEN. This is the open question in NOTES.md.
5. **Should the server start on data that has lost its end?** After `IMPOSE algae bay` got OK, the server
   was killed and the last 60 bytes of records were cut from state.1, as a bad copy might. It started
   with bay OPEN, and only its log told of the cut. After a clean stop, it refuses the same cut.
6. **May one machine take the whole feed?** With 512 files allowed, 500 idle connections kept a new boat
   at UNKNOWN for all of the 70 seconds tried. The desk still worked. README.md says so.
7. **Should any hung save stop the heartbeats?** With the disk hung, `ADD reef` and then `CLOSE bay` were
   sent on one connection. bay was still OPEN 32 seconds later. `CLOSE bay` alone made it UNKNOWN within
   20. README.md says so, and the tool isn't affected, since it connects for each command.

Two more gaps that README.md names could hurt a crew, and weren't tried: a forged feed, and a boat that's
frozen or killed outright, which leaves its last board.

### Smaller things
- README.md said that a running server goes on saving to a folder that's moved aside. It refuses each
  command with `ERR not_saved` instead, which is safer.
- A terminal wraps a long reason, so a row can begin with any of its words. With 66 letters and then
  `OPEN     bay` as the reason, a closed bay's line has that from column 81. Only an official can write it.
- The claim in src/end_to_end.stet counts an earlier closure as saved when the boat connected, so by itself
  it allows OPEN for a connection's first 20 seconds. The claims on the feed and the view rule that out.
