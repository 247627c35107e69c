# Reviews

## 2027-01-06, at 0b43ecd

**No bug found.**

### What I tried
All of it was typed into the built program, on a terminal.
- 5,000 random keys (levels, cue-only, inserts, deletes, `r`, added channels, undo and redo), with
  the saved levels compared with a model of my own. Undoing and redoing across a save, restoring a
  deleted cue, and 600 inserts in two runs.
- The preview by the real clock: a restored cue, a wait overtaken by a follow, Space after a pause,
  20 Spaces at once, `b`, the program stopped for 5 s, and a chain of 1,000 follows with waits.
- 28 spellings of a time, pasted text, wide and control characters in names, and six of the screens
  at sizes from 1 by 1 to 500 by 200.
- Files that were empty, cut short, doubled or wrongly edited. Odd file names, pipes, two editors on
  one show, links changed while in use, a folder removed or renamed, and a write that's refused.
- The rescue copy after Ctrl-C, four signals and a closed terminal, and with its name already taken.
- Size. At 1,000 cues of 512 channels, nothing took over 0.2 s. At 2,000 of 4,096, no key took over
  0.3 s. At 100,000 of 12, far beyond a real show, changing a level took about 0.4 s.

### For the owner to decide
The program does what NOTES.md says in each of these, but each could hurt a user. The worst is first.

1. **A restored look lasts for just one cue.** This is the open question in NOTES.md. In the sample,
   on cue 7, press `r` and answer `6`. Cue 7.5 takes the moon out. Cue 8, which was only a lightning
   flash, now also snaps Moon to 70, Fire to 75, Right to 45 and Back to 40, in 0 s. A designer who
   says "go back to cue 6" may expect to stay there. The status line says that cue 8 changed, but
   not in which channels, and its new levels look like those that were typed. Should the look carry
   on?
2. **Deleting a restored cue doesn't take those levels out again.** Go on from 1, and press `d` on
   cue 7.5. Every look is the sample's, and the status line speaks only of the deletion. But cue 8
   still sets those four channels. Fire it 2 s into the 20 s moonrise, and Moon jumps to 70, where in
   the sample it's at 7. Set Moon to 40 in cue 7, and that no longer carries past cue 8. Undo takes
   the levels out, but only along with every later edit. README.md warns of this for a cue-only
   change, and not for `r`. Is that acceptable for `r` too?
3. **The last copy of a show can go without a question, even just after a failed save.** Open
   `usb/a.json`, and press `f` `s`. Remove the folder `usb`, as if the stick were pulled, and press
   `s`. The editor says "Not saved", and offers a copy. Press Esc and `q`, and it exits with code 0.
   Ctrl-C at that question writes no copy either. The owner has settled that quitting doesn't look
   at the file, but here the editor has already found it gone. Should a failed save always mark the
   show unsaved?

Two gaps that the owner has already settled are as described: `c` `+` `-` on Sun in cue 5 makes cue
6 cut the sunset short, and a cue-only change to the last cue carries into one that's added later.
