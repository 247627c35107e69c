# Reviews

## 2027-01-06, at 0b43ecd

**No bug found.**

### What I tried
All of it was typed into the built program, on a terminal.
- 5,000 random keys (levels, cue-only, inserts, deletes, `r`, added channels, undo and redo), with
  the saved levels compared with a model of my own. Undoing and redoing across a save, restoring a
  deleted cue, and 600 inserts in two runs.
- The preview by the real clock: a restored cue, a wait overtaken by a follow, Space after a pause,
  20 Spaces at once, `b`, the program stopped for 5 s, and a chain of 1,000 follows with waits.
- 28 spellings of a time, pasted text, wide and control characters in names, and six of the screens
  at sizes from 1 by 1 to 500 by 200.
- Files that were empty, cut short, doubled or wrongly edited. Odd file names, pipes, two editors on
  one show, links changed while in use, a folder removed or renamed, and a write that's refused.
- The rescue copy after Ctrl-C, four signals and a closed terminal, and with its name already taken.
- Size. At 1,000 cues of 512 channels, nothing took over 0.2 s. At 2,000 of 4,096, no key took over
  0.3 s. At 100,000 of 12, far beyond a real show, changing a level took about 0.4 s.

### For the owner to decide
The program does what NOTES.md says in each of these, but each could hurt a user. The worst is first.

1. **A restored look lasts for just one cue.** This is the open question in NOTES.md. In the sample,
   on cue 7, press `r` and answer `6`. Cue 7.5 takes the moon out. Cue 8, which was only a lightning
   flash, now also snaps Moon to 70, Fire to 75, Right to 45 and Back to 40, in 0 s. A designer who
   says "go back to cue 6" may expect to stay there. The status line says that cue 8 changed, but
   not in which channels, and its new levels look like those that were typed. Should the look carry
   on?
2. **Deleting a restored cue doesn't take those levels out again.** Go on from 1, and press `d` on
   cue 7.5. Every look is the sample's, and the status line speaks only of the deletion. But cue 8
   still sets those four channels. Fire it 2 s into the 20 s moonrise, and Moon jumps to 70, where in
   the sample it's at 7. Set Moon to 40 in cue 7, and that no longer carries past cue 8. Undo takes
   the levels out, but only along with every later edit. README.md warns of this for a cue-only
   change, and not for `r`. Is that acceptable for `r` too?
3. **The last copy of a show can go without a question, even just after a failed save.** Open
   `usb/a.json`, and press `f` `s`. Remove the folder `usb`, as if the stick were pulled, and press
   `s`. The editor says "Not saved", and offers a copy. Press Esc and `q`, and it exits with code 0.
   Ctrl-C at that question writes no copy either. The owner has settled that quitting doesn't look
   at the file, but here the editor has already found it gone. Should a failed save always mark the
   show unsaved?

Two gaps that the owner has already settled are as described: `c` `+` `-` on Sun in cue 5 makes cue
6 cut the sunset short, and a cue-only change to the last cue carries into one that's added later.

## 2027-01-06, at 68a7382

**Three bugs found.** This review looked where the one above didn't.

### Bugs
The worst is first. Each starts from the sample show, at 80 by 24.

1. **Alt-Backspace in a label closes the prompt, and the rest of the label runs as commands.**
   - Input: type `55` and Enter, then `j` and `n` to edit the label "House to half". Press
     Alt-Backspace (the bytes `1b 7f`), which rubs out a word in a shell, and type `queen`.
   - Right: the prompt stays up, whether or not that key does anything, and the letters go into the
     label. I pressed neither Enter nor Esc, and by rule 7 my changes aren't dropped unless I say so.
   - Seen: the editor exits with code 0, and writes no file or copy. The 55 is lost. The `q` was
     taken as "quit", and the `n` as "discard them".
   - With `fades` in place of `queen`, it deletes cue 2, adds a channel and saves that to the show's
     file. After the Enter that was to end the label, no message or "unsaved" mark is left. Alt-B
     closes the prompt too. Alt-D there deletes the cue by itself, and Alt-F sets its House to 100.
2. **A signal loses the unsaved changes if the terminal has stopped taking output,** as it might
   over a dead connection or in a frozen window.
   - Input: run the editor on a pseudo-terminal, in a folder that it can write. Type `55`, Enter,
     `jjjp` and two Spaces, which starts the sunset. Keep the terminal open, but stop reading from
     it. After 10 s send SIGTERM. After 7 s more, read from the terminal again, or close it.
   - Right: the changes are in `unsaved-show-1.json`. Rule 8 says that they're kept after a signal
     if they can be, and nothing is wrong with the disk.
   - Seen: the editor dies by the signal, printing a dump of its stacks. There's no copy in the
     working folder or in `~/unsaved-shows`. SIGHUP and SIGINT do the same.
   - The copy was written when the terminal had stalled for only 5 s before the signal, when it was
     read again 3 s after the signal, and when it was closed with no signal before that.
3. **While a level is being typed, other keys are dropped, and the digits around them are joined.**
   - Input: on House in cue 1, type `5`, Backspace, `7` and Enter, on a terminal whose Backspace
     sends Ctrl-H (the byte `08`).
   - Right: 7. The same keys after `t` give a time of 7 s.
   - Seen: House is 57, with no complaint.
   - Likewise `5` `t` `3` Enter, a level and then a time with the first Enter forgotten, sets House
     to 53 and leaves the time alone. It should set both or refuse, as `7.5` is refused and not
     taken as 75. The wrong level does show in its cell, and can be undone.

### For the owner to decide
1. **`+10` sets a level to 10.** On House in cue 2, which is 50, type `+10` or `-10` and Enter. The
   sign nudges the level by 5, and the 10 then replaces it. Each key does what README.md says, but
   someone who meant 60 or 40 gets no warning. Should that be refused?
2. **In a large show, the preview's bars can't be told apart.** With 1,024 channels named
   `Dimmer 1` and so on, each bar is three columns wide. Every name reads `Di…`, channels from 1000
   up all read `10…`, and cues 101, 102 and 102.5 all read `Q1…`, so only its color ties a bar to
   its cue. Should there be fewer, wider bars?
3. **"Something else has changed the file" offers no copy.** Its only answers are to overwrite the
   other version or go back. Ctrl-C would keep both, but the screen doesn't say so. Should `c` work
   there, as it does after a failed save?

### What else I tried
All of it was typed into the built program, and showed no bug.
- Ctrl-Z with unsaved changes, followed by `fg`, `bg`, `kill`, leaving the shell or closing the
  terminal. The changes were kept each time.
- `HOME` unset, empty, relative or missing, an empty environment, plain terminals, a file after
  `--`, and links or folders under the names of the sample and the rescue copy.
- Several prompts typed ahead at once, their editing keys, a terminal's replies and mouse reports,
  a byte that isn't UTF-8, and a label of 100,000 letters.
- 100 generated shows with odd Unicode, escape codes, 30-digit cue numbers and extreme times, each
  under 60 random steps of keys and resizes. Nothing panicked.
- 17 hand-edited files with a byte-order mark and odd numbers or fields, a show's folder replaced
  while in use, and its file put back to an older version. A save keeps the file's mode, and leaves
  a hard link with the old show.
- A one-minute preview of 1,024 channels, whose memory stayed at about 6 MB.
