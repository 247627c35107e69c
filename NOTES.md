# Notes

## Open questions
None.

## Rules that must always hold
1. A level carries forward until a later cue sets that channel. Zero is a level, and blank is not.
2. When I make a change for this cue only, every other cue looks just as it did.
3. Inserting a cue, even by `r`, changes no other cue's look or number.
4. A cue takes over only the channels that it sets. Other fades finish on their own time.
5. A fade starts from wherever its channel is at that instant, and lands on its level on time.
6. The preview ends up at the look that the sheet shows, however fast I fire the cues, and whatever
   their waits and follows.
7. The show that I save is the show that I get back, and my changes aren't dropped unless I say so.
8. The editor never quits with my changes unwritten unless I chose to discard them. After Ctrl-C or
   a signal it keeps them if the disk allows, whatever the terminal does.
9. The show counts as saved only when its own file holds it. A copy doesn't count.
10. Once a cue has taken a channel, no earlier cue takes it back.
11. A cue that a follow fires plays just as if I'd pressed Space at that instant. No cue is fired
    twice or skipped.
12. A cue that `r` adds looks exactly as the cue that I named did, in every channel.
13. One undo brings back the show just as it was before `r`.
14. Nothing that I type in a prompt runs as a command, until Enter or Esc has closed it. Ctrl-C and
    Ctrl-Z work there as they do anywhere.
15. A typed level is the number that I typed, or it's refused. No key is silently dropped from it.
16. Once the editor has found that the show's file may not hold the show, it never quits without
    saving or keeping a copy, unless I chose to discard.

## Other rules
- The stage is dark before the first cue.
- Cue-only mode stays on until it's switched off. It gives the next cue a level only if that cue was
  blank there and its look would have changed. That level then stays, like any other that's set,
  even if I set the old level again by hand.
- Cue-only covers making a level blank and deleting a cue, so neither one changes a later look.
- A cue from `i` or `I` always begins blank, so a cue-only change to the last cue carries into one
  that's added after it.
- A cue that sets a channel takes it over as it begins, even if the channel was already heading for
  that level, unless a later cue has taken it.
- A new cue takes the next whole number if that's free, and otherwise a point number, such as 2.5.
- A new show has 12 channels and one cue. Its only cue can't be deleted, and nor can a channel.
- The preview starts with the look of the cue above the cursor, and never changes the show.
- The sheet needs a terminal of 30 columns. A cue number that would leave no room for a level is
  shown shortened.
- A key with Alt never counts as Esc, or as the plain key. In a prompt it edits the text or does
  nothing. On the sheet, in the preview and at a question it does nothing, and leaves a message up.
  That goes for Alt-Esc too, which is two Escs that arrive together.
- While I type a level, a paste adds its characters, and none of them is a command. If the keys
  don't fit in the cell, it shows the latest.
- A file that isn't a valid show is refused with exit code 1, and left alone.
- If something else has changed the file since it was opened or saved, a save asks first. `o`
  overwrites the file, and `c` leaves it alone and keeps a copy, just as after a failed save. If the
  file is gone, or already holds the same show, it doesn't ask.
- "Save and quit" quits with exit code 0 once the show is saved, even if it had to ask first. A save
  that began with `s` never quits. Esc at any question writes nothing, returns to the sheet and
  calls off the quit.
- A save that fails gives the reason, and waits for `c`, which keeps a copy, or Esc. The copy is the
  numbered one that Ctrl-C writes, and never replaces a file.
- After that copy, "save and quit" quits with exit code 0 and prints where the copy is. After `s`,
  the sheet says where it is, and `s` still goes to the show's own file.
- If the copy fails, the same question stays up with that reason too, so `c` tries again.
- Once a save has failed, or has found that something else changed the file, the show is marked
  unsaved until a save goes through, whatever I undo. A disk that fails during a save may have
  replaced the file all the same, so the next save may ask first.
- If the terminal stops taking output, keys are still read. Ctrl-C and a signal write their one copy
  at once. `q` and Ctrl-C then wait for the terminal, so as to put it back. A signal waits four
  seconds for that, and ends the editor within ten.
- Ctrl-Z waits for such a terminal too. Ctrl-C calls that off, and other keys are dropped meanwhile.
- At 80 columns the reason, every answer and the copy's name can be read, however long the paths.

### Restoring a look
- `r` adds a cue below the cursor, with the look of any cue that I name. It sets just the channels
  that differ from the cue above it, which may be none. It has the number that `i` would give it, a
  label such as `Restore 6`, a new cue's times, and no link to the cue that I named.
- Whatever the cue-only switch says, the next cue is given its old level in each channel that it
  left blank and the new cue sets. The status line then says so. So a restored look doesn't carry on
  into later cues.
- The levels that the next cue was given stay if I delete the restored cue.
- The number is typed as the show spells it, with any spaces around it. Anything else gets "There's
  no such cue.", and can be corrected. Esc, or an answer that's empty or all spaces, changes nothing.

### Times
- A cue has an up time, a down time, a wait and perhaps a follow. Each is from 0 to 86,400 seconds
  in hundredths. A new cue has 3 seconds up and down, no wait and no follow.
- Minutes and seconds have two whole digits of seconds, below 60, and no sign or `s`. There are no
  spaces inside an answer, and `off` is in lower case. An empty answer changes nothing.
- A change of time is one step for undo, and touches only that cue, even in cue-only mode.
- A fired cue takes no channel until its wait is over, but the next cue stands by at once. Cues that
  begin at the same instant do so in the sheet's order.
- A channel takes the down time if its new level is below where it is as the cue begins, to 0.01%.
  Otherwise it takes the up time, even if it has nowhere to go.
- A follow counts from when its cue is fired, and keeps exact time however late the screen is drawn.
  It stays with its cue, and fires whichever cue is next. The last cue's does nothing.
- Space during the countdown takes the follow's place. From the instant that the follow is due, its
  cue has been fired, so Space fires the one after.
- `b`, `g` and leaving the preview call off every wait and follow. After `b`, `g` or `p`, nothing
  fires until Space.
- A fading cue is listed until the last channel that it still has lands. Waiting cues share that
  list, which has the latest cues first, and counts those that don't fit.
- A follow's countdown stays in sight. The cues' names are shortened or left out to make room for it.
- The sheet has a column for waits, or for follows, only if some cue has one. Times take room from
  the channels until one is left. After that, a row whose times don't all fit ends in an ellipsis.

### Limits
- Cues can't be renumbered. A run of cues inserted between two others gains a digit for every four,
  so the twentieth after cue 1 is 1.99999.
- There's no "save as". The copy that's offered when a save doesn't go through serves for that.
- Quitting with nothing unsaved doesn't look at the file, so `q` doesn't ask if it has been deleted
  or replaced since.
- `+` and `-` are single keys, so `+10` nudges the level and then sets it to 10.
- The preview's bars keep their widths, so in a large show their captions are shortened, and may
  read alike.
- Keys are timed as the editor reads them. So an Esc and a later key may also count as Alt if both
  arrive while it's busy, as with a slow save.
- A terminal that's still frozen when a signal ends the editor is left on the editor's screen, and
  isn't told the copy's name.
- The few bytes that leave the full screen, and the closing message, can't be sent without blocking.
  They're sent only once the terminal has taken all else, but it could freeze just then. On the way
  out, the copy is already written, and a signal then takes just over ten seconds. At Ctrl-Z, a
  signal would then keep no copy.
- Undo has no limit, and each added channel keeps a copy of the whole show. Adding 500 channels to
  1,000 cues of 512 takes 3.7 GB.
