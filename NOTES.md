# Notes

## Open questions
None.

## Rules that must always hold
1. A level carries forward until a later cue sets that channel. Zero is a level, and blank is not.
2. A change for this cue only, or inserting a cue, even by `r`, changes no other cue's look or number.
3. A cue that `r` adds looks exactly as the cue that I named did, in every channel. One undo brings
   back the show just as it was before.
4. A cue takes over only the channels that it sets, and no earlier cue takes them back. Other fades
   finish on their own time.
5. A fade starts from wherever its channel is at that instant, and lands on its level on time.
6. A cue that a follow fires plays just as if I'd pressed Space at that instant. No cue is fired
   twice or skipped.
7. The preview ends up at the look that the sheet shows, however fast I fire the cues, and whatever
   their waits and follows.
8. My work isn't lost unless I choose to discard it. The show that I save is the show that I get
   back, and it counts as saved only when its own file holds it, and not a copy. If I've changed it,
   or the editor has found that the file may not hold it, the editor never quits without saving,
   keeping a copy or being told to discard. After Ctrl-C or a signal it keeps a copy if the disk
   allows, whatever the terminal does.
9. Nothing that I type in a prompt runs as a command, until Enter or Esc has closed it. Ctrl-C and
   Ctrl-Z work there as they do anywhere.
10. A typed level is the number that I typed, or it's refused. No key is silently dropped from it.

## Other rules

### The sheet
- A new cue takes the next whole number if that's free, and otherwise a point number, such as 2.5.
  It has 3 seconds up and down, no wait and no follow. That goes for a cue from `r` too.
- A show's only cue can't be deleted, and nor can a channel.
- The sheet needs a terminal of 30 columns. A cue number that would leave no room for a level is
  shown shortened.
- The sheet has a column for waits, or for follows, only if some cue has one. Times take room from
  the channels until one is left. After that, a row whose times don't all fit ends in an ellipsis.

### Typing
- While I type a level, a paste adds its characters, and none of them is a command. If the keys
  don't fit in the cell, it shows the latest.
- A key with Alt leaves a message up, unless I'm typing. It never counts as Esc, even if it's
  Alt-Esc, which is two Escs that arrive together.
- Minutes and seconds have two whole digits of seconds, below 60, and no sign or `s`. There are no
  spaces inside a time, and `off` is in lower case.
- After `r`, the number is typed as the show spells it, with any spaces around it. Anything else
  gets "There's no such cue.", and can be corrected.
- At the prompt for a time or for `r`, Esc or an answer that's empty or all spaces changes nothing.

### The preview
- A cue takes over a channel that it sets even if the channel was already heading for that level.
- Whether a channel is above its new level, and so takes the down time, is judged to 0.01%.
- A follow stays with its cue, and fires whichever cue is next. From the instant that it's due, that
  cue has been fired, so Space fires the one after.
- A fading cue is listed until the last channel that it still has lands. Waiting cues share that
  list, which has the latest cues first, and counts those that don't fit.
- A follow's countdown stays in sight. The cues' names are shortened or left out to make room for it.

### Saving and stopping
- A file that isn't a valid show is refused with exit code 1, and left alone.
- A save doesn't ask first if the file is gone, or already holds the same show. A disk that fails
  during a save may have replaced the file all the same, so the next save may ask.
- "Save and quit" quits with exit code 0 once the show is saved or a copy is kept, even if it had to
  ask first. A save that began with `s` never quits, and the sheet says where its copy is, if any.
- Esc at any question writes nothing, returns to the sheet and calls off the quit.
- If a copy fails, the same question stays up with that reason too, so `c` tries again.
- At 80 columns the reason, every answer and the copy's name can be read, however long the paths.
- If the terminal stops taking output, keys are still read. Ctrl-C and a signal write their one copy
  at once. `q` and Ctrl-C then wait for the terminal, so as to put it back. A signal waits four
  seconds for that.
- Ctrl-Z waits for such a terminal too. Ctrl-C calls that off, and other keys are dropped meanwhile.

### Limits
- Cues can't be renumbered. A run of cues inserted between two others gains a digit for every four,
  so the twentieth after cue 1 is 1.99999.
- There's no "save as". The copy that's offered when a save doesn't go through serves for that.
- The preview's bars keep their widths, so in a large show their captions are shortened, and may
  read alike.
- Keys are timed as the editor reads them. So an Esc and a later key may also count as Alt if both
  arrive while it's busy, as with a slow save.
- A terminal that's still frozen when a signal ends the editor is left on the editor's screen, and
  isn't told the copy's name.
- The few bytes that leave the full screen, and the closing message, can't be sent without blocking.
  They're sent only once the terminal has taken all else, but it could freeze just then. On the way
  out, the copy is already written, and a signal then takes just over ten seconds. At Ctrl-Z, a
  signal would then keep no copy.
- Undo has no limit, and each added channel keeps a copy of the whole show. Adding 500 channels to
  1,000 cues of 512 takes 3.7 GB.
