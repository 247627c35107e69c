# Notes

## Open questions
- Does "for this cue only" cover deleting a cue, and making a level blank? Here it does, so in
  cue-only mode neither one changes a later look.
- A cue-only change to the last cue has no next cue to put it right. Should a cue that's added after
  it later undo the change? Here it doesn't: a new cue always begins blank.
- If I make a cue-only change and then set the old level again, should the next cue lose the level
  that it was given? Here it keeps it, unless I undo. No look changes, but a fade can: after `c` `+`
  `-` on the Sun in the sample's cue 5, cue 6 cuts the sunset short.
- Should there be a way to renumber cues? Here there's none, and a run of cues inserted between two
  others gains a digit for every four, so the twentieth after cue 1 is 1.99999.
- Should there be a "save as"? Here there's none. If the file can't be written, as when its folder
  is misspelled, I find out at the first save, and can only fix that from outside, or press Ctrl-C
  for a rescue copy.
- Should quitting look at the file? Here it doesn't, so if the file was deleted or replaced since my
  last save, and I've changed nothing since, `q` quits without asking.
- Should undo have a limit? Here it has none, and each added channel keeps a copy of the whole show.
  Adding 500 channels to 1,000 cues of 512 takes 3.7 GB.

## Rules that must always hold
1. A level carries forward until a later cue sets that channel. Zero is a level, and blank is not.
2. When I make a change for this cue only, every other cue looks just as it did.
3. Inserting a cue changes no look, and no other cue's number.
4. A cue takes over only the channels that it sets. Other fades finish on their own time.
5. A fade starts from wherever its channel is at that instant, and lands on its level on time.
6. The preview ends up at the look that the sheet shows, however fast I fire the cues.
7. The show that I save is the show that I get back, and my changes aren't dropped unless I say so.

## Other rules
- The stage is dark before the first cue.
- Cue-only mode stays on until it's switched off. It gives the next cue a level only if that cue was
  blank there and its look would have changed. That level then stays, like any other that's set.
- A cue has one fade time, from 0 to 86,400 seconds in hundredths. A new cue's is 3 seconds.
- A cue that sets a channel takes it over, even if the channel was already heading for that level.
- A new cue takes the next whole number if that's free, and otherwise a point number, such as 2.5.
- A new show has 12 channels and one cue. Its only cue can't be deleted, and nor can a channel.
- The preview starts with the look of the cue above the cursor, and never changes the show.
- The sheet needs a terminal of 30 columns. A cue number that would leave no room for a level is
  shown shortened.
- A file that isn't a valid show is refused with exit code 1, and left alone.
- If something else has changed the file since it was opened or saved, a save asks first. If the
  file is gone, or already holds the same show, it doesn't ask.
