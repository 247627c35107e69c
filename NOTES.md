# Notes

## Open questions
- Does "for this cue only" cover deleting a cue, and making a level blank? Here it does, so in
  cue-only mode neither one changes a later look.
- A cue-only change to the last cue has no next cue to put it right. Should a cue that's added after
  it later undo the change? Here it doesn't: a new cue always begins blank.

## Rules that must always hold
1. A level carries forward until a later cue sets that channel. Zero is a level, and blank is not.
2. When I make a change for this cue only, every other cue looks just as it did.
3. Inserting a cue changes no look, and no other cue's number.
4. A cue takes over only the channels that it sets. Other fades finish on their own time.
5. A fade starts from wherever its channel is at that instant, and lands on its level on time.
6. The preview ends up at the look that the sheet shows, however fast I fire the cues.
7. The show that I save is the show that I get back, and my changes aren't dropped unless I say so.
