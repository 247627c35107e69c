# cuesheet

A terminal editor for theater lighting cues. Levels carry forward until a later cue sets them, and a
preview plays overlapping fades as moving bars.

    stet build
    tmp/main               # opens the sample show, which saves as sample-show.json
    tmp/main hamlet.json   # opens that show, or starts a blank one

Levels that a cue sets are bold yellow, and carried ones are cyan. A `0` is a zero that the cue sets,
and a `·` is a channel that was already dark.

Two things to try in the sample:
- Move down to cue 5, the slow sunset, and press `p`. Press Space, and then again every few seconds.
  The lamp, the fire and the moon each take their channels while the sun goes on setting. A moving
  bar has its cue's color, and a dashed line where it's heading.
- Back on the sheet, move to House in cue 4, press `c`, and type `40` and Enter. Cue 5 gets the `0`
  that keeps the rest of the show as it was.

## Keys

| On the sheet | |
|-|-|
| arrows, or `h` `j` `k` `l` | Move. PgUp, PgDn, Home, End, `g` and `G` jump |
| digits, then Enter or an arrow | Set a level from 0 to 100 |
| `f` `z` `+` `-` | Full, zero, up 5, down 5 |
| `x` or Delete | Leave the level blank |
| `c` | Switch between carry forward and this cue only |
| `t` | Set the cue's fade time, in seconds |
| `n` `N` | Label the cue, name the channel |
| `i` `I` `d` | Insert a cue below, insert one above, delete this one |
| `a` | Add a channel |
| `u` `U` | Undo, redo |
| `p` | Preview, with this cue standing by |
| `s` `q` `?` | Save, quit, list the keys |

| In the preview | |
|-|-|
| Space | Fire the next cue |
| `b` `g` | Snap back a cue, or to the top of the show |
| left, right | Scroll, if the channels don't all fit |
| `p` or Esc | Return to the sheet |

## Files

A show is JSON, like [src/sample.json](src/sample.json). Each cue has a level for each channel, with
`null` for a blank. If Ctrl-C or a closed terminal ends the editor, any unsaved work goes to a new
`unsaved-show-N.json` in the working folder, which opens like any other show.

## What's proved

- A channel's level in a cue is the last one set at or above that cue, zero included, or else 0.
- After a level is set or made blank, or a cue is deleted, for this cue only, every other cue looks
  as it did. Setting a level never overwrites one that another cue sets.
- An inserted cue is blank, and every other cue keeps its look, number and time.
- A fired cue takes each channel that it sets from where it is at that instant, and leaves the other
  fades as they are. No level jumps as it's fired, unless its time is zero.
- A fade never overshoots, and is at its level once its time is up.
- Whenever the cues are fired, each channel is heading for the sheet's level in the last one fired.
- The JSON that's written for a show reads back as the same show.

The rest is only tested: the keys and drawing that use those rules, that a fade moves at an even
rate, choosing and comparing cue numbers, undo, the questions before quitting or overwriting, and
saving to the disk, including under crashes and from several editors at once.
