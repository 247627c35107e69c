# cuesheet

cuesheet is a terminal editor for a theater's lighting cues. Electricians use it to work out a
show's lighting before they get time in the building.

A show is a sheet, with cues down the side and channels across the top. A cue sets the levels of
some channels, and each level carries forward until a later cue sets that channel. The preview plays
the cues as moving bars, so you can see what happens when one is fired while another is still
fading.

## Write a first show

Build the program, and give it the name of a new file. It starts a blank show, with 12 channels and
one cue.

    stet build
    tmp/main hamlet.json

Then type these keys. A capital letter is a different key from a small one.

1. Name two channels, with `N` `Sun` Enter `l` `N` `Lamp` Enter. Press `h` to go back to Sun.
2. Label the first cue with `n` `Afternoon` Enter, and press `f` to put Sun at full.
3. Press `i` for a second cue, and label it with `n` `Sunset` Enter. Press `z` to take Sun to zero,
   and make that last 20 seconds with `t` `20` Enter.
4. Press `i` for a third cue, and label it with `n` `Evening` Enter. Press `l` to move to Lamp, and
   type `80` Enter. The sheet now begins like this:

       Cue Label              Fade │   Sun  Lamp
       ────────────────────────────┼────────────
       1   Afternoon            3s │   100     ·
       2   Sunset              20s │     0     ·
       3   Evening              3s │     ·    80

5. Press `k` to go up to the sunset, and `p` to preview from there. Press Space, and the sun starts
   to set. Press Space again a few seconds later. The lamp comes up while the sun goes on setting,
   because the third cue leaves Sun blank.
6. Press `p` to return to the sheet, `s` to save and `q` to quit. The same command opens the show
   again.

Levels that a cue sets are bold yellow, and carried ones are cyan. A `0` is a zero that the cue sets,
and a `·` is a channel that was already dark.

With no file, `tmp/main` opens a longer sample show, which saves as sample-show.json. Here are two
things to try in it.
- Move down to cue 5, the slow sunset, and press `p`. Press Space, and then again every few seconds.
  The lamp, the fire and the moon each take their channels while the sun goes on setting. A moving
  bar has its cue's color, and a dashed line where it's heading.
- On cue 8, the lightning, press `F`, and type `0` and Enter. In the preview, one Space now gives
  both the flash and its fading away.

## Keys

| On the sheet | |
|-|-|
| arrows, or `h` `j` `k` `l` | Move. PgUp, PgDn, Home, End, `g` and `G` jump |
| digits, then Enter or an arrow | Set a level, which is a whole number from 0 to 100 |
| `f` `z` `+` `-` | Full, zero, up 5, down 5 |
| `x` or Delete | Leave the level blank |
| `c` | Switch between carry forward and this cue only |
| `t` | Set the cue's fade time, or its up and down times as `4/10` |
| `w` | Set its wait. `0` is no wait |
| `F` | Set its follow. `off` removes it, and `0` fires the next cue at once |
| `n` `N` | Label the cue, name the channel |
| `i` `I` `d` | Insert a cue below, insert one above, delete this one |
| `r` | Insert a cue below that restores another cue's look |
| `a` | Add a channel |
| `u` `U` | Undo, redo |
| `p` | Preview, with this cue standing by |
| `s` `q` `?` | Save, quit, list the keys |

| In the preview | |
|-|-|
| Space | Fire the next cue |
| `b` `g` | Snap back a cue, or to the top of the show |
| left, right | Scroll, if the channels don't all fit |
| `p` or Esc | Return to the sheet |

`+` and `-` are single keys, and not signs. So `+10` and Enter nudges the level, and then sets it
to 10.

While you type a level, Backspace or Ctrl-H rubs out one key, and Esc cancels. The moving keys, `c`,
Ctrl-C and Ctrl-Z still work. Any other key shows in the cell, as `?` if it doesn't print or has
Alt, and the level is refused until you rub it out.

A key with Alt is never a command, though in a prompt Alt-Backspace, Alt-B, Alt-D and Alt-F work on
words. A terminal sends Alt as an Esc before the key, so an Esc that another key follows within a
twentieth of a second may count as Alt.

## Changing one cue only

Press `c` to switch from carry forward to this cue only. The editor then gives the next cue what it
needs to keep every later look as it was, when you set a level, make one blank or delete a cue. The
switch stays there until you press `c` again.

In the sample, move to House in cue 4, press `c`, and type `40` and Enter. Cue 5 gets the `0` that
keeps the rest of the show as it was.

There are two things to know about such a change.
- The last cue has no next cue to put things back, so a change there carries into a cue that's added
  after it.
- A level that the next cue was given stays there, even if you set the old level again by hand. That
  cue then takes the channel over, which can cut a slow fade short. Undo, or `x` on that level,
  takes it out.

## Restoring a look

For "now go back to the look of cue 6", press `r`, and type `6` and Enter. That adds a cue labeled
`Restore 6` below the cursor, with cue 6's look, carried levels included. It sets just the channels
that differ from the cue above it, has a new cue's usual times, and keeps no link to cue 6.

Like any inserted cue, it changes no other cue's look, whatever the cue-only switch says. So where a
restored level would carry into the next cue, that cue is given its old level, and the status line
says so. To let the restored level carry on, press `x` on the one that the next cue was given, with
the switch at carry forward.

The levels that the next cue was given stay there, even if you delete the restored cue. That cue
takes those channels over, which can cut a slow fade short. Undo, or `x` on each level, takes them
out.

## Times

A time is from 0 to 86,400 seconds, in hundredths. Type it as seconds, such as `2.5`, or as minutes
and seconds, such as `1:02.5`. The sheet shows seconds.

- **Up and down.** A channel takes the down time if its new level is below where it actually is as
  the cue begins. Otherwise it takes the up time.
- **Wait.** A fired cue begins once its wait is over, though the next cue stands by at once. It then
  leaves alone any channel that a later cue has taken in the meantime.
- **Follow.** The next cue fires by itself that long after this one was fired. Space during the
  countdown fires it now instead.

`b`, `g` and leaving the preview call off every wait and follow.

## Files

A show is JSON, like [src/sample.json](src/sample.json). Each cue has a level for each channel, with
`null` for a blank. `fade` is its up time, and its down time too unless it has a `down`. It has a
`wait` or a `follow` only if it uses one.

If Ctrl-C, a signal or a closed terminal ends the editor, any unsaved work goes to a new
`unsaved-show-N.json` in the working folder, which opens like any other show. If it can't be written
there, it goes in `~/unsaved-shows`. The copy is written even if the terminal has frozen, and a
signal still ends the editor within ten seconds. If such a terminal comes back later, type `reset`.

If a save fails, the editor says why. Press `c` to keep such a copy, or Esc to go back. A copy isn't
a save, so after `s` the show is still marked unsaved, and `s` still goes to its own file. If you
were quitting, the editor quits once the copy is written, and prints where it is.

If something else has changed the file, a save asks first. Press `o` to overwrite that work, `c` to
leave it alone and keep yours as such a copy, or Esc to go back.

Once a save has failed, or has found that something else changed the file, the show is marked
unsaved until a save goes through, whatever you undo. Quitting doesn't look at the file itself.

## What's proved

`stet prove` checks these rules for every possible show, and not only for examples. Each holds for
an action that finishes. The proofs don't rule out an internal error that stops one partway.

**The show**
- A channel's level in a cue is the last one set at or above that cue, zero included, or else 0.
- Setting a level, or making it blank, changes no number, label, time or name, no level that another
  cue sets, and no look in an earlier cue or another channel.
- Deleting a cue removes that cue. The others keep their numbers, labels, times and set levels.
- After you change a level or delete a cue for this cue only, every other cue looks as it did. The
  next cue is given a level only where the wrong one would carry into it. With carry forward, no
  other cue is given anything.
- An inserted cue is blank, unless it restores a look, and every other cue keeps its look, number,
  label and time.
- A restored cue looks as the named one did in every channel, and sets just those that differ from
  the cue above it. It has a new cue's times and the label `Restore` with that number. No other cue
  is given a level, except the next one, and only in channels that it left blank and the new cue
  sets.
- Setting a cue's times, labeling a cue and naming a channel each change that one thing. An added
  channel is blank in every cue, and the rest of the show is as it was.
- Typing a cue's fade times, its wait or its follow leaves the other two as they were.
- The JSON that's written for a show reads back as the same show.

A cue's look is where its levels end up, and not how they get there. So a restore, or a change for
this cue only, can still alter the fades: the next cue takes over each channel that it's given a
level in, which can cut a slow fade short.

**The preview**
- It starts at rest, with the look of the cue above the one that's standing by, and with no wait or
  follow under way.
- A cue that begins takes each channel that it sets from where it is at that instant, unless a later
  cue has it, and leaves the other fades as they are. A channel that's above its new level gets the
  down time, and any other the up time. No level jumps, unless one of those times is zero.
- A fired cue with no wait begins at once. One with a wait takes no channel yet, and is due when the
  wait is over. Waiting cues are kept in the order that they're due, and in the sheet's order at a
  tie.
- A follow is due that long after its cue was fired, and the last cue's never is. Firing the next
  cue sooner calls it off.
- No wait is cut short. A cue fires by itself only when a follow is due, and then just as if you'd
  pressed Space at that instant. Each firing moves on by exactly one cue.
- Once a cue has taken a channel, no earlier cue takes it back.
- A fade moves at an even rate, to within 0.01%. It never overshoots, and is at its level once its
  time is up.
- Whenever the cues are fired, and whatever their times, each channel is at the sheet's level in the
  last one fired once no cue is waiting and the fades have had their time. Starting the preview and
  playing cues don't change the show.

These rules assume that the preview keeps up with the clock. That it does, so that each follow fires
and each waiting cue begins on time, is only tested.

**The editor**
- Setting a level and deleting a cue act at the cursor, and reach as far as the cue-only switch
  says. The cursor is always on the sheet.
- Entering a time changes no cue but the one at the cursor, whatever that switch says.
- Answering with a cue's number restores its look below the cursor, and keeps every other look,
  whatever that switch says. The cursor moves to the new cue, in the same channel. Any other answer
  leaves the show and the cursor as they were.
- Each change to the show, a restore included, is one step for undo. Undo and redo bring back the
  show and the cursor, one step at a time.
- Quitting with `q` drops unsaved changes only if you answer `n`, for "discard them". That covers
  your changes since the show was opened or saved, and any show whose latest save didn't go through.
  Otherwise the editor quits without asking or keeping a copy, even if the file has gone.
- Only a successful save to the show's own file marks it as saved. A copy doesn't. A save skips its
  check for another program's changes only if you answer `o`, for "overwrite it".
- Saving, or keeping a copy, ends the editor only once the file has been written. A save that
  doesn't go through always offers a copy.
- A copy never replaces a file. Nothing but a save or a copy writes a file.

## What's only tested

`stet test --scripts` tries the rest on examples and on generated input, so it could miss a case.

- Generated keys are compared with [a plain model](src/test_helpers/model.tests) of the editor. That
  tests which key does what, how typed text is read, which cue or channel gets a time or a name, the
  clock that the preview is given, and that no key edits the show in the preview.
- Every key of one byte, and the usual others, are
  [tried with Alt](src/editor_tests/alt_keys.tests) on each screen. That tests that no key closes a
  prompt but Enter and Esc, and that Alt makes no key a command. Levels typed with generated keys
  are compared with the model, to test that no key is dropped.
- Generated waits, follows and pauses are compared with the model too. That tests that every follow
  fires and every waiting cue begins on time, and that the levels are the same however late the
  screen is drawn or a key is read, even if several cues began in between.
- The drawing is read back after each generated step. The sheet's times, levels, colors and cursor,
  or the preview's bars, captions, list of cues and countdowns, are compared with the model.
  Generated widths, names and times check that no number is cut short or left out without an
  ellipsis. The status line and scrolling the preview have only examples.
- Choosing a new cue's number, and telling which of two numbers comes first, are only tested. The
  proof that the cues stay in order relies on them.
- Generated answers, outside changes and refused writes are
  [compared with a model of saving](src/editor_tests/failed_saves.tests). That tests which answers
  lead to a quit, that Esc calls it off, the exit code, and what's said about a failed save or a
  copy. Long paths have only examples.
- What happens on the disk is only tested. That covers what a save writes, noticing that something
  else has changed the file, crashes, several editors at once, links, and the rescue copy after
  Ctrl-C or a closed terminal, even if more signals follow or a call to the disk fails.
- Keeping that copy and ending by the signal, if the terminal has frozen, are tried on
  [a fake terminal](src/editor_tests/starting_and_stopping.tests) and on
  [a real one](test/frozen.stet).

The ranges of levels and times, and the spelling of cue numbers, are checked at run time as
they're typed or read from a file.
