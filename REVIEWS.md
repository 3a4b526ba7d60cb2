# Reviews

## 8 January 2027, at b354e3f

Everything was tried on the built page in headless Chromium, with real mouse, key and touch events.
Nobody listened.

### Bug

**1. In a background tab, the music all but stops after a long rest.**

- **Input.** Choose Pieces, One loop, and press Play at 1×. Switch to another tab for five minutes.
- **The right answer.** The music keeps its rhythm, and gets to about day 3,600. Ember plays 40
  notes, with phrases at 58, 117, 176, 235 and 294 seconds, as it does if the tab stays in front.
  README.md lets the music wait only if the machine can't keep up or the browser holds the sound,
  and neither was so. Nocturne, in a background tab for as long, got to day 3,636.
- **What it did.** It played 20 notes, the last at 59.8 seconds, and then no more. From about 95
  seconds on, the sky moved 24 days a minute in place of 720, and after five minutes it was on day
  1,223. The button still said Pause, and the sound's clock was running. A second run was still
  silent after nine minutes. The speed comes back with the tab.

### For the owner to decide

1. **Planets do play in the Sun's glare.** TICKET.md leaves out every note within 15° of the Sun,
   and the page spares a reversal's, as README.md's question says. In days 0 to 3,650 that's 30 of
   Nocturne's notes, such as Amber's C5 on day 201.2, at 2.3° from the Sun. In Our own sky it's 82,
   and in Clockwork 680. Clockwork's Iris never leaves the glare, and yet plays 414 notes.
2. **A busy sound file takes many minutes in a browser that can't suspend an offline context.**
   README.md names Firefox. With that method taken out of Chromium, its busiest piece from 0 to
   3,650 at 1× had given no file after five minutes. With the method it took 45 seconds. Nocturne
   took 30 seconds without it.
3. **With the browser's storage full, a look at another piece loses your own.** Fill the storage,
   and choose One loop. The page says "Your changes couldn't be saved on this device", but it saves
   One loop over your piece, and still lists yours as set aside. After a reload, yours is gone. It
   would take thousands of set-aside pieces, or another page on the same site, to fill it.
4. **Far from day 0, a note beside a standstill can be wrongly played or missed.** README.md gives
   the drift as a limit after a day at 32×, but a passage gets far enough at once. Put home at 0.30
   AU and a planet at 4.12, both at 0° on day 0, with a note at 222°. On day −999,965.3 the planet
   turns back at 222.005°, short of the note, which still sounds twice.
5. **Muted planets count toward the shortening of notes.** Take the busiest piece with the lowest
   note in every slot, and mute four of its five voices. The fifth's notes are still halved at 1×,
   and quartered at 2×, just as when all five play.
6. **The score has no hollow notes during play at 8× or 32×,** though its key still lists them.
   TICKET.md says that the glare works alike at every speed. An earlier ticket allowed less detail
   there.

### What else was tried

- Saved MIDI for 120 random pieces, with 28,805 notes, against a separate model of the orbits. They
  had the extreme radii, passages at both limits, mutes, the glare and all five speeds. Then 22 more
  were played live, through random pauses, new speeds and stalls. Just two pieces differed, both as
  in 4 above, apart from notes exactly at From, which the page rightly leaves out.
- The busiest piece with the longest and shortest passages, which kept its rhythm, and the glare
  switched nine times during a passage, which lost and doubled no note.
- Replacing a piece and getting it back, by Undo, Pieces, a pasted link, a second tab and Back.
  Links that were cut short or broke each rule of a piece, and 60 set-aside pieces on a phone's
  screen.
- Saving twice, after four Cancels, and in a background tab. Oddly typed days, shortcuts inside
  fields, menus and dialogs, drags that end elsewhere, and windows from 360 to 2,560 pixels wide.

## 8 January 2027, a second look, at def7db2

This looked where the review above didn't, on the built page in headless Chromium. Nobody listened.
The code is unchanged, so the bug and the six questions above are still open.

### Bug

**1. With a high-contrast theme, the Notes tab's grid is blank.** It's a small one, and nothing is
lost.

- **Input.** Turn on forced colors, as a contrast theme in Windows does. Here that was Chromium's
  emulation of `forced-colors: active`, both light and dark. Open Nocturne, and choose Notes.
- **The right answer.** The grid shows Pisces' seven notes, from F5 at 354° to G4 at 27°, as it does
  in ordinary colors. README.md offers this tab for the keyboard, which has no other way to pin a
  chosen note. The ring and the score still show their notes in that theme.
- **What it did.** It drew the pitches' names and the degrees, with nothing between them but the
  outline of the cell in focus. A click on the empty space pinned C6 at 3°, which showed on the
  ring, and the grid stayed blank.

### For the owner to decide

1. **A MIDI note just before To has almost no length.** Save Nocturne from 0 to 60 at 1×. Amber's
   last note, key 69 at 4.999 seconds, is held for 0.7 milliseconds, so a sequencer may give just a
   click. On the page it rings on. By a model of the orbits, 27 of the Tos from 11 to 400 leave
   Nocturne a note of under 10 milliseconds. It follows from README.md's rule that a track lasts one
   round.
2. **On a phone that's held sideways, the sky is in the way of scrolling.** At 667 by 375 it's 643
   pixels square, so it can fill the screen but for 12 at each side, with Play and Undo out of
   sight. A swipe on it never scrolls, and one that began on the ring added nine notes to Nocturne.
   It's much the same at 844 by 390, with wider margins.
3. **At 8× and 32×, notes are cut to an eighth of their length in even the emptiest sky.** One
   loop's wave lasts 2 seconds at 2×, and 0.25 at 8×. README.md says that notes are shortened if
   about 160 would ring at once, and that the ready-made pieces are unchanged.
4. **Saving needs the network, even after the page has loaded.** Go offline before the first save,
   and Save MIDI says "The MIDI file couldn't be made", with no reason. It works once you're back.
5. **In a wide, low window, the score stops short of its frame.** At 1,920 by 700, the last 170
   pixels of each lane are blank, which looks like a rest with no reversals.
6. **The Planets tab keeps the last piece's order.** With it open on Nocturne, Our own sky is listed
   as Venus, Earth, Mars, Mercury, Jupiter, until the tab is opened again.

### What else was tried

- 856 random actions, playing and paused: Hear alone, Repeat, New phrase, passages, moves of home,
  Undo and Redo, and drags of notes, planets, sliders and the score, some with a shortcut in the
  middle. At 241 stops along the way, the beams, the countdowns, the listed reversals' days and the
  next second or two of notes (20,162 in all) matched a separate model of the orbits.
- Three minutes of Clockwork at 32×, and then long slider drags and held keys at four speeds. Memory
  stayed under 8 MB of script heap, and the sound's clock kept time. A page whose clocks were moved
  on by a month still played.
- A tab that was frozen, in the back-forward cache or showing a link while another changed the
  piece. Each came back with the other's work. Leaving in the middle of play, and coming back.
- Blocked storage, where the page warns and goes on. Saves that were cut short by hand, where it
  opens Nocturne without a word, but keeps the old text under another key.
- Two fingers, a long press, a second mouse button, double clicks, a slider's Home, End and Page
  keys, and Undo after the control in focus has gone or been disabled.
