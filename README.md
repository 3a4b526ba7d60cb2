# Retrograde Night Music

This is a web page that makes music from the way that planets seem to move. You pin notes around a
ring of stars, and each planet plays the ones that it seems to pass, as you watch from a moving home
world. When one world overtakes another, its voice hesitates, plays its phrase backward, and then
goes on. A scrolling score marks these reversals as they come, and the page synthesizes all of its
own sound.

## Start it

You need Stet, and Node 22.15 or later. Run this command in the project's folder, and then open
http://127.0.0.1:8080. The page has only been tried in Chromium, and Stet's pages are experimental.

    stet run --watch

## Hear one phrase go forward, back and forward

Open **Pieces**, choose **One loop**, and press **Play**. The planet Ember then plays five notes
three times, as its beam sweeps over the shaded part of the ring.

| Seconds after Play | Ember goes | You hear |
|-|-|-|
| 0 to 4 | forward | D4 E4 F♯4 A4 D5, with each note struck |
| 6 to 10 | backward | D5 A4 F♯4 E4 D4, with each note swelling |
| 12 to 16 | forward | D4 E4 F♯4 A4 D5, struck again |

A long rest follows. To hear the phrase over and over, press **Back to the start**, and then press
**Repeat** beside Ember's reversal.

## What is proved, and what is only tested

The compiler proves these things of the code that chooses and times the notes:

- A note that's strictly inside a stretch where a planet backs up is crossed exactly three times:
  forward, backward and forward.
- The notes that count as backward are just those in the stretches that the score marks.
- Each note that should sound is booked once and in order, through any pause, stall or change of
  speed. The notes keep the score's rhythm, unless the music has to wait or is changed.
- A repeating passage has the notes of its own days in every round, and so does the list that a file
  is made from. A mute, a solo or the Sun's glare can hush some of them.
- The glare leaves out only notes that are in it, and never a reversal's.
- The list of set-aside pieces loses a piece only when it's told to remove that very piece.

These things are only tested:

- **The geometry** finds a planet's direction, its angle from the Sun and where it turns back, and
  so which notes it reaches. The proofs take those answers as given.
- **The page around the rules** has the gestures, the drawing, the storage and the links. It also
  has to give the rules the piece and the days that are shown.
- **What comes out** includes the scales' tuning, the instruments' waves and the files' bytes. The
  tests measure these, and don't judge them by ear.
- **Keeping up** with the music is measured, and the proofs would let it wait for any time.

Nothing is proved of a call that panics, or of a time or direction too large for 64 bits. All these
gaps hold for every proof in [The rules](#the-rules), which has the detail.

## Using it

- **Hear alone** plays one voice's reversal by itself, and **Repeat** plays it over and over with
  all the voices. The **Passage** tab sets any other days to repeat, and saves one round as sound
  (WAV) or as MIDI.
- Click or draw on the ring to pin notes, with higher ones farther out. Drag a note to move it, or
  click it to take it off. The **Notes** tab is a close-up for a finger or the keyboard.
- Drag a planet to a new orbit. The **Planets** tab adds, removes and mutes them. On a planet's
  slider, the arrows change its orbit, and with Shift they move it along that orbit.
- Click a planet, or its name beside **Listen from**, to move home there.
- Drag the score to travel in time. J and L go ten days back and on, or one with Shift.
- **Sun's glare**, on the **Planets** tab, lets a planet rest while it's close to the Sun.
- **Pieces** has five to start from, including our own sky in 2027, and then those that you've set
  aside. **Share** copies a link.

## The rules

A planet's track among the stars is made of *legs*, which run forward or backward from one
standstill to the next. A backward leg is a *stretch*, and its *pass* is the way in, back and out
again through that part of the sky. The sound and the score come from the same legs.

### Notes sound by the direction seen from home

There are two to six planets, from 0.3 to 5.5 AU, and their years follow Kepler's third law. Home
and the Sun are silent. Inner planets reverse too, as they overtake home. The ring has a slot every
3°, and a note exactly at a standstill sounds once there, as the planet arrives.

**Proved:**

- Every planet but home has exactly one voice, whose line of sight runs from home's orbit to its
  own. A note is timed for the millisecond of the sky's time in which that line gets to it, except
  right at a standstill, where the line may not quite reach it.
- Home is one of at least two planets, and each orbit is at least 15% wider than the one inside it.
- Moving home changes no planet. Changing, adding or removing one leaves the others and home alone.
- A pinned note is in its direction on every trip round the sky, and the list that the ring draws
  has just the pinned notes. Moving a note leaves as many as there were, and the others alone.

**Only tested:** the notes are compared with those found by watching the planets' positions fifty
times a day, and Venus, Mars and Jupiter with the real ones. On generated orbits, each note is in
line with home and its planet. On any day that a passage can reach, one that's 0.0001° or more from
a standstill is crossed just as the positions say.

### A note strictly inside a stretch is crossed exactly three times in that pass

This holds at any speed, for a pass that's played through unchanged. A stretch covers about 16° at
most, so a retraced phrase has up to six notes.

**Proved:**

- Such a note is crossed forward, then backward, then forward, and at no other time on that trip
  round the sky.
- A planet never meets a leg's notes out of order, so the way back plays the phrase in reverse.
- Every crossing is picked up for playing exactly once each time that the sky passes it, however
  fast that is. After a stall, the sky waits and skips nothing.

The first needs one stretch never to overlap the next, as it would in a much wider system, where
some notes would be crossed five times. That's checked whenever a track is made, and tested for
every pair of radii.

### Marked reversals match the audible ones

A note is struck on the way forward, and swells on the way back. Hear alone starts a *solo*, which
plays one whole pass once, even beyond the end of a passage. It ends for good at a jump, or at any
change to its planet or to home's orbit.

**Proved:**

- A voice's lane on the score has each of its notes once, in order, and no others. It marks every
  stretch that's in view or has a note in view, and joins just the notes inside each.
- The outline that's drawn during play at 8× or 32× still marks every stretch in view, and has just
  their backward notes.
- The speaker is asked for the backward sound if, and only if, a note falls in a stretch.
- The next stretch, which a lane counts down to, is the earliest that isn't over. So is the next
  pass, which the list and the ring show.
- A pass has all three crossings of each note inside its stretch. It has no note from outside that,
  except perhaps in its very first or last millisecond.

**Only tested:** the countdown shows the right number of days, and a solo starts and ends with its
pass.

### Each voice sounds its notes in the score's order, each once

The page plays in *steps*. Each one *books* the coming notes, by telling the speaker when to start
them on its own clock. There's a step on each frame, and a hidden tab steps by the sound's clock. So
the music keeps its rhythm whether or not its tab is in front, and a rest is silent. After Play or a
stall, the music starts in 0.05 seconds.

While the browser holds the sound, as for a phone call, the sky waits too. After a second, the page
says so by the day, or above the controls on a phone, until the sound returns or you pause.

**Proved,** whatever the clock says:

- Through any run of pauses and new speeds, the speaker is left with each note since the last jump
  or edit exactly once, in order, with its own planet, instrument, pitch and heading (forward or
  backward). It lacks only those hushed by a mute or a solo, or lost in the glare.
- No note starts before an earlier one, even across a jump. None is booked for a moment that the
  clock had passed when it was last read.
- Any two notes are as far apart as they are on the score, to within a microsecond, unless the music
  has waited, jumped or been changed between them. It only waits if the clock comes within 0.01
  seconds of the end of what was booked.
- Each step books from 0.299 to 2.05 seconds ahead of the clock. If the step itself is slow, less is
  left when it ends.
- In steady play, a step never moves the playhead ahead of the clock, or leaves it over 0.05 seconds
  behind.

The compiler also checks that the speaker gets no other notes, except through `audition`.

**Only tested:** the next step comes in time, even in a hidden tab, the page passes each press on,
and `audition` sounds just the notes that are chosen by hand. So is that what the speaker is asked
for comes out, at its moment, pitch and place from left to right, and without clipping.

### What's heard is what the score shows, also straight after a change

An edit, Undo, Pause, a new speed, a jump and Hear alone each *cut* the music within 0.05 seconds.
The notes after the cut are taken back, and one that has begun rings on. If the new notes aren't
ready in time, the music waits as it does after a stall. An edit or a jump sounds none of the notes
that a beam skips over.

**Proved:**

- The speaker is asked to cut 0.025 seconds from now, or at the start of music that's waiting to
  begin. If the page has stalled, the speaker may name a later moment, and that's then the cut.
- The playhead goes to where the music is at the cut, or to where a jump lands. The new piece goes
  on from just there, so nothing is skipped, and nothing of the old one comes after it.

**Only tested:** the speaker silences just the notes after the cut, the page cuts at every change
and within the 0.05 seconds, and the new score is first drawn with the playhead at the cut.

### The music comes before the picture

Where a machine can't keep up, the music waits and loses nothing. Three things help it to keep up.
They're only tested, and their effect is measured under [Speed](#speed).

- Notes are booked two seconds ahead, or about 500 notes if that's less, but at least 0.3 seconds.
- While it's playing at 8× or 32×, the score shows just the reversals and their backward notes, and
  the sky has no trails or ripples. Pause brings them back, and the hollow notes with them.
- At 8× and 32×, notes are always shortened to an eighth of their length or less. At any speed, if
  more than about 160 would ring at once, each is halved in length until they don't, since the
  browser's clock would drag. Notes that are muted or lost in the glare count too. Up to 2×, the
  ready-made pieces are unchanged, unless home is moved or a busy passage is set.

### Every round of a passage sounds just its notes

A piece may have one passage, of 10 to 3,650 whole days, between days −1,000,000 and 1,000,000. It
has the notes after the first instant of day From, up to and including that of day To. A day may be
typed with commas between its thousands, and with either − or -.

- On reaching To, the sky goes back to From in silence, and the rhythm goes on. From before the
  passage, the music plays into it, and from beyond To, it just plays on. A playhead exactly at To
  is inside, so Play repeats from there.
- A reload, a link and Back to the start go to From, or to day 0 if there's no passage. A new
  passage moves the playhead to From unless it's already inside, even if the passage came by Redo,
  another tab or Back to mine.

**Proved,** along with all that's proved above of order, rhythm and cuts:

- Each round has just the passage's notes, less any that are muted or lost in the glare, each at its
  own moment in the round. Only a solo changes who is heard.
- Once the music is repeating inside the passage, no note from outside it sounds.
- The passage repeats unless the sky is beyond To, or will be by the end of a solo. No repeat falls
  inside a solo.
- A cut for an edit or a new speed leaves the sky where it was, in whichever round.
- Two days make a passage if, and only if, they're within the limits. A passage that's made from a
  pass takes in all of it, and less than a day more at each end.

**Only tested:** typed days are read rightly, Repeat makes a passage of Hear alone's pass, and the
playhead goes to the right day on opening and at a new passage.

### A saved file has just the notes of one round

It has the piece as it was at the press, at the chosen speed and without the muted planets. A solo
makes no difference to it. One file is saved at a time.

- The WAV has 16 bits and 32,000 samples a second, as many as the page plays. It's made by the same
  Web Audio nodes as the speaker's sound, with its notes shortened in the same way, and is turned
  down as a whole if it would clip.
- The MIDI file is at 120 beats a minute, with a first track for just that. Its tracks last one
  round, and a key is held until the next, for a second at most.

**Proved,** of the notes that go into a file:

- They're one round's, each once and in order, timed from From to within a microsecond.
- For sound, each has its own planet, instrument, pitch and heading.
- For MIDI, each of a voice's notes has one key press, within 0.1 milliseconds of its time and with
  its heading's velocity. It's over by the time that the next begins.

**Only tested:** those notes get into the file, which is of the piece at the press. The right
planets get a MIDI track, its keys match the names that the page shows, and Cancel saves nothing. A
WAV's samples are within 1% of what the page plays.

### The Sun's glare only leaves out notes that are in it

While the switch is on, a note is left out if its planet is less than 15° from the Sun at that
note's moment, as seen from home. At exactly 15° it sounds. A reversal's notes are never left out:
those are the backward ones, and all three crossings of a note strictly inside a stretch.

- Every other note keeps its length, and one that has begun rings on.
- The score, the speaker and the saved files leave out the same notes, at any speed, in any round.
  The score draws them hollow, and they make no ripple. The ring glows for 15° to each side of the
  Sun.
- The switch is part of the piece. It's off in the ready-made ones, and in old saves and links.

**Proved,** of the notes that are played or saved: the switch takes out just those, by an angle
that's rounded to a millionth of a degree. Every other note keeps its voice, pitch, heading and
time.

**Only tested:** all the rest, including the angle itself, and that the switch reaches what's
played.

### A piece isn't lost to a look at another

The piece is saved in the browser. Each change to it can be undone until the page is closed, or
another tab changes it. A piece that came in a link becomes your own only if you change it.

- When you open another piece, or change a linked one, your own is *set aside* at the end of Pieces.
  A ready-made piece isn't set aside if only its home has moved, but any other change makes it your
  own, even a passage or the Sun's glare.
- A set-aside piece stays on the list as it was, even after you go back to it. It goes only when you
  remove that very piece, by the bin beside it and after a question. If you remove it while it's
  open, and then open another, it's set aside again under a new number.
- Nothing is saved over a piece that was left until the stored list has it. So if the storage has no
  room, the other piece opens with a warning, and a reload brings yours back. No edit is saved
  meanwhile, even after an Undo back to your own piece. Saving goes on at the first change once
  there's room.
- If your piece's latest changes couldn't be saved either, it's set aside both with and without
  them.

**Proved:** the list takes any piece that isn't ready-made, and keeps all that it had. It drops a
piece only when it's given both that piece and its number. The others keep their numbers, and no
number is given twice. The compiler also checks that the page removes a piece only in the action
that asks first.

**Only tested:** all the rest, including which pieces count as ready-made and all of the saving. The
question names the piece, a removal leaves the open piece and the music alone, and old lists keep
their numbers.

### The sky can be read and handled

- **A direction has the same constellation wherever the page names it.** The thirteen have their
  real bounds, from one table, and a reversal is named for the one at the middle of its stretch.
  It's proved that every direction is in exactly one, and that a constellation lists just the slots
  whose direction is in it. The bounds, and what the page shows of them, are only tested.
- **Names keep clear of each other and of the planets' discs, and home's is always shown.** A
  crowded name moves a quarter of the way round its planet, or is left out until there's room. Only
  home's may lie over a disc, and it's drawn on top. It's proved that home's name is given a box,
  that no two boxes overlap, and that every other box is clear of a square round each planet. The
  rest, and how the names are really drawn, is only tested, in one font.
- **With a high-contrast theme, every control can be seen,** and the Notes tab shows its cells,
  notes, rests and focus in the theme's colors. This is only tested.
- **A swipe on the sky never scrolls the page.** So on a touch screen that's held sideways, the sky
  fits the window's height, and leaves room to swipe beside it. A stroke pins nothing while it's off
  the ring, and Undo during a drag takes back just that drag. These are only tested.

## Limits

- A browser that freezes a quiet tab altogether, as a phone's may to save power, would stop the
  music until you come back. Headless Chromium didn't, in a rest of over nine minutes.
- If the page stalls in the instant between reading the clock and stopping a note that's due during
  the stall, that note is cut short and played again.
- A note that's less than 0.0001° from a standstill may be counted as on either side of it. The
  score, the speaker and the saved files still agree.
- A crash of the browser can lose the last minute's saves, since they're in its local storage.
- If the stored piece is damaged, Nocturne opens without a word. The old text is kept under another
  key.
- If two tabs change the list of set-aside pieces within a few milliseconds, one change may be lost.
- A build from before pieces could be removed can't read a list from which one has been. One from
  before passages or the Sun's glare drops that part of a piece when it saves.
- The first save of a file needs the network, and the page gives no reason when that fails.
- The longest sound file holds 160 MB of samples while it's made, which a phone may refuse.
- A browser that can't suspend an offline context, such as Firefox, is given all of a file's notes
  at once, and the bar doesn't move until the end. A long, busy passage can then take over five
  minutes. That was only tried by taking the method out of Chromium.
- A MIDI note just before To can last under a millisecond.
- In a wide, low window, such as 1,920 by 700, the score stops short of its frame.
- During play at 8× or 32×, the score's key still lists hollow notes, though none is drawn.
- An open Planets tab keeps the last piece's order.
- With forced light colors, the constellations' names and the score's day labels are pale.

## Speed

These were measured by the scripts in slow/, in headless Chromium on four cores. The busiest piece
has planets at 0.30, 0.35, 0.41, 0.48, 0.56 and 0.65 AU, home innermost, and a note in every slot.
In these runs the music never waited, at any speed, with a passage or the glare, or during a save.

| Piece | Processor | Frames a second at 2×, 8× and 32× |
|-|-|-|
| The busiest | full speed | 14, 49, 37 |
| Nocturne | slowed four times | 13, 19, 16 |
| Our own sky | slowed four times | 12, 17, 13 |
| Clockwork | slowed four times | 8, 10, 5 |

Chromium doesn't slow the thread that makes the sound. The busiest piece takes about two thirds of a
core there, so a real phone may not keep up with it.

The last old note began within 0.045 seconds of a change, except in one run that twice reached 0.052
at 32×. A press isn't seen until the frame that's being drawn is over, which took up to 0.3 seconds,
or 0.6 when slowed. A long stroke at 32×, measured by hand, brought the music down from 384 days a
second to about 310, or 280 when slowed.

**The largest file takes up to about 115 seconds to save** while the music plays, or 55 to 73 while
it's paused. That's 79 MB, for 3,650 days of the busiest piece at ½×. Its MIDI file takes 0.6
seconds. As many days of Nocturne at 1× take 15 seconds.

## Working on it

    stet test --scripts                 # runs the tests, and the scripts in test/
    stet prove                          # proves the claims
    stet build && slow/rhythm.py        # measures the rhythm in real time, on four idle cores
    stet build && slow/long_rests.py    # does the same behind another tab, in seven minutes
    stet release                        # writes the site to site/dist

In site/src, rules/ has the geometry and most of the claims, with no vars or views. Read orbit,
track, crossing, pass, glare, passage, course, player, band and schedule, in that order. sound/ has
the synthesizer, the performance that joins those to it, the pacing that keeps it from being
overloaded, and the tape that records it. The claims about a whole run of presses are in
sound/rehearsal.stet. files/ has the round that's saved and its two formats, and views/ has what's
drawn. state/ has the vars: studio edits a piece, keeping saves it, and transport plays it.

The page tests, in tests/, listen to what the speaker is asked to play, and share helpers, opening,
playback and recorder. The scripts in test/ and slow/ run the built page in Chromium, and share
test/harness. Each says at its top what it checks.

The page uses Stet's look, icons, tabs, menus, dialog, toasts, tooltips, shortcuts and extra/undo.
It leaves out extra/data_table, since the planets and reversals are short lists of controls with
nothing to sort or filter. It leaves out extra/zoomable and extra/gestures, since a drag on the sky
draws notes and doesn't pan, and extra/panes, since the round chart is sized by the window's height.
It leaves out widgets/range_slider, since the passage's days are typed and have too wide a range to
slide, and uploads, whose progress and Cancel are for files that are sent.
