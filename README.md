# Retrograde Night Music

Notes are pinned around a ring of stars, and each planet plays the ones that it seems to pass, as
you watch from a moving home world. When one world overtakes another, its voice hesitates, retraces
its phrase and goes on. A scrolling score marks the reversals that are coming. The page synthesizes
all of its own sound.

It's written in Stet, whose pages are experimental, and has only been tried in Chromium.

    stet run --watch    # serves it on port 8080, and needs Node 22.15 or later
    stet test           # runs the tests, some of them in Chromium; --scripts adds test/
    stet prove          # proves the claims
    slow/rhythm.py      # measures the rhythm in real time; its first lines say how
    slow/long_rests.py  # does the same behind another tab
    stet release        # writes the site to site/dist

## Using it

- Press **Play**. Ember turns back after five seconds. A note is struck on the way forward, and
  swells on the way back. **Hear alone** plays one voice's pass by itself.
- Click or draw on the ring to pin notes, with higher ones farther out. Drag a note to move it, or
  click it to take it off. The **Notes** tab is a close-up for a finger or the keyboard.
- A swipe on the sky never scrolls the page. So on a touch screen that's held sideways, the sky fits
  the window's height, and leaves room to swipe beside it.
- Drag a planet to a new orbit. The **Planets** tab adds, removes and mutes them. On a planet's
  slider, the arrows change its orbit, and with Shift they move it along that orbit.
- **Sun's glare**, on the **Planets** tab, lets a planet rest while it's close to the Sun.
- Click a planet, or its name beside **Listen from**, to move home there.
- Drag the score to travel in time. J and L go ten days back and on, or one with Shift.
- **Repeat**, beside a coming reversal, plays its pass over and over with all the voices. The
  **Passage** tab sets any other days to repeat, and saves one round as sound (WAV) or as MIDI.
- **Pieces** has five to start from, including our own sky in 2027. **Share** copies a link.

The piece is saved in the browser. Each change to it can be undone until the page is closed, or
another tab changes it. When you turn to another piece, or change one that came in a link, your own
is set aside at the end of **Pieces**. The bin beside it there removes it for good, after a
question.

If the storage has no room to set your piece aside, the other one opens with a warning and isn't
saved, so a reload brings yours back. Saving goes on at the first change once there's room. If your
piece's latest changes couldn't be saved either, it's set aside both with and without them.

### The passage

A piece may have one passage, of 10 to 3,650 whole days, between days −1,000,000 and 1,000,000. It
has the notes after the first instant of day From, up to and including that of day To.

- On reaching To, the sky goes back to From in silence, and the rhythm goes on. From before the
  passage, the music plays into it. From beyond To, it just plays on.
- Back to the start goes to From. So does a new passage, unless the playhead is already inside it.
- Hear alone plays its whole pass once, even beyond To.
- A saved file has one round at the chosen speed, of the piece as it was at the press, without the
  muted planets. Hear alone makes no difference to it.

### The Sun's glare

While the switch is on, a note is left out if its planet is less than 15° from the Sun at that
note's moment, as seen from home. At exactly 15° it sounds. A reversal's notes are never left out:
those are the backward ones, and all three crossings of a note strictly inside a backward stretch.

- Every other note keeps its pitch, heading, time and length. One that has begun rings on.
- The score, the speaker and the saved files leave out the same notes, at any speed, in any round.
- The score draws such a note hollow, and it makes no ripple. The ring glows for 15° to each side of
  the Sun.
- The switch is part of the piece. It's off in the ready-made ones, and in old saves and links.

## The rules, and how they're kept

A planet's track among the stars is cut into *legs*, which run forward or backward from one
standstill to the next. A backward leg is a *stretch*, and its *pass* is the way in, back and out
again through that part of the sky. Both the sound and the score come from the same legs.

All the proofs below share three gaps:

- **The geometry is only tested.** It finds a planet's direction, its angle from the Sun and where
  its legs end, and so which notes a leg reaches. The proofs take those answers as given. The tests
  compare the notes with those found by watching the planets' positions fifty times a day, check on
  generated orbits that each note is in line with home and its planet, and compare Venus, Mars and
  Jupiter with the real ones.
- **The page around the rules is only tested.** That's the gestures, drawing, storage and links, the
  scales' tuning and the instruments' waves, and that the rules are given the piece and the days
  that are shown. The page tests listen to what the speaker is asked to play.
- **Nothing is proved of a call that panics,** or of a time or direction too large for 64 bits.

**Notes sound by the direction seen from home.** It's proved that every planet but home has exactly
one voice, whose line of sight runs from home's orbit to its own, and that moving home changes no
planet. It's proved too that a note is timed for the millisecond of the sky's time in which that
line gets to it. The exception is a note that's timed right at a standstill, which the line may not
quite reach (see Limits).

**Marked reversals match the audible ones.** These are proved:

- A voice's lane on the score has each of its notes once, in order, and no others. It marks every
  stretch that's in view or has a note in view, and joins just the notes inside each.
- During play at 8× or 32×, it still marks every stretch in view, and has just their backward notes.
- A note counts as backward if, and only if, it falls in one of those stretches. The speaker is
  asked for the backward sound for just those notes.
- A lane's countdown is given the earliest stretch that isn't over. The list and the ring are given
  the earliest pass that isn't over.
- A pass has all three crossings of each note inside its stretch. It has no note from outside that,
  except perhaps in its very first or last millisecond.

It's only tested that the countdown shows the right number of days, and that Hear alone starts and
ends with the pass.

**A note strictly inside a backward stretch is crossed exactly three times in that pass, at any
speed.** These are proved:

- Such a note is crossed forward, then backward, then forward, and at no other time on that trip
  round the sky.
- A planet never meets a leg's notes out of order, so the way back plays the phrase in reverse.
- Every crossing is picked up for playing exactly once each time that the sky passes it, however
  fast that is. After a stall, the sky waits and skips nothing.

The first needs one backward stretch never to overlap the next. That's checked whenever a track is
made, and tested for every pair of radii.

On any day that a passage can reach, a note that's 0.0001° or more from a standstill is crossed just
as the planets' positions say. That's only tested, on generated orbits, with a note that far to each
side of each end of a stretch.

**Each voice sounds its notes in the score's order, each once, through any pause, stall or change of
speed.** The page plays in *steps*. Each one *books* the coming notes, by telling the speaker when
to start them on its own clock. These are proved, whatever that clock says:

- Through any run of pauses and new speeds, the speaker is left with each note since the last jump
  or edit exactly once, in order, with its own planet, instrument, pitch and heading (forward or
  backward). Only those hushed by a mute or a solo (Hear alone), or lost in the glare, are left out.
- No note starts before an earlier one, even across a jump. None is booked for a moment that the
  clock had passed when it was last read.
- Any two notes are as far apart as they are on the score, to within a microsecond, unless the music
  has waited, jumped or been changed between them. It only waits if the clock comes within 0.01
  seconds of the end of what was booked.
- Each step books from 0.299 to 2.05 seconds ahead of the clock. If the step itself is slow, less
  is left when it ends.
- In steady play, a step never moves the playhead ahead of the clock, or leaves it over 0.05 seconds
  behind.

**It isn't proved that the next step comes in time,** so these rules let the music wait for any
length of time. It's tested that the page takes a step on each frame, and passes each press on.

**The music keeps its rhythm whether or not its tab is in front, and a rest is silent.** A hidden
tab has no frames, and its timers can be slowed to one a minute, so there the steps go by the
sound's own clock. This is only tested, in Chromium. test/background.py slows the timers itself and
tries every speed, and slow/long_rests.py stays behind another tab for five minutes.

The compiler checks that the speaker gets no other notes, except through `audition`. It's only
tested that this sounds just the notes that are chosen by hand.

**What's heard is what the score shows as the playhead passes it, also straight after a change.** An
edit, Undo, Pause, a new speed, a jump and Hear alone each *cut* the music within 0.05 seconds. The
notes after the cut are taken back, and one that has begun rings on. These are proved:

- The speaker is asked to cut 0.025 seconds from now, or at the start of music that's waiting to
  begin. If the page has stalled, the speaker may name a later moment, and that's then the cut.
- The playhead goes to where the music is at the cut, or to where a jump lands. The new piece goes
  on from just there, so nothing is skipped, and nothing of the old one comes after it.

It's only tested that the speaker silences just the notes after the cut, that the page cuts at
every change and within the 0.05 seconds, and that the new score is first drawn with the playhead at
the cut. If the page stalls in the instant between reading the clock and stopping a note that's due
during the stall, that note is cut short and played again.

**Every round sounds just the passage's notes, each once, in the score's order and rhythm.** All
that's proved above of order, rhythm and changes holds across a repeat. These are proved too:

- Each round has just the unmuted voices' notes after From and up to To, less any lost in the glare,
  and each at its own moment in the round. Only a solo changes who is heard.
- Once the music is repeating inside the passage, no note from outside it sounds.
- The passage repeats unless the sky is beyond To, or will be by the end of a solo. No repeat falls
  inside a solo.
- A cut for an edit or a new speed leaves the sky where it was, in whichever round.
- Two days make a passage if, and only if, they're within the limits. A passage that's made from a
  pass takes in all of it, and less than a day more at each end.

It's only tested that typed days are read rightly, that Repeat makes a passage of Hear alone's pass,
and where the playhead goes on opening and at a new passage.

**A saved file has just the notes of one round, with the same pitches, headings and rhythm.** These
are proved, of the notes that go into a file:

- They're the unmuted voices' notes after From and up to To, each once and in order, timed from From
  to within a microsecond. Only those lost in the glare are missing.
- For sound, each has its own planet, instrument, pitch and heading.
- For MIDI, each of a voice's notes has one key press, within 0.1 milliseconds of its time and with
  its heading's velocity. It's over by the time that the next begins.

That those notes get into the file is only tested, by reading it back. So are which planets get a
MIDI track, the MIDI keys against the names that the page shows, Cancel, and that a file is of the
piece at the press. The sound is made by the same Web Audio nodes as the speaker's, and is turned
down as a whole if it would clip. test/saved_sound.py downloads it, and finds its samples within 1%
of what the page plays.

**The Sun's glare only leaves out notes that are in it, and the score, the speaker and the files
agree on which.** These are proved, of the notes that are played or saved:

- The switch takes out just the notes that are in the glare and aren't a reversal's. Every other
  note keeps its voice, pitch, heading and time.
- The glare takes no backward note, and no crossing of a note strictly inside a backward stretch.
- A planet is in the glare if, and only if, its angle from the Sun is under 15°, to the nearest
  millionth of a degree.

It's only tested that the score draws those same notes as hollow. So are the angle itself, the glow,
the ripples, and that the switch reaches what's played.

**The music comes before the picture.** Where a machine can't keep up, the music waits and loses
nothing. That it does keep up is only measured, below. Three things see to it:

- Notes are booked two seconds ahead, or about 500 notes if that's less, but at least 0.3 seconds.
- While it's playing at 8× or 32×, the score shows just the reversals and their backward notes, and
  the sky has no trails or ripples. Pause brings them back, and the hollow notes with them.
- At 8× and 32×, notes are always shortened to an eighth of their length or less, in the ready-made
  pieces too. At any speed, if more than about 160 would ring at once, each is halved in length
  until they don't, since the browser's clock would drag. Notes that are muted or lost in the glare
  count too. Up to 2×, the ready-made pieces are unchanged, unless home is moved or a busy passage
  is set. A saved sound's notes are shortened in the same way.

**What the speaker is asked for is what comes out.** This is only tested, in Chromium.
test/loudspeaker.py has Web Audio render the built page's sound, on a clock that the script moves,
and measures the samples: a note's moment, pitch, instrument and place from left to right, that it's
struck going forward and swells going back, that a muted planet is silent, that a note rings on
through a repeat, and that a crowded sky doesn't clip. test/held_sound.py does the same for notes
that are chosen while the browser holds the sound, and test/taken_back.py for a change while notes
are booked. test/web_audio.py plays the page in real time, and checks the order and the rhythm of
the starts that Web Audio is given.

**A direction has the same constellation wherever the page names it.** The thirteen have their real
bounds, from one table. It's proved that every direction is in exactly one, and that the slots which
a constellation lists are just those whose direction is in it. The bounds themselves are only
tested, as is what the ring, the list of reversals and the close-up show.

**Names keep clear of each other and of the planets' discs, and home's is always shown.** A crowded
name moves a quarter of the way round its planet, or is left out until there's room. Only home's
name may lie over a disc. It's proved that home's name is given a box, that no two boxes overlap,
and that every other box is clear of a square round each planet. It's only tested, in one font, that
the names and discs as drawn keep clear too, that a name is shown when there's room, and that home's
is drawn on top.

**With a high-contrast theme, every control can be seen,** and the Notes tab shows its cells, notes,
rests and focus in the theme's colors. This is only tested: test/forced_colors.py measures pictures
of Chromium's emulation, light and dark.

**A piece isn't lost to a look at another.** It's proved that the list of set-aside pieces takes
any piece that isn't ready-made, and keeps all that it had. It's only tested which pieces count as
ready-made, that the page sets one aside each time it turns to another, and that the list is saved.
So is that nothing is saved over a piece that was left until the stored list has it. Those tests
draw runs of presses, with Chromium's storage filled to different depths.

**A set-aside piece goes only when you remove that very piece.** It's proved that the list drops a
piece only when it's given both that piece and its number, that the others keep their numbers, and
that no number is given twice. The compiler checks that the page removes a piece only in the action
that asks first. It's only tested that this names the piece and waits for a yes, that it leaves the
open piece and the music alone, and that old lists keep their numbers.

It's also proved that changing, adding or removing a planet leaves the others and home as they were,
and that the ring is given just the pinned notes to draw. So are these: home is always one of at
least two planets, each orbit is at least 15% wider than the one inside it, a pinned note is in its
direction on every trip round the sky, and moving a note leaves as many on the ring as there were,
and the others as they were.

## Speed

slow/rhythm.py plays in real time in headless Chromium, here on four cores, and compares eight
seconds of notes with the planets' positions. The busiest piece has planets at 0.30, 0.35, 0.41,
0.48, 0.56 and 0.65 AU, home innermost, and a note in every slot. The music never waited, in these
or in the script's other pieces, at any of the five speeds. Nor did it with a passage of 10 or 110
days repeating at 2×, 8× or 32×, or in the busiest piece with the Sun's glare on.

| Piece | Processor | Days a second at 2×, 8× and 32× | Frames a second |
|-|-|-|-|
| The busiest | full speed | 24, 96, 384 | 14, 49, 37 |
| Nocturne | slowed four times | 24, 96, 384 | 13, 19, 16 |
| Our own sky | slowed four times | 24, 96, 384 | 12, 17, 13 |
| Clockwork | slowed four times | 24, 96, 384 | 8, 10, 5 |

Chromium slows only the page's thread, and not the one that makes the sound. The busiest piece takes
about two thirds of a core there, so a real phone may not keep up with it.

In slow/changes.py, the last old note began at most 0.045 seconds after a change, even with the
processor slowed. Through a long stroke at 32×, which was measured by hand, the waits at each cut
brought the music down to about 310 days a second, or 280 when slowed. A press isn't seen until the
frame that's being drawn is over. The longest took 0.3 seconds, or 0.6 when slowed.

slow/saving.py saves the longest passage, of 3,650 days. **The largest file takes up to about 115
seconds:** it's the busiest piece at ½×, with 20,636 of the lowest notes. The music never waited
during a save. That piece's MIDI file takes 0.6 seconds.

| Sound of | Speed | Size | Seconds, paused | Seconds, while it plays |
|-|-|-|-|-|
| The busiest | ½× | 79 MB | 55 to 73 | 97 to 113 |
| The busiest | 32× | 2 MB | 5 | 6 |
| Nocturne | ½× | 79 MB | 27 | 28 |
| Nocturne | 1× | 40 MB | 15 | 16 |

## Limits

- A browser that freezes a quiet tab altogether, as a phone's may to save power, would stop the
  music until you come back. Headless Chromium didn't, in a rest of over nine minutes.
- A crash of the browser can lose the last minute's saves, since they're in its local storage.
- A note that's less than 0.0001° from a standstill may be counted as on either side of it. The
  score, the speaker and the saved files still agree.
- If two tabs change the list of set-aside pieces within a few milliseconds, one change may be lost.
- A build from before pieces could be removed can't read a list from which one has been.
- A build from before passages or the Sun's glare drops that part of a piece when it saves.
- The longest sound file holds 160 MB of samples while it's made, which a phone may refuse.
- A browser that can't suspend an offline context, such as Firefox, is given all of a file's notes
  at once, and the bar doesn't move until the end. A long, busy passage can then take over five
  minutes. That was only tried by taking the method out of Chromium.
- The first save of a file needs the network, and the page gives no reason when that fails.
- A MIDI note just before To can last under a millisecond.
- In a wide, low window, such as 1,920 by 700, the score stops short of its frame.
- An open Planets tab keeps the last piece's order.
- With forced light colors, the constellations' names and the score's day labels are pale.
- During play at 8× or 32×, the score's key still lists hollow notes, though none is drawn.
- If the stored piece is damaged, Nocturne opens without a word. The old text is kept under another
  key.

## Where the brief was silent

- Years follow Kepler's third law, so a backward stretch covers about 16° at most. The ring has a
  slot every 3°, and a retraced phrase has up to six notes.
- There are two to six planets, from 0.3 to 5.5 AU. In a much wider system, stretches would overlap
  and some notes would be crossed five times.
- Inner planets reverse too, as they overtake home. Home and the Sun are silent.
- A note exactly at a standstill sounds once there, as the planet arrives.
- After Play or a stall, the music starts in 0.05 seconds. It waits as long at a cut, but only if
  the new notes weren't ready in time.
- While the browser holds the sound, as for a phone call, the sky waits too. After a second, the
  page says so by the day, or above the controls on a phone, until the sound returns or you pause.
- An edit or a jump in time sounds none of the notes that a beam skips over. The count of three is
  for a pass that's played through unchanged.
- A solo ends for good at a jump, or at any change to its planet or to home's orbit.
- A stroke pins nothing while it's off the ring. Undo during a drag takes back just that drag.
- A reversal is named for the constellation at the middle of its stretch.
- A reload or a link starts at the passage's From, or else at day 0. A linked piece becomes your own
  only if you change it.
- A ready-made piece isn't set aside if only its home has moved. A piece that's set aside stays on
  the list as it was, even after you go back to it. If you remove it while it's open, and then turn
  to another, it's set aside again under a new number.
- A playhead exactly at To is inside the passage, so Play repeats from there.
- A new passage from Redo, another tab or Back to mine moves the playhead as any other does.
- A day may be typed with commas between its thousands, and with either − or -.
- A ready-made piece that has been given a passage or the Sun's glare is your own, and is set aside.
- One file is saved at a time. The WAV has 16 bits and 32,000 samples a second, as many as the page
  plays. The MIDI file is at 120 beats a minute, with a first track for just that. Its tracks last
  one round, and a key is held until the next, for a second at most.

## The code

In site/src, rules/ has the geometry and most of the claims, with no vars or views. Read orbit,
track, crossing, glare, passage, course, player, band and schedule, in that order. sound/ has the
synthesizer, the performance that joins those to it, the pacing that keeps it from being overloaded,
and the tape that records it. The claims about a whole run of presses are in sound/rehearsal.stet.
files/ has the round that's saved and its two formats, state/ the vars, views/ what's drawn, and
tests/ the page tests.

The page uses Stet's look, icons, tabs, menus, dialog, toasts, tooltips, shortcuts and extra/undo.
It leaves out extra/data_table, since the planets and reversals are short lists of controls with
nothing to sort or filter. It leaves out extra/zoomable and extra/gestures, since a drag on the sky
draws notes and doesn't pan, and extra/panes, since the round chart is sized by the window's height.
It leaves out widgets/range_slider, since the passage's days are typed and have too wide a range to
slide, and uploads, whose progress and Cancel are for files that are sent.
