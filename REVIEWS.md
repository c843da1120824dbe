# Reviews

## 2027-01-08, at 7e14cde

I found three bugs, all in the controls, and broke no proved rule. Routines are written as in a shared address, and have 3 balls and the default room.

### Bugs, worst first

1. **Where two balls land together, dragging the lower dot can move the other ball.**
   - Input: open `3x6 51x2`. Beat 9 has two dots, beat 6's on the line and beat 8's red one above it. With a mouse, press the middle of the lower dot, or anywhere in its top half, and drag it onto the dot on beat 8.
   - Right: `3x4 42x1 51x2`, since the dot that she drags is the landing that swaps. Pressing its bottom half gives that.
   - Seen: `3x4 4x1 3x1 50x1 51x1`. Beat 6's throw is unchanged, beat 8's becomes a 0, and she now drops on beat 6, in a cascade that worked. Picking beat 6 first doesn't help.
2. **One drag of a pattern's tempo can take two Undos.**
   - Input: in `3x6 441x2`, pick beat 7. With a mouse, press the middle of the pattern's tempo slider, beside its knob, and drag to the right end. Press Undo.
   - Right: `3x6 441x2`. README.md says "A change of tempo is one step for Undo, however long the drag".
   - Seen: `3x6 441x2@260`, which is the tempo where she pressed, and it's saved. A second Undo takes that away. It's one step if she starts on the knob, uses a finger, or the slider already has the focus.
3. **On a touch screen, a typed tempo is lost if she next touches another pattern's dot.**
   - Input: in `3x6 441x2`, tap beat 7, tap the pattern's tempo field and type 180. Then tap the dot on beat 4, where beat 1 lands. This was in Chromium's touch emulation, at 390 × 800.
   - Right: `3x6 441x2@180`, as when she taps a number or a pattern, or clicks that same dot with a mouse.
   - Seen: `3x6 441x2`, with no message.

### For the owner to decide

These are gaps that README.md or a claim names. I saw each on the page.

- **Should slowing one pattern use up another's 10 cm?** In `531x2 3x4`, "Slow Tower to 217" leaves its 5 with 11 cm. Then "Slow Cascade to 178" leaves it less than 1 cm, and the report is still green. This is README.md's open question, but here the margin was one that she had just asked for.
- **Should the offer to slow down heed her loop?** In `3x4 531x2`, loop beats 1 to 10, pick beat 1 and take "Slow Cascade to 120". Beat 8 now hits in the loop. The loop's note says so, while the report says "It fits under the ceiling".
- **Should a link be suggested if it makes an earlier throw hit?** `4_51x2 3x1@180 441x2` has 7 cm to spare. After "Link with 2", beat 4 reaches 2.45 m. She's only warned once she has taken it.
- **Should a swap be allowed to make her drop sooner?** Help says that a swap "never spoils the timing", but that only holds for an accepted routine. In `3x6 51x2`, pick beat 8 and swap with an earlier landing: the drop moves from beat 8 to beat 6.
- **Should a link be suggested if there's no room for its beats?** `3x594 51x3` is offered "Link with 4", which is then refused for passing 600. In `3x594 60x3@200` she's first offered a faster tempo, for a link that's refused too.
- **Should she be told of a damaged save?** With one routine damaged by hand, her sound 3-ball routine gave way to the starter, and no message said why. That it isn't repaired is already settled.

### What I tried

All of it was on the built page, in Chromium, with mouse, key and touch events.

- The offers in the ticket's seven cases, and the layout on a laptop and a phone.
- About 5,300 random steps with 2 to 5 balls, own tempos and random rooms, beside a model that I wrote with exact fractions. The first fault, the marked hits, the offer to slow down, the length of links and ways back, the loop's note, Undo and Redo all agreed. None of about 1,250 offers of a tempo or kneeling made a new hit in the routine.
- Double clicks, keys while a field or Help has the focus, leaving a typed tempo by other controls, dragging on a scrolled timeline, odd typed patterns and odd addresses.
- Replacing her routine while another tab edits it, and getting it back after a reload. Going Back to a cached page, and full storage. Nothing was lost without a warning.
- Routines of 600 beats, with up to 399 gaps. They opened in under half a second, but for 7 balls and 300 contrived gaps, which took 3 s.

I didn't listen to the sound, check the figure's motion, or use a real phone.

## 2027-01-08, a second look, at 6a8b66b

I looked where the review above didn't, and found four more bugs, none in a proved rule. The code hasn't changed, so its three still stand. Routines have 3 balls and the default room, unless I say otherwise.

### Bugs, worst first

1. **Holding an arrow key on a pattern's tempo can use up all of Undo, so that earlier work can't be brought back.**
   - Input: in `3x6@120 441x2 531x2`, remove the tower. Pick beat 1, focus the pattern's tempo slider, and hold the right arrow until it reads 330. Press Undo.
   - Right: `3x6@120 441x2`, and a second Undo brings the tower back. README.md says "A change of tempo is one step for Undo, however long the drag", and holding the key is the keyboard's drag.
   - Seen: `3x6@329 441x2`. After 200 Undos the button is disabled, at `3x6@130 441x2`, and the tower is lost.
2. **Clicking one pattern on its grip, and then another, reorders the routine with no visible warning.**
   - Input: in `3x2 4x1 2x1 3x4`, click or tap the 4 on the track, 3 pixels right of its middle. On a pattern of one beat, that's its grip. Then click the last cascade to pick it.
   - Right: the cascade is picked and nothing moves, or else she can see that the 4 is waiting to be put down. Help and README.md only say that dragging moves a pattern.
   - Seen: the first click seems to do nothing. The 4 isn't picked, and looks almost exactly like its neighbors. The second, five seconds later, gives `3x2 2x1 3x4 4x1`, and a routine that worked now drops on beat 3.
3. **Play leaves out the first note, when she starts on a beat.**
   - Input: in `3x6 531x2`, turn Sound on and loop the tower. Press Pause, "Back to the start" and Play.
   - Right: the notes for 5, 3, 1, 5, 3, 1. Each throw has a note to juggle along to, and the figure begins by throwing the 5.
   - Seen: 3, 1, 5, 3, 1, every time, so the first note that she hears is her second throw. It's the same if she pauses, clicks a beat number and plays. From "Ready", every note sounds.
4. **A typed pattern with a throw of 10 or more is refused for a false reason.**
   - Input: with 6 balls, type `11 1` or `11, 1` in "Type your own numbers". That's the shower, `b1` in the library.
   - Right: it's added, or she's told to write 11 as b. It averages 6.
   - Seen: "That averages 1, so it isn't a pattern for 6 balls." With 2 balls, `10 0 0 0 0` gets "Those add up to 1."

### For the owner to decide

I saw each of these on the page.

- **Should a cleared routine go into Replaced routines?** "Clear the track" is beside Share, and doesn't ask. Clear `3x6 441x2` and reload, and it's gone for good, since Undo ends when she leaves the page.
- **Should a swipe that ends far from any dot swap landings?** On a phone she has to scroll past the timeline to reach the library and the reports. In `3x6 441x2`, a swipe from the dot on beat 7, 300 pixels up and 25 to the right, gives `3x3 42x1 3x1 441x2`.
- **Should she be able to loop a pattern that comes after a drop?** In `3x6 51x2 3x4 441x2`, loop the half box. The note says "Looping beats 15 to 20, as far as the drop", but none of those beats is played. The stage stays on "Dropped on beat 8!".
- **Should a drag along the beat numbers scroll the timeline?** At 390 pixels wide, one from beat 2 of `3x24` stops at beat 10, even if she holds it at the edge. A phone has no keys I and O, so a longer loop has to be exactly one pattern.
- **Should holding Delete remove more than one pattern?** Held on beat 1 of `3x6 441x2 531x2 423x2`, it empties the track, though she only picked the first.
- **Should Undo leave another pattern picked?** In `3x6 441x2 531x2`, drag the cascade past the half box, and press Undo. Beat 7 stays picked, so Remove and the tempo now act on the half box.
- **Should each tab keep its own number of balls?** Choosing 4 balls in a second tab switches the first to 4 balls too, and ends the loop that she was practicing there.

### What I tried

All of it was on the built page, in Chromium.

- The figure, in frames of 10 ms, through 46 random routines and loops with 2 to 7 balls and own tempos. In mid-flight, all 642 throws were within 5 mm of where my own working of README.md's physics put them, and those that hit the ceiling were marked. A loop still drew quickly after an hour of simulated frames.
- The pitch and timing of the notes, through changes of tempo and ways back, by recording the page's calls to the browser's audio.
- The clock at 600 beats, which kept time with the processor slowed fourfold. Stepping both ways through a finish and a way back, and the timeline following the playhead.
- Moving patterns by mouse, keys and taps, with patterns wider than the window, and with Undo or another number of balls in mid-move.
- 8,400 random presses, moves and keys, with keys pressed during drags. None raised an error, and each reload showed the same routine and room.
- Sharing 600 patterns with own tempos to a fresh browser profile, blocked storage, typed patterns of 12 throws, and six window sizes from 320 pixels wide, none of which scrolled sideways.

I didn't use speakers, a screen reader, a real phone or another browser.
