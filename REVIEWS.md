# Reviews

## 2027-01-08, at 7e14cde

I found three bugs, all in the controls, and broke no proved rule. Routines are written as in a shared address, and have 3 balls and the default room.

### Bugs, worst first

1. **Where two balls land together, dragging the lower dot can move the other ball.**
   - Input: open `3x6 51x2`. Beat 9 has two dots, beat 6's on the line and beat 8's red one above it. With a mouse, press the middle of the lower dot, or anywhere in its top half, and drag it onto the dot on beat 8.
   - Right: `3x4 42x1 51x2`, since the dot that she drags is the landing that swaps. Pressing its bottom half gives that.
   - Seen: `3x4 4x1 3x1 50x1 51x1`. Beat 6's throw is unchanged, beat 8's becomes a 0, and she now drops on beat 6, in a cascade that worked. Picking beat 6 first doesn't help.
2. **One drag of a pattern's tempo can take two Undos.**
   - Input: in `3x6 441x2`, pick beat 7. With a mouse, press the middle of the pattern's tempo slider, beside its knob, and drag to the right end. Press Undo.
   - Right: `3x6 441x2`. README.md says "A change of tempo is one step for Undo, however long the drag".
   - Seen: `3x6 441x2@260`, which is the tempo where she pressed, and it's saved. A second Undo takes that away. It's one step if she starts on the knob, uses a finger, or the slider already has the focus.
3. **On a touch screen, a typed tempo is lost if she next touches another pattern's dot.**
   - Input: in `3x6 441x2`, tap beat 7, tap the pattern's tempo field and type 180. Then tap the dot on beat 4, where beat 1 lands. This was in Chromium's touch emulation, at 390 × 800.
   - Right: `3x6 441x2@180`, as when she taps a number or a pattern, or clicks that same dot with a mouse.
   - Seen: `3x6 441x2`, with no message.

### For the owner to decide

These are gaps that README.md or a claim names. I saw each on the page.

- **Should slowing one pattern use up another's 10 cm?** In `531x2 3x4`, "Slow Tower to 217" leaves its 5 with 11 cm. Then "Slow Cascade to 178" leaves it less than 1 cm, and the report is still green. This is README.md's open question, but here the margin was one that she had just asked for.
- **Should the offer to slow down heed her loop?** In `3x4 531x2`, loop beats 1 to 10, pick beat 1 and take "Slow Cascade to 120". Beat 8 now hits in the loop. The loop's note says so, while the report says "It fits under the ceiling".
- **Should a link be suggested if it makes an earlier throw hit?** `4_51x2 3x1@180 441x2` has 7 cm to spare. After "Link with 2", beat 4 reaches 2.45 m. She's only warned once she has taken it.
- **Should a swap be allowed to make her drop sooner?** Help says that a swap "never spoils the timing", but that only holds for an accepted routine. In `3x6 51x2`, pick beat 8 and swap with an earlier landing: the drop moves from beat 8 to beat 6.
- **Should a link be suggested if there's no room for its beats?** `3x594 51x3` is offered "Link with 4", which is then refused for passing 600. In `3x594 60x3@200` she's first offered a faster tempo, for a link that's refused too.
- **Should she be told of a damaged save?** With one routine damaged by hand, her sound 3-ball routine gave way to the starter, and no message said why. That it isn't repaired is already settled.

### What I tried

All of it was on the built page, in Chromium, with mouse, key and touch events.

- The offers in the ticket's seven cases, and the layout on a laptop and a phone.
- About 5,300 random steps with 2 to 5 balls, own tempos and random rooms, beside a model that I wrote with exact fractions. The first fault, the marked hits, the offer to slow down, the length of links and ways back, the loop's note, Undo and Redo all agreed. None of about 1,250 offers of a tempo or kneeling made a new hit in the routine.
- Double clicks, keys while a field or Help has the focus, leaving a typed tempo by other controls, dragging on a scrolled timeline, odd typed patterns and odd addresses.
- Replacing her routine while another tab edits it, and getting it back after a reload. Going Back to a cached page, and full storage. Nothing was lost without a warning.
- Routines of 600 beats, with up to 399 gaps. They opened in under half a second, but for 7 balls and 300 contrived gaps, which took 3 s.

I didn't listen to the sound, check the figure's motion, or use a real phone.
