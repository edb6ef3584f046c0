# Reviews

## 2027-01-08, of 7946faf

One small bug was found, in the layout on phones. No wrong count, wrong tour or panic was found.

### What was tried

All of it was on the built page in Chromium, with a software GPU. Phones were emulated.

- About 1,000 random strokes, pours, steps, rewinds, jumps and cuts, by mouse and keys. At 48 points
  the maze was saved, and replayed by a model written for this review. The page agreed with it on
  every total, on the counts and doors of 340 rooms, and on two tours. Each session's last save
  opened, and saved again as the same bytes.
- The Walkers box with 21 odd texts, by touch and by keys, and Pascal's triangle in Cascade.
- A lone walker in six of the ready-made mazes, saved and opened again, and in a grid of 4,000 rooms.
- Files that were empty, cut short, doubled or a folder, and one file twice. Links that were bad,
  declined or followed while a question was open. Back, Forward, reload, and Save during an opening.
- Pinching with a tool chosen, shortcuts once the focused button is disabled, and eleven sizes of
  window.

### Bugs

1. **On a phone, a message covers both answers to a question.**
   - *Input:* On a touch screen of 390 by 664, choose Bare floor and draw some rooms. Press Copy
     link, and within five seconds press Start over.
   - *Right answer:* Cancel and Throw away are clear of the message. README.md and the ticket both
     say that on a phone a passing message covers no control.
   - *What it did:* "Link copied." lay over four fifths of both buttons and hid their labels, until
     it timed out. A tap on the middle of Cancel did nothing. The strip of Throw away below the
     message was left showing, with no label.
   - *Also seen:* At 375 by 667 it covers just over half of those buttons, and of Keep and Forget. At
     360 by 640 and 844 by 390 it covers about a quarter. At 390 by 844 one message is clear of
     them, but after Copy link is pressed twice, two fifths are covered.

### For the owner to decide

README.md names or allows each of these, so they aren't counted as bugs. Each was tried.

1. **Up to nine rewound drawing edits go with no question, however large they are.** Nine clicks
   with Weave made 81 rooms. After Rewind, one click with Draw lost them all for good.
2. **Pressing Save counts as saving, even if no file arrives.** With the browser refusing downloads,
   Save wrote nothing, and a reload then lost the drawing with no question.
3. **A laptop that's zoomed in has no room for the maze.** README.md says this only of a small phone
   on its side. But at 683 by 330, which is about a 1366 by 768 laptop at 200%, the maze is 0 pixels
   high, and at 640 by 360 it's 9. On a phone at 667 by 375 with Pour chosen, the time slider is off
   the screen too. The page doesn't scroll.
4. **A long run is slow to open.** Rose window at step 36,000, which is ten minutes at top speed,
   took two minutes.
5. **A maze with over 64,000 exits is called damaged.** A sound file with about 72,000 was refused
   after 21 seconds, with "That isn't a saved maze, or it's damaged." Save gives no warning of this
   limit. The file was written by a script, since drawing so many would take very long.
6. **Whirlpool's lone walker may never be seen to settle.** It had no tour after 558,000 steps, where
   five other ready-made mazes had theirs within 31,000. The page says only that it's wandering.
7. **Pouring 1 into a maze with no walkers drops the speed that was picked,** as a release does.
   "1 step in 4 seconds" became "4 steps a second". A speed only holds if it's picked afterward.

## 2027-01-08, of 6b37f69

This looked where the review above didn't: the picture, the GPU, a room's counts on the screen, and
controls that are interrupted. Three small bugs were found. No wrong step, wrong tour or panic was.
The code hasn't changed since that review, so its bug is still open.

### What was tried

All of it was on the built page in Chromium, with a software GPU. Phones were emulated.

- The picture at seven moments of a run with pours, erasing and a lone walker. It was the same
  whether reached by a save, a jump, steps forward or steps back. Also a tour in the floor's corner.
- Crashing the GPU once and twice, and starting with none.
- Several thousand random actions, mostly with no wait between them: up to three fingers, keys in
  the middle of a stroke, wild zooms, resizing, and opening files. At 18 points the maze was saved,
  opened and saved again, as the same bytes.
- A drag that ends off the maze or under a question. The time slider dragged there and back,
  canceled, disabled on the way, and worked by keys over 3,000,000 steps.
- Dropping two files, and dropping on the Walkers box, the help and a question. A refused clipboard,
  an address with a query, odd text after the #, and leaving the page and coming back.
- A room's counts on laptops, a tablet and phones.

### Bugs

1. **On a small laptop, a room's counts are cut off, and the mouse can't scroll to them.**
   - *Input:* In a window of 1366 by 657, which is about what a 1366 by 768 laptop leaves, open the
     page and point at the middle room. Scroll the sidebar down, and point at the room again.
   - *Right answer:* All 16 counts can be read, at least after scrolling. README.md says "point at
     a room to see its counts", and they're how a person sees that a door is fair.
   - *What it did:* It showed 4 of the 16, and 4 of the 5 for an ordinary room nearby. A scrollbar
     appeared, but it and the counts went as soon as the pointer left the maze to use it.
   - *Also seen:* At 1280 by 585, no count was in sight for any of six rooms. Scrolling first, or
     choosing Look, brought in only two for each. At 1536 by 730 the middle room showed 10 of 16.
     Aiming at the room by keys, with the mouse on the sidebar, does let it scroll.
2. **If the GPU goes while the page is asking about rewound edits, the question can't be answered,
   and the drawing can't be saved.**
   - *Input:* On Bare floor, draw 13 rooms, press Rewind, and click the floor, which brings "Forget
     the 13 drawing edits that were rewound?" Crash the GPU twice, seven seconds apart, by DevTools'
     `Browser.crashGpuProcess`. The page says "This page needs WebGPU." Press Keep, and then Save.
   - *Right answer:* Keep closes the question, and Save downloads the drawing. With no question open,
     Save does work after the same two crashes, and the tests promise it "even once the GPU has gone".
   - *What it did:* Keep, Forget, Escape and a click outside all left the question open, and Save
     couldn't be reached by mouse or Tab. That lasted until Chromium gave the GPU back, about two
     minutes later. Someone who reloads to get out of it loses the drawing.
3. **On a touch screen, the counts change to other rooms' without another touch.**
   - *Input:* At 390 by 664, open Rose window and pause at once. With Look, tap a room about 50
     pixels right of the middle. Press Play, and watch its counts.
   - *Right answer:* They stay that room's, and only go up, since it isn't edited. The note in
     page/pointer.stet says that the room which a finger last touched stays chosen.
   - *What it did:* As the view pulled back, it showed one room after another. "Sent so far" went
     from about 3,899 down each of four exits at step 5, to 2,118 down each of five at step 9, and
     791 at step 29.
   - *Also seen:* At 360 by 640, tapping the middle room with Look and then choosing Pour showed the
     counts of a room with four exits, in place of its 16.

### For the owner to decide

These could be deliberate, so they aren't counted as bugs.

1. **On a phone, the counts hide rooms, and a tap on them goes through.** At 390 by 664 in Cascade,
   they hide over half of the bottom row, which the caption says to point at. In Rose window with
   Pour chosen, a tap on the counts poured 10,000 walkers into a room behind them.
2. **A small pour can't be seen until it moves.** With the clock paused, 7 or 100 walkers poured into
   the middle of three rooms are hidden under its door, and the room looks empty.
3. **Shift+R or Shift+P just after choosing a maze opens another.** The list still has the focus, so
   it picks Rose window or Penrose, and the run is lost. The help shows those keys as capitals.
   Without Shift, they work as shortcuts.
4. **Jumps in a long run took longer here than README.md says.** In Rose window with 36,000 steps,
   the slowest of 40 took 2.2 seconds, against "up to a second". A rewind halted for 4.4 seconds,
   against 3.5. That may only be this machine.
