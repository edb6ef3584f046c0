# Reviews

## 2027-01-08, of 7946faf

One small bug was found, in the layout on phones. No wrong count, wrong tour or panic was found.

### What was tried

All of it was on the built page in Chromium, with a software GPU. Phones were emulated.

- About 1,000 random strokes, pours, steps, rewinds, jumps and cuts, by mouse and keys. At 48 points
  the maze was saved, and replayed by a model written for this review. The page agreed with it on
  every total, on the counts and doors of 340 rooms, and on two tours. Each session's last save
  opened, and saved again as the same bytes.
- The Walkers box with 21 odd texts, by touch and by keys, and Pascal's triangle in Cascade.
- A lone walker in six of the ready-made mazes, saved and opened again, and in a grid of 4,000 rooms.
- Files that were empty, cut short, doubled or a folder, and one file twice. Links that were bad,
  declined or followed while a question was open. Back, Forward, reload, and Save during an opening.
- Pinching with a tool chosen, shortcuts once the focused button is disabled, and eleven sizes of
  window.

### Bugs

1. **On a phone, a message covers both answers to a question.**
   - *Input:* On a touch screen of 390 by 664, choose Bare floor and draw some rooms. Press Copy
     link, and within five seconds press Start over.
   - *Right answer:* Cancel and Throw away are clear of the message. README.md and the ticket both
     say that on a phone a passing message covers no control.
   - *What it did:* "Link copied." lay over four fifths of both buttons and hid their labels, until
     it timed out. A tap on the middle of Cancel did nothing. The strip of Throw away below the
     message was left showing, with no label.
   - *Also seen:* At 375 by 667 it covers just over half of those buttons, and of Keep and Forget. At
     360 by 640 and 844 by 390 it covers about a quarter. At 390 by 844 one message is clear of
     them, but after Copy link is pressed twice, two fifths are covered.

### For the owner to decide

README.md names or allows each of these, so they aren't counted as bugs. Each was tried.

1. **Up to nine rewound drawing edits go with no question, however large they are.** Nine clicks
   with Weave made 81 rooms. After Rewind, one click with Draw lost them all for good.
2. **Pressing Save counts as saving, even if no file arrives.** With the browser refusing downloads,
   Save wrote nothing, and a reload then lost the drawing with no question.
3. **A laptop that's zoomed in has no room for the maze.** README.md says this only of a small phone
   on its side. But at 683 by 330, which is about a 1366 by 768 laptop at 200%, the maze is 0 pixels
   high, and at 640 by 360 it's 9. On a phone at 667 by 375 with Pour chosen, the time slider is off
   the screen too. The page doesn't scroll.
4. **A long run is slow to open.** Rose window at step 36,000, which is ten minutes at top speed,
   took two minutes.
5. **A maze with over 64,000 exits is called damaged.** A sound file with about 72,000 was refused
   after 21 seconds, with "That isn't a saved maze, or it's damaged." Save gives no warning of this
   limit. The file was written by a script, since drawing so many would take very long.
6. **Whirlpool's lone walker may never be seen to settle.** It had no tour after 558,000 steps, where
   five other ready-made mazes had theirs within 31,000. The page says only that it's wandering.
7. **Pouring 1 into a maze with no walkers drops the speed that was picked,** as a release does.
   "1 step in 4 seconds" became "4 steps a second". A speed only holds if it's picked afterward.
