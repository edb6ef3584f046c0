# Revolving Door Maze

This is a mathematical toy that runs in a browser. You draw rooms and corridors, and pour in a crowd
of walkers. Each room has a revolving door that sends its visitors down its exits in turn, so the
crowd divides evenly with nothing left to chance. Each room is colored by the way that its door
points, which makes a shifting quilt, and the whole tangle can be run backward. Mathematicians call
this a rotor-router.

## A first session

Run `stet run` in this folder, and open http://127.0.0.1:8080 in a browser that has WebGPU. You'll
see Rose window, with 100,000 walkers spreading over 1,025 rooms.

1. **Draw a maze.** Choose **Bare floor** from the list, and press **Pause**. Choose **Weave**, and
   click right on one of the floor's dots. You get a patch of three rooms by three, and the page
   says "0 walkers in 9 rooms".
2. **Pour.** Choose **Pour**, type 10 in the **Walkers** box, and click the middle room. The page
   says "10 walkers in 9 rooms".
3. **Read a room's counts.** Press **Step forward**, which is just right of Play, and point at the
   middle room. The sidebar shows that it has sent 3 east, 2 south, 2 west and 3 north, and that
   south is next.
4. **Rewind.** Press **Rewind** once. It takes back the step and the pour, and pauses at Step 0 with
   "0 walkers in 9 rooms". The page says "Press Rewind again to take back the drawing", but don't.
5. **Find a tour.** Choose **Lone walker**, click the middle room, and press **Play**. Within about
   ten seconds the page says "A tour of 24 steps", and draws it as a ribbon. That's once each way
   along each of the 12 corridors.

The list also has eight ready-made mazes to watch or draw on: four symmetric quilts, a labyrinth, a
whirlpool, Galton's board and a knot garden.

## What is proved, and what is only tested

A rule that's *proved* holds for every maze and every order of requests. One that's *only tested*
has been tried on examples. The three rules of the brief, SPEC.md, are all proved.

- **Doors are fair.** The counts sent down a room's exits never differ by more than one, and every
  walker that leaves is counted. Those are the counts that the page is given for that room.
- **Rewinding is exact.** At any time that you go back to, every door, count and walker is just as
  it was, and the same goes for playing forward again.
- **A tour is real.** If the page is told of a tour of *n* steps, there's just one walker, and after
  *n* more steps it and every door are as they are now. A walker in a dead end has none.

It's also proved that nothing panics in a step, an edit, a frame of a jump or a rewind, reading or
replaying any file, or working out the page's figures, unless memory runs out or a count overflows,
which would take years. That isn't proved of the rest, such as saving, the scissors, the buttons for
time, moving the view, building a starting maze or drawing the picture.

The proofs are about the maze, its past, and what each request does to them. It's only tested that
the page passes on each click, key and typed number, keeps the clock going, and shows the result in
its text and its picture. The picture has only been drawn by Chromium's software GPU.

The other rules follow, by subject. Each is given once, as proved or as only tested.

### Walkers and edits

An *edit* is a change that you make to the maze. A *drawing edit* is one that changes a room, as
Draw, One way, Weave, Erase and Turn door do.

These are proved:

- In a step, the walkers go in order. Each leaves by the exit that its room's door points at, and
  the door moves on to the next. A walker in a room with no exits stays.
- Steps, drawing and erasing never change the number of walkers. Every walker is in a room of the
  maze, and every corridor leads to another one.
- A room keeps its door and its counts unless it gains or loses an exit, or its own door is turned
  by hand. Only the rooms that an edit is aimed at can change, and those that led to an erased one.
- Opening or closing a corridor between two rooms adds or removes just those exits. Each door keeps
  pointing at the same one, or at the next if that was closed. Turning moves a door one notch.
- Drawing or weaving new rooms takes no corridor from the old ones, and turns none of their doors.
- Erasing takes away one room and its corridors, and moves its walkers to the nearest.

These are only tested:

- Corridors go one way or both, and a room's exits are in their order round it. Where new rooms are
  made, what they're joined to and how far apart places are is compared with a plain model, as is
  every kind of edit. The tests also check which edits each tool's stroke or click makes.
- A room whose exits change, or whose door is turned by hand, starts its counts again. It's dim
  until someone goes through.
- The last room can't be erased until its walkers have gone. A stroke that leaves the floor draws
  along its edge.
- A long stroke over a large maze is spread over several frames, and does just what it would all at
  once. Moving the view, the colors, the speed, Play and Pause are heard meanwhile. The clock and
  the other controls wait for it, and those include Save and Copy link.
- Pouring, releasing and removing walkers aren't drawing edits.
- The ready-made quilts stay symmetric, and Galton's board makes its bell curve.

### Pouring

These are proved:

- A click with Pour adds just the number in the Walkers box, or as many as there's room for. It's
  one edit, which changes no room, and with no number it does nothing. This leaves out a click while
  a save is opening, or one that raises the question about forgetting.
- Text is never read as the wrong number. The number stays until you change it, whatever the tool,
  and goes back to 10,000 when a maze or a save is opened.

These are only tested:

- The box takes a whole number from 1 to 200,000, in digits, with or without commas between the
  thousands, and all of those are tried. Spaces at either end don't matter. It takes 007 as 7, but
  refuses 0,007, which could be meant as a fraction.
- While it holds anything else, the hint says so, even if the maze is full too.
- The three sizes beside it fill it in, and the next pour uses it with no need for Enter. Typing
  isn't an edit, and sets off no shortcut.
- Each crowd has its own color. Pouring 1 into a maze that has no walkers releases a lone walker.

### A lone walker

It's proved that a ribbon begins as a list of every way that the walker will ever go through a room,
each just once, and no others. There's no ribbon to draw until that list is complete.

These are only tested:

- A tour is found, and is the shortest. That's compared with a search that remembers everything. Any
  edit starts the search again.
- A lone walker speeds up by itself until its tour is found, unless you pick a speed.
- The ribbon appears, and its curves follow the tour in order, with no loose ends. A tour of over
  100,000 steps takes several frames to follow, so its ribbon comes after its news.

### Time

You can rewind, step or drag the slider all the way back to the start, which takes back edits too.
A move along the slider is a *jump*, and may take several frames. The *scissors*, beside the slider,
forget what was rewound.

These are proved:

- Each notch of the slider is one step or one edit, and playing after a rewind makes the same edits
  again.
- Only opening a maze forgets the past. What was rewound is kept too, until you open a maze, make an
  edit, use the scissors or answer Forget.
- Rewind heads for the moment just after the latest drawing edit. If it's already there, or there's
  no such edit, it heads for the start. During a jump, that's judged from where the jump arrives. It
  doesn't overshoot or pause early, and pressing it again on the way changes nothing.
- Each frame of a jump either gets there or leaves less to do. Play, Pause, Rewind, the step buttons
  and the scissors don't call it off.
- No edit is made, and no question about forgetting is raised, while a press of a step button has
  still to take effect. Its steps end only where they were heading, or where nobody can move, unless
  you use another control for time or open a maze.

These are only tested:

- Every press of a step button counts, even during a jump. If an edit or the scissors is waiting for
  those steps, they're hurried, whatever the speed. It's then carried out just as if you had waited,
  and a click lands on the part of the floor that it was aimed at.
- At any other time during a jump, an edit is made to the maze that's still in view. The scissors
  are disabled during a jump.
- The slider and the step buttons cross any edit. Holding R isn't a second press of Rewind.
- A jump arrives soon, though the proof would allow one event a frame, and a rewind keeps moving
  until it gets there. Both are tried on runs that have outgrown the checkpoints (see The code).
- The clock stops while there are no walkers, or all of them are in dead ends.
- Each maze opens paused for someone whose system asks for less motion.

### Questions

The page asks about *forgetting* rewound drawing, and about throwing away *unsaved* drawing.

These are proved:

- You're asked before ten or more rewound drawing edits are forgotten at once, unless you're opening
  a maze. You're never asked about fewer.
- Whatever raised it isn't carried out, whatever the answer. Any jump ends, and the clock stands
  still until you answer. Keep forgets nothing, and Forget drops everything after the moment in
  view. Opening a save answers it with Keep.
- Any edit that you make to a room is noted as unsaved, until you press Save or open another maze.

These are only tested:

- The question about forgetting shows the true number. It ends any stroke, and shortcuts do nothing
  until it's answered. With nine or fewer, the edit goes ahead.
- The page asks about unsaved drawing before it's closed, reloaded or given another maze or a save.
  Playing saved edits again isn't unsaved drawing, and copying a link isn't saving.

### Saves

**Save** downloads the maze, and **Copy link** puts the same in an address. To bring it back, choose
the file with **Open**, drop it on the page, or follow the link.

These are proved:

- A save names the starting maze, and has every edit at its time, even those that are rewound. It
  has the slider's time and end, and your choices under Colors, but not the view, the tool or the
  speed. During a jump it takes the time where that arrives.
- Its file and its link read back as they were written. A link is never over 8,000 characters.
- If a save opens, it has just those edits and colors, and is paused at that time with that end. The
  same starting maze, with the same edits at the same times, always has the same past. That the
  starting maze is the same is checked on every opening, by a fingerprint.
- Saving and copying don't change the maze, its past or the slider, and don't stop the clock.
- While a save is opening, your maze stands still and can't be edited, until that or another maze
  takes over. So a save that's refused, declined or canceled costs you nothing of it.
- Each frame of opening ends, whatever the file holds.

These are only tested:

- A save that the page made opens again, if it's within the limits below. Its file has a name such
  as `bare-floor-step-20.maze`.
- Any starting maze fits in a link with 200 Draw edits and ten pours. If it won't fit, save a file.
  If the browser won't copy, the page shows the link for you to select.
- A file is refused whole if it's damaged, incomplete or not a save, and every cut and changed byte
  of a sample is tried. It's also refused if it's from a version with other rules or starting mazes,
  or has what the page could never do: a step when nobody can move, or a pour or a weave that no
  tool makes. It's played right through before any question, so a bad one never asks.
- If opening takes over half a second, the page shows how far it has got, with Cancel. Meanwhile the
  present maze is paused, and you can move the view, change the colors, and save it. Choosing
  anything else to open abandons the first, even if that's then refused or declined.
- If a save is refused or declined, a clock that was running goes on. Cancel leaves it paused.
- The address has the link of the maze that's in view. So a link stays there until another maze is
  opened, and one that's refused, declined or canceled is taken out.

### A room's counts

It's proved that only a finger, a click, a drag or a key on the maze changes which room is *chosen*,
or opening a maze. The clock, the window, the tool and the other controls never do. Unless a mouse
or the keys are aiming at the maze, any counts are of a room that stands just where the chosen one
did.

These are only tested:

- A mouse shows the room that's under it, with the number of its walkers and an arrow for each
  count. The chosen room shows whenever the mouse is off the maze.
- A finger chooses the room that it touches or draws. A mouse chooses one by a click with Look, and
  lets it go by a click on bare floor with Look.
- Up to 16 counts are in sight at once. To scroll through more, choose the room.
- The chosen room's counts show for as long as it exists, and otherwise none do. A room that's made
  after it was erased is another room, even in the very same place.

### The page

These are only tested:

- You drag to move the view, and scroll or pinch to zoom.
- Keys do what a mouse does, once you Tab to the maze. The arrows move, + and - zoom, Enter uses the
  tool on the middle of the view, and the arrows drag it while Shift is held.
- The key above the maze says what the rooms' colors mean, and is always in sight. It has two colors
  for "round", and which is clockwise depends on the way that a room's door turns.
- The picture keeps up with edits, rewinds and jumps. But a busy door turns far too fast to see, so
  the picture shows where it was at most about twice a second. The counts are always current.
- From 640 by 320 up, the maze is at least 300 by 150, and the controls for time are in sight. Every
  control and count can be reached, though the sidebar may have to be scrolled. That's tried in up
  to 36 windows. No control lies over the maze.
- On a phone, upright or on its side, a passing message lies over the maze and covers no control.
  While a question is open, in any window, messages go below it instead, with any refusal first.
- If the GPU goes, the clock waits for it to come back. Every question still takes its answers, and
  Save and Copy link still work. Of that, it's proved just that no request which could answer the
  question about forgetting, or save, is marked as needing a GPU.

## Limits

- **A maze holds up to 4,000 rooms and 200,000 walkers.**
- **Nothing is kept unless you save it.** A phone's browser may close the page without asking.
  Pressing Save counts as saving, even if the browser refuses the download.
- **Nine rewound drawing edits go with no question,** however large they are.
- **A save is refused if it's over 8 MB, or its maze ever has over 64,000 exits,** since a forged one
  could otherwise use up the memory. That's about 350,000 Draw edits, or 16 exits for every room of
  a full maze. Save warns of the first. It doesn't warn of the second, and that save is called
  damaged.
- **Opening plays the whole past again,** so Rose window at step 5,000 takes about 15 seconds. A save
  with 200,000 separate pours of one takes five minutes, and about 600 MB.
- **A very long rewind halts on the way.** After ten minutes of 100,000 walkers at top speed, it
  halts for up to 3.5 seconds at a time, and a jump takes up to a second.
- **How long a frame takes is only measured.** The longest was about a fifth of a second in a
  stroke, and a quarter in an opening. But with a forged maze near 64,000 exits, one run paused for
  0.6 seconds, with 640 MB in use.
- **One-way corridors can make a tour too long to wait for.** Whirlpool's lone walker had no tour
  after 935,000 steps.
- **A release drops the speed that was picked,** and so does pouring 1 into a maze with no walkers.
- **The smallest window is 640 by 320,** unless it's tall, as an upright phone is. One that's
  narrower and short, such as 568 by 320, has no room for the maze, and there a message has to cover
  controls. At 320 by 568 with Pour, the maze is under 90 pixels high.
- **On an upright phone the counts hide rooms,** and a tap on a list of 16 or fewer uses the tool on
  a room behind it.
- **Shift+R or Shift+P opens another maze** while the list of mazes has the focus.

## The code

    stet test --scripts                  # runs the tests, which takes a quarter of an hour
    stet prove                           # proves the claims
    stet build && slow/long_strokes.py   # times the longest strokes in Chromium
    stet build && slow/long_openings.py  # and the heaviest saves

| In site/src | |
|-|-|
| rules/ | The maze, the tours and the timeline, all in whole numbers. Start with room.stet. |
| request.stet | Every request, with what it waits for and when it's dropped. |
| inbox.stet | Gives the world as many requests as there's time for in a frame. |
| world.stet | Obeys them, by way of player, pen, speed and viewport. |
| world/ | What's claimed of every request, in claims.stet, and the world's tests. |
| aim.stet, room_name.stet | Which room is chosen, and finding it again at any time. |
| effort.stet | How much work a frame may do, and what each piece costs. |
| save.stet, opening.stet | What's in a file or a link, and playing it again. saved/ records its layout. |
| scenes/ | The ready-made mazes. |
| picture/ | The shaders. picture.stet draws them in order. |
| page/ | The controls, the pointer and the keys, and in stage.stet the loop that runs each frame. |
| browsing.tests, world.tests, forging.tests | The tests' helpers, for the page, a world and saves. |

Claims stand beside the code that they're about, and most are in rules/. The plain model is in
rules/model.tests.

A step can't be undone from the maze alone, since different crowds can lead to the same one. So a
rewind works the past out again from a checkpoint. At most 96 are kept, however long it runs. More
aren't worth their memory, since at 200,000 walkers the page already holds about 150 MB.

The page uses Stet's look, icons, dialog, menus, tooltips, shortcuts, toasts, extra/gestures, and the
button and drop zone of uploads. It leaves uploads' list, since nothing is sent anywhere. It leaves
extra/zoomable, which is for a picture with edges, and this floor has none in sight. It leaves
extra/data_table, since a room's counts are a short list with nothing to sort. News of a tour isn't
a toast, since it has to stay for just as long as it's true.
