# Revolving Door Maze

A hundred thousand walkers cross a maze whose doors turn one notch for each visitor. Each room is
colored by the way that its door points, so the crowd leaves a shifting quilt behind it. Nothing is
left to chance, and the whole tangle can be run backward. Mathematicians call this a rotor-router.

    stet run     # serves it at http://127.0.0.1:8080, for a browser that has WebGPU
    stet test    # runs the tests
    stet prove   # proves the claims
    stet build && slow/long_strokes.py   # times the longest strokes in Chromium
    stet build && slow/long_openings.py  # and the heaviest saves

- **Watch** one of eight mazes: four symmetric quilts, a labyrinth, a whirlpool, Galton's board and
  a knot garden. Drag to move, scroll or pinch to zoom, and point at a room to see its counts.
  The key above the maze says what the colors mean.
- **Draw** rooms and corridors, which can go one way or both, on any of those or on a bare floor.
  Weave a grid, erase, or turn a door by hand.
- **Pour** in more crowds, each with a color. Type how many in the **Walkers** box, or press one of
  the three sizes to fill it in.
- **Release a lone walker,** or pour 1 into a maze that has none. When it settles into a tour,
  that's announced and drawn as a ribbon.
- **Rewind,** step or scrub, all the way back to the start. That takes back edits too, so Rewind
  pauses just short of the latest *drawing edit*, which is any that changes a room. Pressed there,
  it runs to the start. The page asks before an edit or the scissors forgets ten or more of them.
- **Save** downloads the maze with its whole past, and **Copy link** puts the same in an address.
  To bring it back, choose the file with **Open**, drop it on the page, or follow the link.
- **With no mouse,** Tab to the maze. The arrows move, + and - zoom, Enter uses the tool on the
  middle of the view, and the arrows drag it while Shift is held.

## A room's counts

- **A mouse shows the room that's under it.** Up to 16 counts are in sight at once. To scroll
  through more, click the room with Look. That chooses it, and its counts show whenever the mouse is
  off the maze. A click on bare floor with Look lets it go.
- **A finger chooses the room that it touches,** or that it draws. That stays chosen until you touch
  the maze again or open another, however the view, the tool, the window or the time changes.
- **While the chosen room doesn't exist, no counts show.** A room that's made after it was erased is
  another room, even in the very same place.

## The Walkers box

- **It takes a whole number from 1 to 200,000,** in digits, with or without commas between the
  thousands. Spaces at either end don't matter. While it holds anything else, the hint says so, and
  a click pours nobody.
- **The next pour uses it,** with no need for Enter, and adds just that many, or as many as there's
  room for. Typing isn't an edit, and sets off no shortcut.
- **It stays when you change tools,** and goes back to 10,000 when a maze or a save is opened.

## Saves

- **A save** has the maze that you began from, every edit at its time, the slider's time and end,
  and your choices under Colors. That includes whatever is rewound, but not the view, the tool or
  the speed. Its file has a name such as `bare-floor-step-20.maze`.
- **Saving and copying** don't change the maze or stop the clock. During a jump they take the time
  where it arrives, and during a long stroke they wait for its end. If the browser won't copy, the
  page shows the link for you to select.
- **A save opens exactly,** paused at the saved time. If that takes over half a second, the page
  shows how far it has got, with Cancel. Until then your maze stays, paused, and can't be edited.
  Opening something else abandons it. A link stays in the address until another maze is opened.
- **A bad save is refused whole,** with no question, if it's damaged, incomplete, not a save, or
  one that this version can't bring back exactly. A save that's refused, declined or canceled costs
  you nothing of the maze that you had.
- **The page asks about unsaved drawing** before it's closed, reloaded or given another maze or a
  save. That's a drawing edit that you've made since you last pressed Save or opened a maze. Playing
  saved edits again doesn't count, and copying a link isn't saving.
- **If the GPU goes,** the clock waits for it to come back. Every question still takes its answers,
  and Save and Copy link still work.

## Limits

- **Nothing is kept unless you save it.** A phone's browser may close the page without asking.
- **A link has at most 8,000 characters,** which is enough for any starting maze with 200 Draw edits
  and ten pours. Beyond that, save a file.
- **Opening plays the whole past again,** so Rose window at step 5,000 takes about 15 seconds.
  A save with 200,000 separate pours of one takes five minutes, and about 600 MB.
- **A save is refused if it's over 8 MB, or its maze ever has over 64,000 exits,** since a forged one
  could otherwise use up the memory. That's about 350,000 Draw edits, or 16 exits for every room of
  a full maze. Save warns of the first, but not of the second. A save with too many exits is called
  damaged.
- **A very long rewind halts on the way,** since it has to replay from a checkpoint. After ten
  minutes of 100,000 walkers at top speed, it halts for up to 3.5 seconds at a time, and a jump
  takes up to a second. More checkpoints aren't worth their memory: at 200,000 walkers the page
  already holds about 150 MB.
- **The smallest window is 640 by 320.** From there up, the maze is at least 300 by 150, and the
  controls for time are in sight, though the sidebar may have to be scrolled. A narrower window has
  to be tall, as an upright phone is. One that's narrower and short, such as 568 by 320, has no room
  for the maze, and there a message has to cover controls.
- **A maze holds up to 4,000 rooms and 200,000 walkers.**
- **On an upright phone the counts hide rooms,** and a tap on a list of 16 or fewer uses the tool on
  a room behind it. At 320 by 568 with Pour, the maze is under 90 pixels high.
- **Shift+R or Shift+P opens another maze** while the list of mazes has the focus.
- **Nine rewound drawing edits go with no question,** however large they are.
- **Pressing Save counts as saving,** even if the browser refuses the download.
- **Whirlpool's lone walker had no tour after 935,000 steps.**
- **A release, or pouring 1 into a maze with no walkers, drops the speed that was picked.**

## The rules that are proved

The proofs are about the maze, its past, and what each request does to them. That the page passes on
every click and key, keeps the clock going and shows the result is only tested. Most of the claims
are in site/src/rules, and the rest in player.stet, world.stet, pen.stet, save.stet, opening.stet,
inspection.stet and picture/.

- **Doors deal in turn.** In a step, the walkers go in order. Each leaves by the exit that its
  room's door points at, and the door moves on to the next. A walker in a room with no exits stays.
  Each notch of the time slider is one such step, or one edit.
- **Doors are fair.** The counts sent down a room's exits never differ by more than one, and every
  walker that leaves is counted. Those are the counts that the page is given for that room.
- **A chosen room stays chosen.** Only a finger, a click, a drag or a key on the maze changes which
  it is, or opening a maze. The clock, the window and the other controls never do. Unless a mouse or
  the keys are aiming at the maze, any counts are of a room that stands just where the chosen one
  did. That they show while it exists, and not for another room in its place, is only tested.
- **An edit leaves the rest alone.** A room keeps its door and its counts unless it gains or loses
  an exit, or its own door is turned by hand. Only the rooms that an edit is aimed at can change,
  and those that led to an erased one.
- **An edit does its job.** Opening or closing a corridor between two rooms adds or removes just
  those exits, and each door keeps pointing at the same one, or at the next if that was closed.
  Drawing or weaving new rooms takes no corridor from the old ones, and turns none of their doors.
  Turning moves a door one notch. Erasing takes away one room and its corridors, and moves its
  walkers to the nearest. A pour adds as many as there's room for, and changes no room.
- **A click with Pour adds just the number in the Walkers box,** or as many as there's room for.
  It's one edit, and with no number it does nothing. Text is never read as the wrong number, and the
  number stays until you change it or open a maze. This leaves out a click while a save is opening,
  or one that's stopped by the question about forgetting, below. That the box passes on what it
  holds is only tested.
- **Nobody is lost.** Steps, drawing and erasing never change the number of walkers. Every walker
  is in a room of the maze, and every corridor leads to another one.
- **Rewinding is exact.** At any time that's gone back to, every door, count and walker is just as
  it was, and the same goes for playing forward again.
- **The past is kept.** Only opening a maze forgets it. What was rewound is kept too, until you open
  a maze, make an edit, use the scissors or answer Forget.
- **Unsaved drawing is noticed.** Any edit that you make to a room counts, until you press Save or
  open another maze.
- **You're asked before ten or more rewound drawing edits are forgotten at once,** unless you're
  opening a maze. You're never asked about fewer. Whatever raised the question isn't carried out,
  and the clock stands still until you answer. Keep forgets nothing, and Forget drops everything
  after the moment in view.
- **Rewind stops short of a drawing.** It heads for the moment just after the latest drawing edit.
  If it's already there, or there's no such edit, it heads for the start. It doesn't overshoot or
  pause early, and pressing it again on the way changes nothing.
- **No edit loses a press of a step button.** No edit is made, and no question about forgetting is
  raised, while a press has still to take effect. Its steps end only where they were heading, or
  where nobody can move, unless you use another control for time or open a maze. That the edit is
  then made, just as if you had waited, is only tested.
- **A jump along the slider arrives.** Each frame of it either gets there or leaves less to do. Play,
  Pause, Rewind, the step buttons and the scissors don't call it off.
- **Nothing panics in a step, an edit, a frame of a jump or a rewind, or the replay of any file,**
  unless memory runs out or a count overflows, which would take years. Nor does reading a file, or
  working out the figures for the page. This isn't proved of the rest, such as saving, the scissors,
  pressing the buttons for time, moving the view, building a starting maze or drawing the picture.
- **A tour is real.** If the page is told of a tour of *n* steps, there's just one walker, and after
  *n* more steps it and every door are as they are now. A walker in a dead end has none.
- **A ribbon is made from the whole tour.** It begins as a list of every way that the walker will
  ever go through a room, each just once, and no others. There's no ribbon to draw until that list
  is complete. The drawing itself is only tested.
- **A save has the whole past.** It names the starting maze, and has every edit at its time, the
  slider's time and end, and the colors. Its file and its link read back as they were written, and
  a link is never over 8,000 characters. That it will open again is only tested, and it won't if
  it's over 8 MB or 64,000 exits.
- **If a save opens, it's exact.** It has just those edits and colors, and is paused at that time
  with that end. The same starting maze, with the same edits at the same times, always has the same
  past. That the starting maze is the same is checked on every opening, by a fingerprint.
- **Saving, or trying a save, costs nothing.** Neither changes the maze, its past, what was rewound
  or the slider. While a save is opening, nothing changes them until it or another maze takes over.
  Each frame of its replay ends, whatever the file holds.

## What's only tested

- How soon a jump arrives, since the proof would allow one event a frame, and that a rewind keeps
  moving until it gets there. Both are tried on runs that have outgrown the 96 checkpoints.
- That pouring, releasing and removing walkers don't count as drawing, that the question has the
  true number, and that an edit goes ahead when there are nine or fewer.
- That a stroke that's spread over frames does what it would all at once. How long a frame takes is
  only measured, by slow/long_strokes.py, where the longest was about a fifth of a second.
- That a save which the page made is accepted and gets ready, and that a damaged or forged one is
  refused. Every cut and every changed byte of a sample is tried. How long a frame of opening takes
  is only measured, by slow/long_openings.py, where the longest was about a quarter of a second.
  But with a forged maze near 64,000 exits, one run paused for 0.6 seconds, with 640 MB in use.
- That 200 Draw edits and ten pours fit in a link, the file's name, what's in the address, and that
  the page asks before a save replaces unsaved drawing.
- That the Walkers box accepts every number from 1 to 200,000, which are all tried, and that it,
  the hint and the three sizes agree with what's poured. That typing sets off no shortcut, and that
  pouring 1 into a maze with no walkers is a release.
- That no control lies over the maze, or under a message on a phone, and that the key is in sight
  and has the rooms' own colors.
- That the maze has room, that every control and count can be reached, and that no message covers a
  question. Those are tried in up to 36 windows from 640 by 320 up.
- Where new rooms are made and what they're joined to, how far apart places are, and that the order
  of a room's exits is their order round it. rules/model.tests compares every kind of edit, and the
  steps between them, with a plain model.
- That a tour is found, and is the shortest, by comparison with a search that remembers everything.
- That the ribbon appears, and that its curves follow the tour in order, with no loose ends.
- Which edits a stroke makes, or a click with any tool but Pour. Which room is under the pointer,
  and that keys do what a mouse does. That a finger, or a click with Look, chooses the right room.
- How many walkers the page says that a room holds, and which arrow goes with each of its counts.
- That each button asks for the right thing, that every press of a step button counts, and that the
  page asks before it throws away what's been noted as drawing.
- That every question takes its answers with no GPU, and that Save then works. It's proved just that
  no request which could answer the question about forgetting, or save, is marked as needing one.
- That the picture keeps up with edits, rewinds and jumps.
- That the ready-made quilts stay symmetric, and that Galton's board makes its bell curve.
- All that's shown: the controls, the text, and the picture, in which site/src/app.tests looks for
  rooms, doors, corridors, crowds, the lone walker and the ribbon. It has only been drawn by
  Chromium's software GPU.

## Choices that the brief left open

- Editing a room means changing its exits or turning its door by hand. That starts its counts
  again, and it's dim until someone goes through. Erasing a room moves its walkers to the nearest,
  so the last room stays until they've gone. A stroke that leaves the floor draws along its edge.
- A step can't be undone from the maze alone, since different crowds can lead to the same one. So a
  rewind works the past out again from a checkpoint. At most 96 are kept, however long it runs.
- Playing after a rewind makes the same edits again. A new edit or the scissors forgets them. During
  a jump the scissors are disabled, and an edit is made to the maze that's still in view, unless a
  step button has been pressed.
- If that would forget ten or more drawing edits, it isn't carried out, whatever the answer. The
  clock pauses, any jump or stroke ends, and shortcuts do nothing until the question is answered.
- An edit, or the scissors, comes after any presses of the step buttons that came before it, even
  those made during a jump. Their steps are hurried, whatever the speed, and a click lands on the
  part of the floor that it was aimed at. Any question about forgetting is judged after them.
- Rewind is judged from where a jump arrives. Pressing it during a rewind, or holding R, changes
  nothing. The slider and the step buttons cross any edit.
- A long stroke over a large maze is spread over several frames, and does just what it would all at
  once. Moving the view, the colors, the speed, Play and Pause are heard meanwhile. The clock and
  the other controls wait for it.
- Any edit starts the search for a tour again. One-way corridors can make a tour too long to wait
  for. A lone walker speeds up by itself until its tour is found, unless you pick a speed.
- The clock stops while there are no walkers, or all of them are in dead ends.
- Each maze opens paused for someone whose system asks for less motion.
- A busy door turns far too fast to see, so the picture shows where it was at most about twice a
  second. The counts beside the maze are always current.
- Round has two colors in the key. Which is clockwise depends on the way that a room's door turns.
- A save is played right through before the question about unsaved drawing, so that a bad one never
  asks. If it's refused or declined, a clock that was running goes on. Cancel leaves it paused.
- A save is also refused if it has what the page could never do: a step when nobody can move, or a
  pour or a weave that no tool makes. So is one from a version with other rules or starting mazes.
- While a save is opening, you can move the view, change the colors, and save the present maze.
  Choosing anything else abandons it, even if that's then refused or declined. Opening a save
  answers any question about rewound edits with Keep.
- The address has the link of the maze that's in view, so a link that's refused, declined or
  canceled is taken out of it.
- The Walkers box takes 007 as 7, but refuses 0,007, which could be meant as a fraction. If the maze
  is full and the box is wrong too, the hint is about the box.
- On a phone, upright or on its side, a passing message lies over the maze and covers no control.
  While a question is open, in any window, messages go below it instead, with any refusal first.
- A tour of over 100,000 steps takes several frames to follow, so its ribbon comes after its news.

## The code

| In site/src | |
|-|-|
| rules/ | The maze, the tours and the timeline, all in whole numbers. Start with room.stet. |
| world.stet | Takes a person's requests, by way of player, pen, speed and viewport. |
| inbox.stet | Gives the world as many of those as there's time for in a frame, after any steps. |
| room_name.stet | Finds the chosen room again at any time. |
| save.stet, opening.stet | What's in a file or a link, and playing it again. saved/ records its layout. |
| scenes/ | The ready-made mazes. |
| picture/ | The shaders. picture.stet draws them in order. |
| page/ | The controls, the pointer and the keys, and in stage.stet the loop that runs each frame. |

The page uses Stet's look, icons, dialog, menus, tooltips, shortcuts, toasts, extra/gestures, and the
button and drop zone of uploads. It leaves uploads' list, since nothing is sent anywhere. It leaves
extra/zoomable, which is for a picture with edges, and this floor has none in sight. It leaves
extra/data_table, since a room's counts are a short list with nothing to sort. News of a tour isn't
a toast, since it has to stay for just as long as it's true.
