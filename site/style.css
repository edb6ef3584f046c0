/* The page's parts come first, and then how they're laid out in a small window. A room's counts and
   the messages move about the most, so each has all of its rules in a section at the end.

   A window that's at least 720 by 600 has the sidebar on the left, and room for everything. Any
   other is small, and may be upright or short as well. A media query can't be given a name, so each
   that follows is labeled with one of these.

   Small     Under 720 wide, or under 600 high. The maze is the only place that's sure to have no
             controls, so messages lie over it.
   Upright   Under 640 wide, or under 720 wide and at least 600 high. The sidebar's parts go above
             and below the maze. A lower window has no height for that, so it keeps its sidebar for
             as long as it can.
   Short     Under 480 high. The controls for time and the counts close up.

   One that's both upright and short gets both sets of rules, and may have no room for the maze. */
@import "stet/look";

@palette { color: #e9b44c; gray: cool }

:root {
  --font-heading: "Iowan Old Style", "Palatino Linotype", Palatino, Georgia, serif;
  --font-size: 14px;
  --night: #0d0b1a;
  --panel: #151226;
  --seam: #2b2645;
  --gold: #e9b44c;
}

/* ## The parts */

html, body { height: 100%; margin: 0; overflow: hidden; background: var(--night); }

.app {
  --card: #1e1a35;
  --popover: #1e1a35;
  --secondary: var(--seam);
  --muted: var(--seam);
  --accent: var(--seam);
  display: grid;
  grid-template: "sidebar viewbar" auto "sidebar stage" minmax(0, 1fr) "sidebar transport" auto / 272px minmax(0, 1fr);
  height: 100dvh;
}

.app p { margin: 0; }
.app button[aria-pressed="true"] { color: var(--gold); background: #e9b44c24; }
#census, .transport { font-variant-numeric: tabular-nums; }

/* The maze, and what floats over it. */
.stage { grid-area: stage; anchor-name: --stage; position: relative; background: var(--night); }
.stage canvas { position: absolute; inset: 0; width: 100%; height: 100%; touch-action: none; cursor: pointer; }
.stage canvas.drawing { cursor: crosshair; }
.notice { position: absolute; inset: 45% 1rem auto; text-align: center; pointer-events: none; }

/* News of a rewind or a lone walker. */
.banner { position: absolute; inset: 10px 10px auto; display: flex; justify-content: center; pointer-events: none; }
.banner p { padding: 5px 16px; text-align: center; background: #151226e6; border: 1px solid var(--seam); border-radius: 16px; }
.banner .found { border-color: var(--gold); }
.banner strong { color: var(--gold); }

/* The mark that the keys aim at, which shows only to someone who is using them. */
.stage canvas:focus-visible { outline: 2px solid var(--gold); outline-offset: -2px; }
.sight { display: none; position: absolute; inset: 0; pointer-events: none; }
canvas:focus-visible + .sight { display: block; }
.sight::before { content: ""; position: absolute; inset: 0; width: 10px; height: 10px; margin: auto; border: 2px solid white; border-radius: 50%; box-shadow: 0 0 0 2px var(--night); }
.app .sight p { position: absolute; inset: auto 10px 10px; width: fit-content; margin-inline: auto; padding: 5px 16px; font-size: 12px; background: #151226e6; border-radius: 16px; }

/* The sidebar. A room's counts take the space that they need, and the controls scroll in the rest. */
.sidebar {
  grid-area: sidebar;
  display: flex;
  flex-direction: column;
  min-height: 0;
  background: var(--panel);
  border-right: 1px solid var(--seam);
}

/* The column has a width of its own, so that nothing moves when a scrollbar comes. */
.controls { display: grid; grid-template-columns: 235px; gap: 16px; padding: 18px 0 16px 18px; overflow-y: auto; }

.sidebar h1 { margin: 0; font-size: 21px; font-weight: 500; color: var(--gold); }
.sidebar section { display: grid; gap: 10px; }
.picker { display: flex; gap: 4px; }
.picker select { flex: 1; min-width: 0; }
.saves { display: flex; gap: 4px; }
.saves button { flex: auto; gap: 4px; padding-inline: 4px; white-space: nowrap; }

/* The controls for time. */
.transport {
  grid-area: transport;
  display: flex;
  flex-wrap: wrap;
  align-items: center;
  gap: 4px 20px;
  padding: 8px 18px;
  background: var(--panel);
  border-top: 1px solid var(--seam);
}

.transport .buttons { display: flex; gap: 4px; }
.transport .primary { width: 92px; }
.transport label { gap: 0; font-size: 12px; font-weight: 400; white-space: nowrap; }
.transport input { width: 100%; min-width: 0; }
.scrubber { flex: 1 1 110px; }
.speed { flex: 0 0 140px; }

/* The tools. */
.toolbox { padding-top: 16px; border-top: 1px dashed var(--seam); }
.tools { display: grid; grid-template-columns: 1fr 1fr; gap: 2px; }
.tools button { justify-content: start; padding-inline: 8px; white-space: nowrap; }
.pouring { display: grid; grid-template: "box ." "sizes remove" / auto auto; align-items: center; justify-content: space-between; gap: 6px; }
.pouring label { grid-area: box; display: flex; align-items: center; gap: 6px; font-size: inherit; }
.pouring input { flex: 1; width: 0; min-width: calc(7ch + 12px); padding-inline: 6px; font-variant-numeric: tabular-nums; }
.pouring .segmented { grid-area: sizes; }
.pouring .icon { grid-area: remove; }

/* Safari on a phone zooms in on a box whose text is any smaller. */
@media (pointer: coarse) {
  .pouring input { font-size: 16px; }
}

/* The narrowest phones have room for the Walkers box, but not for its name. */
@media (width < 375px) {
  .pouring label span { display: none; }
}

/* The key and the buttons for the view have a row to themselves, so that they never cover a room. */
.viewbar { grid-area: viewbar; display: flex; align-items: center; gap: 2px; padding: 3px 10px; background: var(--panel); border-bottom: 1px solid var(--seam); }
.key, .key ul, .key li { display: flex; align-items: center; margin: 0; padding: 0; }
.key { flex: 1; gap: 10px; font-size: 12px; white-space: nowrap; }
.key ul { flex-wrap: wrap; gap: 0 10px; }
.key li { gap: 4px; }
.swatch { width: 12px; height: 12px; border: 1px solid #ffffff40; border-radius: 3px; forced-color-adjust: none; }

/* While a save is opening, its progress takes the key's place. */
.opening { flex: 1; display: flex; align-items: center; gap: 8px; min-width: 0; }
.opening label { flex: none; font-size: 12px; font-variant-numeric: tabular-nums; white-space: nowrap; }
.opening progress { flex: 0 1 240px; min-width: 0; }

/* A file is being dragged over the page. */
.app.dropping::after { content: ""; position: fixed; inset: 0; border: 3px dashed var(--gold); pointer-events: none; }

/* The help. */
.help { width: 40rem; background: var(--panel); }
.help header { display: flex; align-items: center; justify-content: space-between; }
.app .help p { margin-block: 12px; }
.help dl.shortcuts { display: block; columns: 13rem; column-gap: 2rem; }
.help dl.shortcuts > * { break-inside: avoid; }
.help strong { color: var(--gold); }

/* ## The layout in a small window */

/* Short. The controls for time need only two rows. */
@media (height < 480px) {
  .transport { column-gap: 8px; padding: 4px 10px; }
}

/* Upright. */
@media (width < 640px) or ((width < 720px) and (height >= 600px)) {
  .app { grid-template: "scene" auto "viewbar" auto "stage" minmax(0, 1fr) "toolbox" auto "transport" auto / minmax(0, 1fr); }
  .sidebar, .controls { display: contents; }
  .sidebar h1, .sidebar .caption { display: none; }
  .sidebar section { gap: 4px; padding: 8px 10px; font-size: 12px; background: var(--panel); }
  .scene { grid-area: scene; grid-template-columns: 1fr auto; align-items: center; }
  .saves { order: 1; grid-column: 1 / -1; }
  .toolbox { grid-area: toolbox; }
  .tools { grid-template-columns: repeat(4, auto); }
  .tools button { gap: 4px; padding-inline: 4px; font-size: 12px; }
  .pouring { grid-template: "box sizes remove" / 1fr auto auto; }
  .pouring .segmented button { padding-inline: 6px; }
  .transport { padding-inline: 10px; }
  .transport .buttons { flex: 1 0 100%; justify-content: center; }
  .banner { font-size: 12px; }
}

/* ## A room's counts */

/* They're at the foot of the sidebar. The height is enough for the 16 that are `counts_in_sight` in
   src/page/inspector.stet, even in a short window, so change the two together. A list that has
   more is `.long`. */
.inspector {
  --height-for-counts-in-sight: 210px;
  flex: none;
  max-height: max(60%, var(--height-for-counts-in-sight));
  margin-left: 18px;
  padding: 16px 18px 12px 0;
  overflow-y: auto;
  border-top: 1px dashed var(--seam);
  font-variant-numeric: tabular-nums;
}

.inspector ul { display: grid; grid-template-columns: 1fr 1fr; gap: 2px 8px; margin: 0; padding: 0; }
.inspector li { display: flex; align-items: center; gap: 6px; margin: 0; }
.inspector .arrow { display: flex; }
.inspector .next, .inspector .next small { color: var(--gold); }

/* Short. They're smaller, and take no space until there are some. */
@media (height < 480px) {
  .sidebar .inspector { gap: 4px; padding-block: 8px; font-size: 12px; }
  .sidebar .inspector.idle { display: none; }
}

/* Upright. They float over the maze, and a tap goes through unless they may need scrolling. */
@media (width < 640px) or ((width < 720px) and (height >= 600px)) {
  .sidebar .inspector { grid-area: stage; z-index: 1; place-self: end start; max-height: none; margin: 0; pointer-events: none; }
  .sidebar .inspector.long { max-height: 100%; pointer-events: auto; }
  .sidebar .inspector.idle { display: none; }
}

/* A long list can be scrolled, but doesn't come between a mouse and the room that it's on. */
@media (hover: hover) {
  .app:has(canvas:hover) .inspector { pointer-events: none; }
}

/* A finger's room is kept anyway, so it needs no advice about keeping it. */
@media (hover: none) {
  .inspector .advice { display: none; }
}

/* ## Messages. Each of these three places overrides those before it. */

/* They show at the foot of the sidebar, clear of the maze. */
.toasts { --toasts-inset: auto auto 10px 10px; width: 252px; }

/* Small. They lie over the foot of the maze, and scroll if there are more than it has room for,
   though one line always shows. The list sets its own max-height inline. */
@media (width < 720px) or (height < 600px) {
  .toasts {
    --toasts-inset: auto auto calc(anchor(--stage bottom) + 10px) calc(anchor(--stage left) + 10px);
    width: calc(anchor-size(--stage width) - 20px);
    max-height: max(anchor-size(--stage height) - 20px, 54px) !important;
    overflow-y: auto;
  }
}

/* While a question is open, it keeps out of the window's last quarter, and they keep within that,
   in any window. They scroll if they have to, with errors first. */
.app dialog:not(.help) { inset-block: 0 25dvh; max-height: 72dvh; margin-block: auto; overflow-y: auto; }

.app:has(dialog:not(.help)) .toasts {
  --toasts-inset: 75dvh 0 auto;
  display: flex;
  flex-direction: column;
  width: min(100vw - 20px, 28rem);
  max-height: 25dvh !important;
  margin-inline: auto;
  overflow-y: auto;
}

.toast[data-kind="error"] { order: -1; }
