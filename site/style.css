@import "stet/look";
@palette { color: #e8c078 }

html, body { margin: 0; height: 100%; overflow: hidden; background: #1d1828; }
main { color: #fbf4ee; user-select: none; -webkit-user-select: none; }
canvas { position: fixed; inset: 0; width: 100%; height: 100%; touch-action: none; cursor: crosshair; outline: none; }
.crosshair { position: fixed; width: 18px; height: 18px; translate: -50% -50%; border: 2px solid white; border-radius: 50%; box-shadow: 0 0 0 2px #1d1828, inset 0 0 0 2px #1d1828; pointer-events: none; }
.mark { position: fixed; box-sizing: border-box; width: 20px; height: 20px; translate: -50% -50%; border: 3px solid #ff2d2d; border-radius: 50%; background: radial-gradient(circle, #ff2d2d 2px, white 2.5px 3.5px, transparent 4px); box-shadow: 0 0 0 1.5px white, 0 0 0 2.5px #1d1828; pointer-events: none; }

.panel { border-radius: 14px; background: rgb(20 18 38 / 0.62); }

/* Sediment can be poured from behind the text, so it lets the pointer through. */
.title { position: fixed; top: 14px; left: 14px; display: grid; grid-template-columns: 1fr auto auto; align-items: center; width: 340px; padding: 8px 10px 12px 16px; pointer-events: none; }
.title h1 { margin: 0; font: 600 21px/1.3 Georgia, "Iowan Old Style", serif; }
.title button { color: inherit; pointer-events: auto; }
.title p { grid-column: 1 / -1; margin: 2px 0 0; font-size: 14px; line-height: 1.35; }

.figures { position: fixed; top: 14px; right: 14px; padding: 10px 16px; pointer-events: none; }
.figures dl { display: grid; grid-template-columns: auto auto; gap: 1px 14px; margin: 0; font-size: 13px; font-variant-numeric: tabular-nums; }
.figures dt { color: #d9d2e2; }
.figures dd { margin: 0; text-align: right; }

.help { user-select: text; }
.help h2 { outline: none; }
.help p { margin: 0.6em 0; color: inherit; }
.help dl.shortcuts { columns: 2; display: block; }

/* These are centered on --x, but kept clear of the window's sides, as Label.new expects. */
.label, .specimen, .note { position: fixed; left: clamp(var(--margin), var(--x), 100vw - var(--margin)); white-space: nowrap; pointer-events: none; }
.specimen { --x: 0px; top: 0; visibility: hidden; }
.label, .specimen { --margin: 3em; font: italic 13px/1.3 Georgia, "Iowan Old Style", serif; animation: appear 1s; }
.dome { translate: -50% -50%; color: #6d2c52; }
.weld { --margin: 4em; translate: -50% 2px; color: #e6d5ea; }
.pool, .oily_trap, .empty_trap { translate: -50% calc(-100% - 3px); padding: 0 6px; border-radius: 8px; color: #3a1d08; background: rgb(255 244 226 / 0.88); }
/* Over its crest, this one could lie on the oil of the trap above, and seem to be about that. */
.empty_trap { translate: -50% 3px; color: #0d3f3d; background: rgb(214 250 244 / 0.82); }
/* Digits vary in width, so a label with figures is made to fill just the room that it was given. */
.label.oily_trap, .label.empty_trap { box-sizing: border-box; width: var(--width); padding: 0; text-align: center; }
.note { --margin: 7.5em; translate: -50% 18px; padding: 2px 9px; border-radius: 8px; font-size: 12px; background: rgb(20 18 38 / 0.85); }
/* A trap's line can be wider than a narrow window, so this note goes by its own width, and wraps. */
.note.long { left: 0; box-sizing: border-box; max-width: calc(100vw - 8px); translate: clamp(4px, var(--x) - 50%, 100vw - 100% - 4px) 18px; white-space: normal; text-align: center; }
.note span { display: block; }
@keyframes appear { from { opacity: 0; } }

.toolbar { position: fixed; inset: auto 8px 14px; display: flex; justify-content: center; gap: 8px 12px; pointer-events: none; }
.toolbar .panel { display: flex; gap: 2px; min-width: 0; padding: 5px; box-shadow: 0 0 0 1px rgb(255 255 255 / 0.09); pointer-events: auto; }
.toolbar .panel > button {
  display: flex; flex: 0 1 66px; flex-direction: column; align-items: center; gap: 3px;
  width: 66px; min-width: max-content; padding: 7px 2px 5px; border-radius: 10px;
  color: #cfc5d8; font-size: 12px; line-height: 1.3; white-space: nowrap; cursor: pointer;
}
.toolbar .switches > button { flex-basis: 56px; width: 56px; }
.toolbar .panel > button:hover { background: rgb(255 255 255 / 0.08); }
.toolbar .panel > button[aria-pressed="true"] { color: white; background: rgb(255 255 255 / 0.16); box-shadow: inset 0 -2px #e8c078; }
.toolbar .panel > button svg { width: 24px; height: 24px; }

@media (width < 900px) {
  .toolbar .panel > button { font-size: 10.5px; }
}

/* `margins` in view.stet leaves room for each layout below. It sees the window in whole pixels. */
@media (width < 759.5px) {
  /* The figures come under the advice, however long that is. */
  main { display: flex; flex-direction: column; gap: 6px; padding: 8px; }
  .title, .figures { position: relative; inset: auto; width: auto; }
  .figures { align-self: end; }
  .label, .specimen { font-size: 10px; }
  .toolbar { flex-direction: column; }
  .toolbar .panel > button { flex: 1 1 auto; width: auto; }
}

/* In a low window, such as a phone's held sideways, the panels make one small row at each edge. */
@media (width >= 568px) and (height < 500px), (568px <= width < 759.5px) and (height < 720px) {
  main { display: flex; flex-direction: row; justify-content: space-between; align-items: start; gap: 4px; padding: 4px; }
  .panel { border-radius: 10px; }
  .title, .figures { position: relative; inset: auto; box-sizing: border-box; }
  .title { flex: 0 1 min(60vw, 520px); padding: 1px 4px 4px 9px; }
  .title h1 { font-size: 16px; }
  .title button { width: 28px; height: 26px; min-height: 0; }
  .title p { margin: 0; font-size: 12px; line-height: 15px; }
  .figures { flex: none; align-self: start; padding: 3px 8px; }
  .figures dl { gap: 0 8px; font-size: 11px; line-height: 14px; }
  .figures dt { font-size: inherit; }
  .note { z-index: 1; }
  .toolbar { inset: auto 4px 3px; flex-direction: row; gap: 4px; }
  .toolbar .panel { flex: 1 1 auto; gap: 0; max-width: 600px; padding: 2px; }
  .toolbar .panel > button { flex: 1 1 auto; gap: 1px; width: auto; padding: 3px 3px 4px; border-radius: 8px; font-size: clamp(10px, 1.4vw, 12px); line-height: 12px; }
  .toolbar .panel > button svg { width: 20px; height: 20px; }
}

/* The five rocks have a row to themselves. The buttons are lower, so they still lie over the bedrock. */
@media (width < 420px) {
  .toolbar { bottom: 8px; gap: 5px; }
  .toolbar .panel { padding: 3px; }
  .toolbar .panel > button { gap: 1px; padding-block: 4px; }
  .toolbar .panel > button svg { width: 20px; height: 20px; }
  .toolbar .tools { flex-wrap: wrap; row-gap: 1px; }
  .toolbar .tools::before { content: ""; order: 1; width: 100%; }
  .toolbar .tools > button:nth-child(n + 6) { order: 2; }
}
