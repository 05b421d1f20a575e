@import "stet/look";

@palette { color: #ffc94d; gray: cool }

:root {
  --font-heading: "Iowan Old Style", "Palatino Linotype", Palatino, Georgia, serif;

  /* paint/colors.stet has the same gold, for the canvases. */
  --gold: #ffc94d;
}

/* The room that the panels take at sea. The advice and the notices are placed from these, in
   instruments.css and notices.css. A panel's contents set its height, so the heights here are
   measured, and the tests notice if a panel outgrows one and covers another. */
:root {
  --edge: 16px;             /* from the window's edge to the figures or the controls */
  --figures-width: 272px;
  --figures-height: 216px;
  --controls-height: 62px;  /* on a touch screen, whose buttons are the taller */
  --advice-room: 72px;      /* the advice and a gap, when it's above the controls */

  --beside-figures: calc(var(--edge) + var(--figures-width) + 8px);
  --under-figures: calc(var(--edge) + var(--figures-height) + 8px);
  --above-controls: calc(var(--edge) + var(--controls-height));
  --above-advice: calc(var(--above-controls) + var(--advice-room));
}

/* On a phone the panels are smaller, and the advice may need another line. */
@media (max-width: 700px), (max-height: 520px) {
  :root {
    --edge: 8px;
    --figures-width: 226px;
    --figures-height: 136px;
    --controls-height: 58px;
    --advice-room: 84px;
  }
}

main {
  position: fixed;
  inset: 0;
  overflow: hidden;
  background: #0d2b4a;
}

#sea {
  position: absolute;
  inset: 0;
  width: 100%;
  height: 100%;
  touch-action: none;
}

/* The instruments float over the sea on dark glass. */
.panel {
  position: absolute;
  border: 1px solid rgb(255 255 255 / 0.12);
  border-radius: 14px;
  background: rgb(7 22 38 / 0.82);
  color: #eef6fb;
  box-shadow: 0 6px 24px rgb(0 0 0 / 0.25);
  user-select: none;
}

.panel small { color: #a3bccd; }

/* This is the shape of the area that paint/paper.stet draws. */
.chart {
  display: block;
  width: 100%;
  aspect-ratio: 4 / 7;
  border-radius: 8px;
  background: #f4ecd8;
}

/* The title and the arrival both have words on the left and a chart on the right, with the berg between. */
.spread {
  position: absolute;
  inset: 0;
  display: flex;
  justify-content: space-between;
  align-items: safe center;
  gap: 16px;
  padding: 20px clamp(16px, 100vw - 1250px, 8vw);
  overflow-y: auto;
}

.spread .panel { position: relative; margin: 0; background: rgb(7 22 38 / 0.93); user-select: text; }
.page { display: grid; flex: none; gap: 16px; width: 400px; padding: 28px; }
.page :is(h1, p) { margin: 0; }
.page > p { color: #c5d7e3; }
.page button.primary { min-height: 44px; font-size: 1.05rem; }
.sheet { width: clamp(260px, (100dvh - 96px) * 4 / 7, 520px); padding: 10px; }

@media (max-width: 700px) {
  .spread { flex-direction: column; justify-content: start; gap: 8px; padding: 36dvh 8px 8px; }
  .page { gap: 12px; width: 100%; padding: 20px; }
  .sheet { width: 100%; }
}
