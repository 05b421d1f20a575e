@import "stet/look";

@palette { color: #ffc94d; gray: cool }

:root { --font-heading: "Iowan Old Style", "Palatino Linotype", Palatino, Georgia, serif; }

main {
  position: fixed;
  inset: 0;
  overflow: hidden;
  background: #0d2b4a;
}

#sea {
  position: absolute;
  inset: 0;
  width: 100%;
  height: 100%;
  touch-action: none;
}

/* The instruments float over the sea on dark glass. */
.panel {
  position: absolute;
  border: 1px solid rgb(255 255 255 / 0.12);
  border-radius: 14px;
  background: rgb(7 22 38 / 0.82);
  color: #eef6fb;
  box-shadow: 0 6px 24px rgb(0 0 0 / 0.25);
  user-select: none;
}

.panel small { color: #a3bccd; }

/* This is the shape of the area that paint/paper.stet draws. */
.chart {
  display: block;
  width: 100%;
  aspect-ratio: 4 / 7;
  border-radius: 8px;
  background: #f4ecd8;
}
