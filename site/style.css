@import "stet/look";

@palette { color: #ffc94d; gray: cool }

main {
  position: fixed;
  inset: 0;
  overflow: hidden;
  background: #0d2b4a;
}

#sea {
  position: absolute;
  inset: 0;
  width: 100%;
  height: 100%;
  touch-action: none;
}
