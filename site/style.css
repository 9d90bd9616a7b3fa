@import "stet/look";

@palette { color: #e9b949; gray: warm }

:root {
  --font-heading: "Iowan Old Style", "Palatino Linotype", Palatino, Georgia, "Liberation Serif", serif;
  --font-chalk: "Chalkboard SE", "Segoe Print", "Comic Sans MS", sans-serif;
  --night: #150a0d;
  --cream: #f8ecd2;
  --faded: #c9b398;
  --gold: #e9b949;
  --alarm: #ff5a45;
  --chalk-yellow: #ffec8a;
  --chalk-pink: #ffb3cf;
}

html, body { background: var(--night) }
main { min-height: 100dvh; color: var(--cream); background: var(--night); outline: none }

/* The stage can't scroll, and the floor only gets the room that's left. So in a window that's too
   small for its layout, all of it shrinks together. */
html:has(.stage) { font-size: min(100%, 100vw / 45, 100dvh / 22) }
@media (orientation: portrait) {
  html:has(.stage) { font-size: min(100%, 100vw / 22, 100dvh / 36) }
}

.inside { display: block; width: 100%; height: 100% }
.theater { display: block; width: 100% }
dialog { background: #2c1219 }
