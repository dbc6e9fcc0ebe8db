@import "stet/look";

/* The green of cedar foliage, on warm paper. */
@palette { color: #2f6140; gray: warm }

:root {
  --font-heading: "Iowan Old Style", Charter, "Bitstream Charter", Georgia, serif;

  /* Each kind of figure has its colors, and words or a mark too for those who can't see them. */
  --measured: light-dark(#1b4529, #c4e8cd);
  --measured-fill: light-dark(#d7e9d6, #24422d);
  --estimated: light-dark(#6f4d0c, #ecd096);
  --estimated-fill: light-dark(#fdf7e7, #2e2817);
  --estimated-edge: light-dark(#c9a557, #87702f);
  --suspicious: light-dark(#962a17, #ffb9a8);
  --suspicious-fill: light-dark(#fadfd6, #4d231b);
  --wanted: light-dark(#3f6f9f, #8db7e0);
  --wanted-fill: light-dark(#e9eff4, #1d2630);
}

.pair { display: grid; grid-template-columns: repeat(2, minmax(0, 1fr)); gap: 1rem }
.alert, form.card { max-width: none }
.stats { margin-block-end: 1.75rem }
.account-name { max-width: 10rem; overflow: hidden; text-overflow: ellipsis; white-space: nowrap }

.sign-in { width: 100%; max-width: 24rem; margin-inline: auto }
.signed-out { visibility: hidden }
.sign-in-again { width: 26rem; border: 0; background: none; box-shadow: none }
.sign-in-again[open] { display: grid; gap: 1rem }
.sign-in-again > .row { order: -1 }
.sign-in-again::backdrop { background: var(--background) }
