@import "stet/look";

@palette { color: #ffb43a; gray: warm }

:root {
  --font-heading: "Cooper Black", "Bookman Old Style", Georgia, "DejaVu Serif", serif;
  --font-typed: "American Typewriter", "Courier Prime", "Liberation Mono", "Courier New", monospace;
  --radius: 10px;

  --studio: #1d1324;
  --console: #2b1d36;
  --vinyl: #0d0910;
  --cream: #fbf1dc;
  --faded: #c0aecb;
  --ink: #261a1e;
  --lamp: #ffb43a;
  --alarm: #ff5d5d;

  /* The remark that a hint rests on, both in the transcript and in the coach's quote. */
  --cited: #ffe39c;
  --cited-edge: #d98a00;
}

/* The look's surfaces are gray, and the studio's are plum. The studio is always dark. */
.studio {
  --background: var(--studio);
  --card: var(--console);
  --popover: var(--console);
  --muted: #332440;
  --secondary: #392847;
  --accent: #443153;
  --border: #4a3859;
}

body {
  background: radial-gradient(90rem 40rem at 20% -10rem, #47224a, transparent) no-repeat var(--studio);
  color: var(--cream);
}

@media (max-width: 56rem) {
  body { background: linear-gradient(#47224a, transparent 6.5rem) no-repeat var(--studio) }
}

/* Each song has one color, wherever it's drawn. All of them are light enough for dark text. */
.song-0 { --song: #ff9d4d }
.song-1 { --song: #56b4ff }
.song-2 { --song: #ff6b78 }
.song-3 { --song: #ffe14d }
.song-4 { --song: #3fd98f }
.song-5 { --song: #fb9be3 }
.song-6 { --song: #a992ff }
.song-7 { --song: #7af0f0 }
.song-8 { --song: #d9d2cb }
.song-9 { --song: #b6e04a }

@media (prefers-reduced-motion: reduce) {
  * { animation: none !important; transition: none !important }
}
