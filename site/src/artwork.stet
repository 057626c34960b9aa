// Pictures of a single. They take their color from an element around them.
import ./chart { Song }
import ./singles { letter_of }

pub view Record(song: Song, ...svg) {
  <svg viewBox="-20 -20 40 40" aria-hidden="true" ...>
    <circle class="vinyl" r="19"/>
    <circle class="groove" r="15.5"/>
    <path class="shine" d="M-14 -6A15.5 15.5 0 0 1 -6 -14M14 6A15.5 15.5 0 0 1 6 14"/>
    <circle class="color" r="11.5"/>
    <text y="5">{letter_of(song)}</text>
  </svg>
}

// A design for each song's sleeve: a moon, waves, a bolt, stripes, a diamond, a heart, a star,
// a sunrise, checks and peaks.
const designs: List<Text> = [
  "M27 6a12 12 0 1 0 9 17A11 11 0 0 1 27 6Z",
  "M0 7q5-5 10 0t10 0t10 0t10 0v5q-5 5-10 0t-10 0t-10 0t-10 0ZM0 18q5-5 10 0t10 0t10 0t10 0v5q-5 5-10 0t-10 0t-10 0t-10 0Z",
  "M28 2L13 20h9l-3 16L36 15h-10Z",
  "M0 8L8 0h8L0 16ZM0 24L24 0h8L0 32ZM0 40L40 0v8L8 40ZM16 40L40 16v8L24 40Z",
  "M23 3L37 17L23 31L9 17ZM23 10L16 17L23 24L30 17Z",
  "M23 31C4 18 15 0 23 11C31 0 42 18 23 31Z",
  "M23 2Q25 15 38 17Q25 19 23 32Q21 19 8 17Q21 15 23 2Z",
  "M0 40L5 0h10ZM0 40L27 0h13ZM0 40L40 13v10ZM0 40L40 32v8Z",
  "M0 0h10v10H0ZM20 0h10v10H20ZM10 10h10v10H10ZM30 10h10v10H30ZM20 20h10v10H20ZM30 30h10v10H30Z",
  "M0 16L10 4L20 16L30 4L40 16v9L30 13L20 25L10 13L0 25Z",
]

pub view Sleeve(song: Song, ...svg) {
  <svg viewBox="0 0 40 40" aria-hidden="true" ...>
    <rect class="color" width="40" height="40"/>
    <path class="design" d={designs[song]}/>
    <circle class="sticker" cx="10.5" cy="29.5" r="8.5"/>
    <text class="small" x="10.5" y="33.7">{letter_of(song)}</text>
  </svg>
}
