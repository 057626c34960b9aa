// Names for the invented singles. A song's title begins with its letter, which is also its key.
import random
import ./chart { Song }
import ./tapes { Tape }

pub data Single { title: Text, artist: Text }

pub fn letter_of(song: Song) -> Text { "{Char(u8('A' + song))}" }

const titles: List<List<Text>> = [
  [
    "Apricot Moon", "Airmail Heart", "Aspirin Tango", "Atomic Picnic", "Almost August",
    "Arcade Angel",
  ],
  [
    "Bus Stop Bolero", "Barefoot Radar", "Blue Lemonade", "Bandstand Fog", "Borrowed Bike",
    "Bye, Bernadette",
  ],
  [
    "Cherry Static", "Caravan Crush", "Call Me Collect", "Candy Comet", "Chlorine Kiss",
    "Cactus Disco",
  ],
  [
    "Deckchair Days", "Dizzy Postcard", "Dial M for Maybe", "Dodgem Queen", "Denim Sunrise",
    "Drip Dry Baby",
  ],
  [
    "Electric Eclair", "Echo Motel", "Escalator Love", "Eleven Tuesdays", "Elbow Room",
    "Easy, Esmeralda",
  ],
  [
    "Flamingo Fever", "Ferry to Friday", "Fizzy Feeling", "Flip-Flop Waltz", "Firefly Taxi",
    "Foam Party Blues",
  ],
  [
    "Glitter Gravy", "Gelato Ghost", "Go-Kart Romeo", "Goodnight, Gull", "Garden Hose",
    "Guava Boogie",
  ],
  [
    "Hula Hotline", "Hammock Heist", "Honey Voltage", "Hovercraft Girl", "Half-Price Halo",
    "Hay Fever Hop",
  ],
  [
    "Ice Cube Cha-Cha", "Inflatable You", "Indigo Laundry", "Itchy Feet Rag", "Igloo Holiday",
    "Ivy on the Line",
  ],
  [
    "Jellyfish Jive", "Jukebox Judo", "Jet Ski Juliet", "July in a Jar", "Jigsaw Sunset",
    "Jam on Sunday",
  ],
]

const artists: List<Text> = [
  "The Lilos", "Dot Marvel", "The Paper Hats", "Otis Fontaine", "Sister Sherbet", "The Tan Lines",
  "Mimi Valance", "Ray & the Rakes", "The Low Tides", "Kiki Meridian", "Duke Parasol",
  "The Pedalos", "Nova Bell", "The Wet Towels", "Lola Zephyr", "Teddy Sorbet", "The Windbreaks",
  "Pearl Ozone",
]

// There's a single for every letter, though a tape may use only the first few.
pub fn singles_on(tape: Tape) -> List<Single> {
  var rng = random.stream(tape.seed(), 1)
  acts = rng.sample(artists, titles.size)
  var singles = List<Single>()
  for song, choices in titles {
    singles.push(Single { title: choices[rng.below(choices.size)], artist: acts[song] })
  }

  singles
}

test "each single has its own letter and its own artist" (tape: Tape) {
  singles = singles_on(tape)
  expect singles.map(single => Text(single.title.first_bytes(1))).join("") == "ABCDEFGHIJ"
  expect Set.of(singles.map(single => single.artist)).size == 10
}
