// The station's archive. A tape's show and number always make the same puzzle.
import json { Json }
import ./chart { Shape }

pub table Show | title: Str  | host: Str       | level: Str | positions: Int | songs: Int {
  breakfast    | "Breakfast" | "Sunny Delgado" | "easy"     | 4              | 6
  drivetime    | "Drivetime" | "Rex Halloway"  | "medium"   | 5              | 8
  midnight     | "Midnight"  | "Velvet Okoro"  | "hard"     | 6              | 10
}

pub Show is Json

pub fn Show.shape(self) -> Shape { Shape { positions: @positions, songs: @songs } }

pub const tapes_per_show = 999

pub type TapeNumber = Int where 1 <= it <= tapes_per_show
pub data Tape { show: Show = :breakfast, number: TapeNumber = 1 }
pub Tape is Json

pub fn Tape.seed(self) -> Int { Int(@show) * tapes_per_show + @number }

pub fn Tape.parse(show: Str, number: Str) -> Tape? {
  Tape { show: try Show.from_name(show), number: try TapeNumber.of(try number.to_int()) }
}

// The tape that's this many further along the shelf, which wraps around at its ends.
pub fn Tape.along(self, steps: Int) -> Tape {
  Tape { ..self, number: (@number - 1 + steps).floor_mod(tapes_per_show) + 1 }
}

expect Tape.parse("midnight", "12") == Tape { show: :midnight, number: 12 }
expect Tape.parse("midnight", "0") is none and Tape.parse("teatime", "1") is none
expect Tape {}.along(-1).number == 999 and Tape { number: 999 }.along(1).number == 1
