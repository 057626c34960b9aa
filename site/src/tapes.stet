// The station's archive. A tape's show and number always make the same puzzle.
import ./chart { Shape }

pub table Show | title: Str  | host: Str       | level: Str | positions: Int | songs: Int {
  breakfast    | "Breakfast" | "Sunny Delgado" | "easy"     | 4              | 6
  drivetime    | "Drivetime" | "Rex Halloway"  | "medium"   | 5              | 8
  midnight     | "Midnight"  | "Velvet Okoro"  | "hard"     | 6              | 10
}

pub fn Show.shape(self) -> Shape { Shape { positions: @positions, songs: @songs } }

pub const tapes_per_show = 999

pub type TapeNumber = Int where 1 <= it <= tapes_per_show
pub data Tape { show: Show = :breakfast, number: TapeNumber = 1 }

pub fn Tape.seed(self) -> Int { Int(@show) * tapes_per_show + @number }
