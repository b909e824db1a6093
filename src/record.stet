// What a room's players have done at each level.
import ./level { Level }

pub data Tally { escaped: Int = 0, given_up: Int = 0, stars: Int = 0 }

pub data Record { easy: Tally = Tally {}, normal: Tally = Tally {}, hard: Tally = Tally {} }

pub fn Record.at(self, level: Level) -> edit Tally {
  match level {
    :easy => @easy
    :normal => @normal
    :hard => @hard
  }
}
