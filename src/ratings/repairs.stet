// A request to annul matches, and the answer to it or to an appeal.
import json { Json }
import ./adjustments { Adjustment }

// Each of the matches has to have one of the cheaters in it.
pub data Ban { cheaters: List<Text>, matches: List<Text> }

pub data Repair {
  number: Int,                   // A season's first repair is 1. An empty one has 0.
  matches_played: Int,           // How long the history was when it was made.
  removed: List<Text>,           // The cheaters who weren't removed already.
  cleared: List<Text> = [],      // The players whose bans an appeal lifts.
  annulled: List<Text>,          // The matches that no earlier repair had annulled.
  already_annulled: List<Text>,  // The ban's other matches. Only partners' gains from them change.
  adjustments: List<Adjustment>,

  // It's true if the ban retakes a gain whose next return has to be replayed. Otherwise it's none,
  // as it is where an older version retook one with no replay.
  replays_retakes: Bool? = none,
}

pub Repair is Json

// An empty repair only repeats earlier ones. It needn't be saved.
pub fn Repair.is_empty(self) -> Bool {
  not @is_appeal() and @removed.is_empty() and @annulled.is_empty() and @adjustments.is_empty()
}

pub fn Repair.is_appeal(self) -> Bool { not @cleared.is_empty() }
