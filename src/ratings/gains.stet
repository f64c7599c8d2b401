// The gains that bans have taken from partners: those that are still held for an appeal, and what a
// later ban needs to know of those that were returned.
//
// The amended history only shows 0 for a gain that's held, and doesn't show how one was taken.
import ./replay { Entry }

pub data TakenGain {
  points: Int = 0,
  replayed: Int = 0,  // The part that was taken with a replay, so that its return has one too.
}

// Both maps are by player, and then by match.
pub type TakenGains {
  held: Map<Text, Map<Text, TakenGain>> = Map(),  // The gains that an appeal could return now.
  returned: Map<Text, Map<Text, Int>> = Map(),    // The `replayed` part of each that has come back.
}
  claim every _, gains in @held {
    every _, gain in gains { gain.points > 0 }
  }

pub fn TakenGains.new() -> TakenGains { TakenGains {} }

// Returns none unless the gain is held.
pub fn TakenGains.get(self, player: Str, match_id: Str) -> TakenGain? {
  claim (result?.points else 0) == @points(player, match_id)
  claim if result is some(gain) { gain.points > 0 }

  (try @held.get(player)).get(match_id)
}

// How much of a gain is replayed if a ban retakes it. That's the part that was first taken as its
// match was annulled, once an appeal has returned it.
pub fn TakenGains.replayable(self, player: Str, match_id: Str) -> Int {
  gains = @returned.get(player) else return 0
  gains.get(match_id) else 0
}

// This is 0 if there's nothing to return.
pub spec fn TakenGains.points(self, player: Text, match_id: Text) -> Int {
  gains = @held.get(player) else return 0
  gain = gains.get(match_id) else return 0
  gain.points
}

pub spec fn has_no_match_twice(entries: [Entry]) -> Bool {
  every j in 0..entries.size {
    every i in 0..j { entries[i].match_id != entries[j].match_id }
  }
}

// Adds what a ban's entries take from the player as a partner.
pub fn TakenGains.add(
  edit self,
  player: Str,
  entries: [Entry],
  annulled_earlier: Set<Text>,
  replays_retakes: Bool = false,
) {
  claim @only_changes(old self, player, entries)
  claim if has_no_match_twice(entries) { @has_added(old self, player, entries) }

  for done, entry in entries {
    invariant @only_changes(old self, player, entries[..done])
    invariant if has_no_match_twice(entries) { @has_added(old self, player, entries[..done]) }

    if entry.role != :partner or entry.points >= 0 { continue }
    replayable = if replays_retakes { @replayable(player, entry.match_id) } else { 0 }
    edit gain = @held.get_or_insert(player, Map()).get_or_insert(entry.match_id, TakenGain {})
    gain.points -= entry.points
    is_already_annulled = annulled_earlier.has(entry.match_id)
    gain.replayed += if is_already_annulled {
      min(-entry.points, replayable)
    } else {
      -entry.points
    }
  }
}

// Moves the gains that an appeal's entries give the player from `held` to `returned`.
pub fn TakenGains.remove(edit self, player: Str, entries: [Entry]) {
  claim @has_removed(old self, player, entries)

  for done, entry in entries {
    invariant @has_removed(old self, player, entries[..done])

    if edit @held.get(player) is some(gains) and returns_one_of(gains, entry) {
      // This never falls, though an older version may have retaken the gain with no replay.
      edit replayable = @returned.get_or_insert(player, Map()).get_or_insert(entry.match_id, 0)
      replayable = max(replayable, gains[entry.match_id].replayed)
      gains.swap_remove(entry.match_id)
    }
  }
}

// Whether the player has gains to get back, and an appeal's entries return them all.
pub fn TakenGains.are_all_returned(self, player: Str, entries: [Entry]) -> Bool {
  gains = @held.get(player) else return false
  not gains.is_empty() and entries.count(entry => returns_one_of(gains, entry)) == gains.size
}

fn returns_one_of(gains: Map<Text, TakenGain>, entry: Entry) -> Bool {
  entry.role == :partner and gains.get(entry.match_id) is some(gain) and gain.points == entry.points
}

spec fn TakenGains.only_changes(self, earlier: TakenGains, player: Text, entries: [Entry]) -> Bool {
  every name: Text {
    every id: Text {
      @points(name, id) == earlier.points(name, id)
        or (name == player and any entry in entries { entry.match_id == id })
    }
  }
}

spec fn TakenGains.has_added(self, earlier: TakenGains, player: Text, entries: [Entry]) -> Bool {
  every entry in entries {
    added = if entry.role == :partner and entry.points < 0 { -entry.points } else { 0 }
    @points(player, entry.match_id) == earlier.points(player, entry.match_id) + added
  }
}

spec fn TakenGains.has_removed(self, earlier: TakenGains, player: Text, entries: [Entry]) -> Bool {
  every name: Text {
    every id: Text {
      is_returned = name == player and any entry in entries {
        entry.match_id == id and entry.role == :partner and entry.points == earlier.points(name, id)
      }

      @points(name, id) == if is_returned { 0 } else { earlier.points(name, id) }
    }
  }
}
