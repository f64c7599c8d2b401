// What "a chain of matches leading from an annulled one" means. Only claims use this.
import ../matches { Match }

pub spec fn plays_in(player: Text, game: Match) -> Bool {
  any seat in game.seats { seat.player == player }
}

// Whether a chain leads to `player` within the first `count` matches. It begins with an annulled
// match, and goes on through at most `hops` later ones. Each shares a player with the one before.
pub spec fn is_linked(
  player: Text,
  history: [Match],
  count: Int,
  annulled: Set<Text>,
  hops: Int,
) -> Bool {
  if count <= 0 or count > history.size or hops < 0 { return false }
  game = history[count - 1]
  is_linked(player, history, count - 1, annulled, hops)
    or (plays_in(player, game)
      and (annulled.has(game.id) or any seat in game.seats {
        is_linked(seat.player, history, count - 1, annulled, hops - 1)
      }))
}

pub proof fn more_hops_reach_further(
  player: Text,
  history: [Match],
  count: Int,
  annulled: Set<Text>,
  hops: Int,
  more: Int,
) {
  require hops <= more, is_linked(player, history, count, annulled, hops)
  claim is_linked(player, history, count, annulled, more)
  decreases count

  if is_linked(player, history, count - 1, annulled, hops) {
    more_hops_reach_further(player, history, count - 1, annulled, hops, more)
  } else {
    prove every seat in history[count - 1].seats {
      if is_linked(seat.player, history, count - 1, annulled, hops - 1) {
        is_linked(seat.player, history, count - 1, annulled, more - 1)
      }
    } by {
      if is_linked(seat.player, history, count - 1, annulled, hops - 1) {
        more_hops_reach_further(seat.player, history, count - 1, annulled, hops - 1, more - 1)
      }
    }
  }
}
