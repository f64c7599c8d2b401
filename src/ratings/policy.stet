// What an annulled match does to each of its players, and how far corrections spread from it.
import json { Json }
import ./matches { Match, Seat }
import ./specs/owed_by_bans { has_party }

// How a player stood to the cheaters in an annulled match.
pub type Role = cheater | partner | teammate | opponent

// Which of a player's results in an annulled match are undone.
pub type Treatment = refund_loss | take_back_gain | undo_both | undo_neither

pub data Policy {
  // The most matches that a chain may have after the annulled one. At 0, nothing is replayed.
  max_hops: Hops,
  opponents: Treatment = :refund_loss,
  teammates: Treatment = :refund_loss,
  partners: Treatment = :take_back_gain,
  // If this is false, an innocent player whose corrections add up to a loss is let off it.
  deduct_from_innocents: Bool = false,
  // A ban leaves out an adjustment of fewer points than this, up or down, unless more is at stake.
  min_points: MinPoints = 0,
}

pub type Hops = Int where it >= 0
pub type MinPoints = Int where it >= 0

pub Policy is Json

pub fn role_of(seat: Seat, game: Match, cheaters: Set<Text>) -> Role {
  // Nobody is taken for a partner unless they queued with a cheater, on the same team.
  claim (result == :partner)
    == (not cheaters.has(seat.player) and has_party(seat) and any other in game.seats {
      cheaters.has(other.player) and other.team == seat.team and other.party == seat.party
    })

  if cheaters.has(seat.player) { return :cheater }
  beside = game.seats.filter(other => other.team == seat.team and cheaters.has(other.player))
  if beside.is_empty() { return :opponent }
  chose = not seat.is_solo() and beside.any(cheater => cheater.party == seat.party)
  if chose { :partner } else { :teammate }
}

// Whether the seat's team has one of the players in a party of the same name. Unlike `role_of`,
// this takes "" for a party, since older versions did. So it's only for their saved repairs, which
// stand, and for returning the gains that they took.
pub fn shares_party_name(seat: Seat, game: Match, players: Set<Text>) -> Bool {
  seat.party is not none and game.seats.any(other => {
    players.has(other.player) and other.team == seat.team and other.party == seat.party
  })
}

// Returns what annulling a match adds to the rating of a player who gained `gain` points in it.
pub fn Policy.correction(self, role: Role, gain: Int) -> Int {
  treatment = match role {
    :cheater => return 0
    :partner => @partners
    :teammate => @teammates
    :opponent => @opponents
  }

  match treatment {
    :refund_loss => max(-gain, 0)
    :take_back_gain => min(-gain, 0)
    :undo_both => -gain
    :undo_neither => 0
  }
}

// The same for a match that's already annulled, where all that's left to undo is a partner's gain.
pub fn Policy.already_annulled_correction(self, role: Role, gain: Int) -> Int {
  if role == :partner and gain > 0 { @correction(role, gain) } else { 0 }
}

// The default policy gives an innocent player all that they lost, and takes nothing from them. A
// partner keeps no gain, and gets no refund.
pub proof fn defaults_are_fair(max_hops: Hops, gain: Int) {
  spec usual = Policy { max_hops }
  claim every role in [Role.opponent, Role.teammate] {
    gain + usual.correction(role, gain) == max(gain, 0)
  }

  claim gain + usual.correction(:partner, gain) == min(gain, 0)
}
