// The library's entry point: a season records matches, and commits the repairs that are made to it.
// Its parts in season/ plan those.
//
// A repair amends the history to what it should have been. So a later repair starts from the
// corrected ratings, and only has to follow its own matches.
part season/bans, season/appeals, season/restoring, season/careers, season/peaks
part specs/promises, proofs/season

import ./adjustments { Adjustment, Finding, Rules, Standing, has_no_player_twice, settle }
import ./gains { TakenGains, has_no_match_twice }
import ./matches { Flaw, Match, Points, Seat }
import ./policy { Policy, role_of, shares_party_name }
import ./repairs { Ban, Repair }
import ./replay {
  Account, Accounts, Clearing, Entry, Scope, are_justified, combined, have_paid, have_returned,
  have_taken_back, hold_only_dues, hold_only_retakes, is_combination, only_meet_in_replays,
  replay_annulments, replay_retakes, replay_returns, retaken_from,
}
import ./specs/chains { is_linked, plays_in }
import ./specs/owed_by_appeals { are_due, is_due, is_return, returns_to }
import ./specs/owed_by_bans {
  has_forfeit_gain, has_party, has_retaken_gain, is_given_back, is_in_scope, is_owed, is_own_entry,
  is_retake_replay, owes_back, pays, total_owed, total_owed_back, total_taken_back, total_undone,
  true_role, undoes_gain,
}

pub type Season {
  pub readonly rules: Rules,
  pub readonly history: List<Match> = [],
  pub readonly standings: Map<Text, Standing> = Map(),
  pub readonly annulled: Set<Text> = Set(),
  pub readonly removed: Set<Text> = Set(),
  pub readonly taken: TakenGains = TakenGains.new(),
  pub readonly late_seats: List<LateSeat> = [],  // These are in the order of play.
  repair_count: Int = 0,
  positions: Map<Text, Int> = Map(),             // Where each match is in the history.
  careers: Map<Text, List<Appearance>> = Map(),  // Each player's seats, in the order of play.
  heights: Map<Text, Heights> = Map(),           // Only those who have been partners have these.

  // A player's rating just before each repair that has listed them since their last match.
  stale_ratings: Map<Text, List<Int>> = Map(),
}
  // The indexes agree with the history, in which no two matches share an id.
  claim every position, game in @history { @positions.get(game.id) == position }
  claim every id, position in @positions { @history.get(position) is some(game) and game.id == id }
  claim are_own_seats(@careers, @history)
  claim every _, career in @careers { is_in_order(career) }
  claim every game in @history { game.seats_nobody_twice() }

  // No annulled match or repair's number is ever forgotten.
  claim @repair_count >= 0
  claim every method {
    @annulled.has_all(old @annulled) and @repair_count >= old @repair_count
  }

  // Nor is a removed cheater. The methods that can apply an appeal each say whom it clears.
  claim every method except [appeal, restore, commit] { @removed.has_all(old @removed) }

  // However bans and appeals alternate, no loss is refunded twice, and no more of a gain is
  // returned than was taken.
  claim every pub method { @pays_only_losses(old self) }

// A player's first seat since one or more repairs, if it starts at a rating that they had just
// before one of those, and not at their repaired rating.
pub data LateSeat { player: Text, match_id: Text }

pub type RecordError = flawed(Flaw) | recorded_twice(match_id: Text)

pub RecordError is Shown {
  fn text(self) -> Text {
    match self {
      :flawed(flaw) => flaw.text()
      :recorded_twice(id) => "match {id} is already in the history"
    }
  }
}

pub type BanError = unknown_player(Text) | unknown_match(Text) | no_cheater_in(Text)

pub BanError is Shown {
  fn text(self) -> Text {
    match self {
      :unknown_player(player) => "player {player} isn't in the history"
      :unknown_match(id) => "match {id} isn't in the history"
      :no_cheater_in(id) => "none of the cheaters played in match {id}"
    }
  }
}

pub fn Season.new(take rules: Rules) -> Season { Season { rules } }

// Adds the next match that was played. A match that's refused changes nothing.
pub fn Season.record(edit self, take game: Match) {
  claim if fails { identical(self, old self) }
  claim fails == (game.flaw() is not none or (old @history).any(earlier => earlier.id == game.id))
  claim if succeeds { @history == old @history + [game] }
  claim every player: Text {
    plays_in(player, game) or @standings.get(player) == (old @standings).get(player)
  }

  // Each player holds the rewards of the ratings that the match began and ended with.
  claim if succeeds {
    every seat in game.seats {
      @standings.get(seat.player) is some(now) and now.peak >= max(seat.before, seat.after)
    }
  }

  // Playing on never costs a reward.
  claim every player, was in old @standings {
    @standings.get(player) is some(now) and now.peak >= was.peak
  }

  if game.flaw() is some(flaw) { fail RecordError.flawed(flaw) }
  if @positions.has(game.id) { fail RecordError.recorded_twice(game.id) }
  position = @history.size
  for index, seat in game.seats {
    invariant are_own_seats(@careers, @history + [game])
    invariant every _, career in @careers {
      is_in_order(career) and every each in career {
        each.position < position or (each.position == position and each.seat < index)
      }
    }

    credited = Ratings { before: seat.before, after: seat.after }
    first = Standing { rating: seat.before, peak: seat.before }
    edit standing = @standings.get_or_insert(seat.player, first)
    stale = @stale_ratings.swap_remove(seat.player)
    if stale is some(ratings) and ratings.has(seat.before) and seat.before != standing.rating {
      @late_seats.push(LateSeat { player: seat.player, match_id: game.id })
    }

    standing = Standing { rating: seat.after, peak: peak_after_match(standing.peak, credited) }
    @careers.get_or_insert(seat.player, []).push(Appearance { position, seat: index, credited })
  }

  @positions[game.id] = position
  @history.push(game)
}

fn Season.commit(edit self, repair: Repair) {
  claim every player: Text {
    @standings.get(player) == (old @standings).get(player) or any adjustment in repair.adjustments {
      adjustment.player == player and @standings.get(player) == adjustment.after
    }
  }

  claim if repair.adjustments.is_empty() { identical(@standings, old @standings) }
  claim @repair_count == old @repair_count + if repair.is_empty() { 0 } else { 1 }
  claim if has_no_player_twice(repair.adjustments) {
    every adjustment in repair.adjustments { @standings.get(adjustment.player) == adjustment.after }
  }

  claim every id: Text {
    @annulled.has(id) == ((old @annulled).has(id) or repair.annulled.has(id))
  }

  claim every name: Text {
    @removed.has(name)
      == (((old @removed).has(name) or repair.removed.has(name)) and not repair.cleared.has(name))
  }

  spec players = repair.adjustments.map(each => each.player)
  claim only_rerates(@history, old @history, players)
  claim if has_no_player_twice(repair.adjustments) {
    shows_entries(@history, old @history, repair.adjustments)
  }

  claim if has_no_player_twice(repair.adjustments) {
    @keeps_count(old self, repair.adjustments, repair.is_appeal())
  }

  if repair.is_empty() { return }
  for done, adjustment in repair.adjustments {
    invariant only_rerates(@history, old @history, players)
    invariant if has_no_player_twice(repair.adjustments) {
      shows_entries(@history, old @history, repair.adjustments[..done])
    }

    invariant if has_no_player_twice(repair.adjustments) {
      @keeps_count(old self, repair.adjustments[..done], repair.is_appeal())
    }

    @standings[adjustment.player] = adjustment.after
    @stale_ratings.get_or_insert(adjustment.player, []).push(adjustment.before.rating)

    // A loss that's waived never happened, so a later repair mustn't refund it.
    entries = adjustment.charged_entries()
    if repair.is_appeal() {
      @regain_heights(adjustment.player, entries)
      @taken.remove(adjustment.player, entries)
    } else {
      @note_heights(adjustment)
      @taken.add(adjustment.player, entries, @annulled, repair.replays_retakes == true)
    }

    @amend(adjustment.player, entries)
  }

  @annulled.extend(repair.annulled)
  @removed.extend(repair.removed)
  @removed.remove_all(Set.of(repair.cleared))
  @repair_count += 1
}

fn Season.are_all_annulled(self, entries: [Entry]) -> Bool {
  entries.all(entry => @annulled.has(entry.match_id))
}

fn Season.is_any_annulled(self, entries: [Entry]) -> Bool {
  entries.any(entry => @annulled.has(entry.match_id))
}
