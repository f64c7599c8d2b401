// The library's entry point: record a season's matches, and then annul some of them.
//
// A repair amends the history to what it should have been. So a later repair starts from the
// corrected ratings, and only has to follow its own matches.
import ./adjustments { Adjustment, Finding, Rules, Standing, settle }
import ./chains { is_linked }
import ./debts { is_in_scope, is_owed, is_own_entry, pays, total_owed, total_undone }
import ./matches { Flaw, Match, Points, Seat }
import ./policy { role_of }
import ./repairs { Ban, Repair }
import ./replay { Account, Entry, Scope, replay }

pub type Season {
  pub readonly rules: Rules,
  pub readonly history: List<Match> = [],
  pub readonly standings: Map<Text, Standing> = Map(),
  pub readonly annulled: Set<Text> = Set(),
  pub readonly removed: Set<Text> = Set(),
  repair_count: Int = 0,
  positions: Map<Text, Int> = Map(),             // Where each match is in the history.
  careers: Map<Text, List<Appearance>> = Map(),  // Each player's seats, in the order of play.
}
  // No annulled match or removed cheater is ever forgotten.
  claim every method {
    @annulled.has_all(old @annulled) and @removed.has_all(old @removed)
  }

data Appearance { position: Int, seat: Int }

pub type RecordError = flawed(Flaw) | recorded_twice(match_id: Text)

pub RecordError is Shown {
  fn text(self) -> Text {
    match self {
      :flawed(flaw) => flaw.text()
      :recorded_twice(id) => "match {id} is already in the history"
    }
  }
}

pub type BanError = unknown_player(Text) | unknown_match(Text) | no_cheater_in(Text)

pub BanError is Shown {
  fn text(self) -> Text {
    match self {
      :unknown_player(player) => "player {player} isn't in the history"
      :unknown_match(id) => "match {id} isn't in the history"
      :no_cheater_in(id) => "none of the cheaters played in match {id}"
    }
  }
}

pub data Misfit { number: Int }

pub Misfit is Shown {
  fn text(self) -> Text {
    "repair {@number} doesn't fit the history and the repairs before it"
  }
}

pub fn Season.new(take rules: Rules) -> Season { Season { rules } }

// Adds the next match that was played. A match that's refused changes nothing.
pub fn Season.record(edit self, take game: Match) {
  claim if fails { identical(self, old self) }

  // Playing on never costs a reward.
  claim every player, was in old @standings {
    @standings.get(player) is some(now) and now.peak >= was.peak
  }

  if game.flaw() is some(flaw) { fail RecordError.flawed(flaw) }
  if @positions.has(game.id) { fail RecordError.recorded_twice(game.id) }
  position = @history.size
  for index, seat in game.seats {
    peak = max(seat.before, seat.after)
    edit standing = @standings.get_or_insert(seat.player, Standing { rating: seat.after, peak })
    standing = Standing { rating: seat.after, peak: max(standing.peak, peak) }
    @careers.get_or_insert(seat.player, []).push(Appearance { position, seat: index })
  }

  @positions[game.id] = position
  @history.push(game)
}

// Returns a ban on every match that the cheaters played.
pub fn Season.ban_all_matches(self, cheaters: [Text]) -> Ban {
  banned = Set.of(cheaters)
  var matches = List<Text>()
  for game in @history {
    if game.seats.any(seat => banned.has(seat.player)) { matches.push(game.id) }
  }

  Ban { cheaters: copy cheaters, matches }
}

// The ban's matches that no earlier repair annulled.
pub spec fn Season.newly_annulled(self, ban: Ban) -> Set<Text> {
  Set.of(ban.matches).difference(@annulled)
}

pub spec fn Season.scope_of(self, ban: Ban) -> Scope {
  Scope {
    annulled: @newly_annulled(ban),
    cheaters: Set.of(ban.cheaters),
    annulled_earlier: @annulled,
    removed_earlier: @removed,
  }
}

// Whether a chain within the policy's limit leads to the player from a match that's newly annulled.
pub spec fn Season.is_reached(self, player: Text, ban: Ban) -> Bool {
  is_linked(player, @history, @history.size, @newly_annulled(ban), @rules.policy.max_hops)
}

// Whether the player queued with one of the ban's cheaters in a match that's newly annulled.
pub spec fn Season.is_partner(self, player: Text, ban: Ban) -> Bool {
  any game in @history {
    ban.matches.has(game.id) and not @annulled.has(game.id) and any seat in game.seats {
      seat.player == player and seat.party is not none and any other in game.seats {
        ban.cheaters.has(other.player) and other.team == seat.team and other.party == seat.party
      }
    }
  }
}

// All that's promised of an adjustment that the ban leads to.
pub spec fn Season.allows(self, adjustment: Adjustment, ban: Ban) -> Bool {
  player = adjustment.player
  @is_reached(player, ban)
    and @is_explained(adjustment, ban)
    and @undoes_what_is_owed(adjustment, ban)
    and not ban.cheaters.has(player)
    and not @removed.has(player)
    and @standings.get(player) == adjustment.before
    and adjustment.after.rating == adjustment.before.rating + adjustment.points
    and adjustment.points == adjustment.entries.sum(entry => entry.points) + adjustment.waived
    and (adjustment.waived == 0 or (adjustment.waived > 0 and adjustment.points == 0))
    and (@is_partner(player, ban)
      or (adjustment.rewards_revoked.is_empty()
        and adjustment.after.peak >= adjustment.before.peak
        and (adjustment.points >= 0 or @rules.policy.deduct_from_innocents)))
}

// Whether the adjustment says truly who its player is, and which matches are responsible.
pub spec fn Season.is_explained(self, adjustment: Adjustment, ban: Ban) -> Bool {
  adjustment.is_partner == @is_partner(adjustment.player, ban)
    and not adjustment.entries.is_empty()
    and every entry in adjustment.entries {
      is_own_entry(entry, adjustment.player, @history, @newly_annulled(ban))
    }
}

// Whether the adjustment undoes exactly what the policy owes from the newly annulled matches, and
// takes nothing from a match that was annulled earlier. With no hops, that's all that it does.
pub spec fn Season.undoes_what_is_owed(self, adjustment: Adjustment, ban: Ban) -> Bool {
  debt = total_owed(adjustment.player, @history, @scope_of(ban), @rules.policy)
  total_undone(adjustment.entries) == debt
    and (@rules.policy.max_hops > 0 or adjustment.points == debt + adjustment.waived)
    and every entry in adjustment.entries { is_in_scope(entry, @scope_of(ban), @rules.policy) }
}

// Whether everyone in a newly annulled match has an entry for what the policy owes them from it.
pub spec fn Season.is_paid_in_full(self, repair: Repair, ban: Ban) -> Bool {
  every game in @history {
    every seat in game.seats {
      if is_owed(seat, game, @scope_of(ban), @rules.policy) {
        any adjustment in repair.adjustments {
          adjustment.player == seat.player
            and pays(adjustment.entries, seat, game, Set.of(ban.cheaters), @rules.policy)
        }
      }
    }
  }
}

// Works out what the ban would do, and changes nothing. `formula` returns the points that each seat
// of a match wins, going by the seats' `before` ratings.
pub fn Season.plan(self, ban: Ban, formula: pure fn([Seat]) -> List<Points>) -> Repair {
  claim if succeeds {
    every adjustment in result.adjustments { @allows(adjustment, ban) }
  }

  claim if succeeds {
    result.adjusts_nobody_twice() and @is_paid_in_full(result, ban)
  }

  // Under the default policy, an innocent player gets back all that they lost in an annulled match.
  claim if succeeds
      and @rules.policy.opponents == :refund_loss
      and @rules.policy.teammates == :refund_loss {
    every game in @history {
      every seat in game.seats {
        if result.annulled.has(game.id)
            and seat.after < seat.before
            and not ban.cheaters.has(seat.player)
            and not @removed.has(seat.player)
            and not @is_partner(seat.player, ban) {
          any adjustment in result.adjustments {
            adjustment.player == seat.player and any entry in adjustment.entries {
              entry.match_id == game.id and seat.after + entry.points == seat.before
            }
          }
        }
      }
    }
  }

  claim if succeeds and ban.matches.all(id => @annulled.has(id)) { result.adjustments.is_empty() }
  claim if succeeds {
    every id in ban.matches { @annulled.has(id) or result.annulled.has(id) }
  }

  claim if succeeds {
    every id in ban.cheaters { @removed.has(id) or result.removed.has(id) }
  }

  @check(ban)
  named = Set.of(ban.matches)
  scope = Scope {
    annulled: named.difference(@annulled),
    cheaters: Set.of(ban.cheaters),
    annulled_earlier: @annulled,
    removed_earlier: @removed,
  }

  partners = partners_in(@history, scope)
  accounts = replay(@history, scope, @rules.policy, formula)
  var adjustments = List<Adjustment>()
  for player, account in accounts {
    invariant every adjustment in adjustments { @allows(adjustment, ban) }
    invariant every adjustment in adjustments { not _rest.has(adjustment.player) }
    invariant every name, done in accounts {
      _rest.has(name) or any adjustment in adjustments {
        adjustment.player == name and adjustment.entries == done.entries
      }
    }

    invariant every j in 0..adjustments.size {
      every i in 0..j { adjustments[i].player != adjustments[j].player }
    }

    adjustment = settle(@finding(player, account, partners.has(player)), @rules)
    prove @is_reached(player, ban)
    prove if partners.has(player) { @is_partner(player, ban) }
    prove if @is_partner(player, ban) { partners.has(player) }
    prove @is_explained(adjustment, ban)
    prove @undoes_what_is_owed(adjustment, ban)
    prove @allows(adjustment, ban)
    adjustments.push(adjustment)
  }

  Repair {
    number: @repair_count + 1,
    matches_played: @history.size,
    removed: scope.cheaters.difference(@removed).keys(),
    annulled: scope.annulled.keys(),
    already_annulled: named.intersection(@annulled).keys(),
    adjustments,
  }
}

// Plans the repair, and makes it part of the season. A ban that's refused changes nothing.
pub fn Season.annul(edit self, ban: Ban, formula: pure fn([Seat]) -> List<Points>) -> Repair {
  claim if fails { identical(self, old self) }
  claim if succeeds {
    every adjustment in result.adjustments { (old self).allows(adjustment, ban) }
  }

  claim if succeeds {
    result.adjusts_nobody_twice() and (old self).is_paid_in_full(result, ban)
  }

  // A player who isn't reached doesn't change, and nor does a cheater.
  claim every player: Text {
    if not (old self).is_reached(player, ban)
        or ban.cheaters.has(player)
        or (old @removed).has(player) {
      @standings.get(player) == (old @standings).get(player)
    }
  }

  // An innocent player keeps every reward.
  claim every player, was in old @standings {
    (old self).is_partner(player, ban)
      or (@standings.get(player) is some(now) and now.peak >= was.peak)
  }

  // The ban is remembered, and annulling its matches again changes nobody's standing.
  claim if succeeds {
    ban.matches.all(id => @annulled.has(id)) and ban.cheaters.all(id => @removed.has(id))
  }

  claim if succeeds and ban.matches.all(id => (old @annulled).has(id)) {
    result.adjustments.is_empty() and identical(@standings, old @standings)
  }

  repair = @plan(ban, formula)
  @commit(repair)
  repair
}

// Makes a saved repair part of the season. Call this when the history is as long as it was for that
// repair. One that doesn't fit, or is already part of the season, is refused and changes nothing.
pub fn Season.restore(edit self, repair: Repair) {
  claim if fails { identical(self, old self) }
  claim if succeeds {
    repair.annulled.all(id => @annulled.has(id) and not (old @annulled).has(id))
  }

  claim if succeeds { repair.removed.all(id => @removed.has(id)) }

  if not @fits(repair) { fail Misfit { number: repair.number } }
  @commit(repair)
}

fn Season.fits(self, repair: Repair) -> Bool {
  repair.number == @repair_count + 1
    and repair.matches_played == @history.size
    and repair.annulled.all(id => @positions.has(id) and not @annulled.has(id))
    and Set.of(repair.adjustments.map(each => each.player)).size == repair.adjustments.size
    and repair.adjustments.all(each => {
      @standings.get(each.player) == each.before
        and @corrected_career(each.player, each.entries) is not none
        and each.adds_up()
    })
}

fn Season.commit(edit self, repair: Repair) {
  claim every player: Text {
    @standings.get(player) == (old @standings).get(player) or any adjustment in repair.adjustments {
      adjustment.player == player and @standings.get(player) == adjustment.after
    }
  }

  if repair.is_empty() { return }
  for adjustment in repair.adjustments {
    @standings[adjustment.player] = adjustment.after

    // A loss that's waived never happened, so a later repair mustn't refund it.
    if adjustment.waived == 0 { @amend(adjustment.player, adjustment.entries) }
  }

  @annulled.extend(repair.annulled)
  @removed.extend(repair.removed)
  @repair_count += 1
}

fn Season.amend(edit self, player: Str, entries: [Entry]) {
  career = @corrected_career(player, entries) else panic("entries follow the history")
  for step in career {
    edit seat = @history[step.appearance.position].seats[step.appearance.seat]
    seat.before = step.before
    seat.after = step.after
  }
}

fn Season.check(self, ban: Ban) {
  for cheater in ban.cheaters {
    if not @standings.has(cheater) { fail BanError.unknown_player(cheater) }
  }

  cheaters = Set.of(ban.cheaters)
  for id in ban.matches {
    position = @positions.get(id) else fail BanError.unknown_match(id)
    if not @history[position].seats.any(seat => cheaters.has(seat.player)) {
      fail BanError.no_cheater_in(id)
    }
  }
}

fn partners_in(history: [Match], scope: Scope) -> Set<Text> {
  claim every player in result {
    any game in history {
      scope.annulled.has(game.id) and any seat in game.seats {
        seat.player == player and role_of(seat, game, scope.cheaters) == :partner
      }
    }
  }

  claim every game in history {
    every seat in game.seats {
      if scope.annulled.has(game.id) and role_of(seat, game, scope.cheaters) == :partner {
        result.has(seat.player)
      }
    }
  }

  var partners = Set<Text>()
  for game in history {
    if not scope.annulled.has(game.id) { continue }
    for seat in game.seats {
      if role_of(seat, game, scope.cheaters) == :partner { partners.add(seat.player) }
    }
  }

  partners
}

fn Season.finding(self, player: Str, account: Account, is_partner: Bool) -> Finding {
  career = @corrected_career(player, account.entries) else panic("entries follow the history")
  Finding {
    player,
    is_partner,
    standing: @standings[player],
    recorded_peak: career.map(step => step.recorded_high).max() else panic("they have played"),
    corrected_peak: career.map(step => max(step.before, step.after)).max()
      else panic("they have played"),
    entries: account.entries,
  }
}

// A player's corrected ratings around one match, and the higher of the two that were recorded.
data Step { appearance: Appearance, before: Int, after: Int, recorded_high: Int }

// Returns none unless the entries are for the player's own matches, in the order of play.
fn Season.corrected_career(self, player: Str, entries: [Entry]) -> List<Step>? {
  var steps = List<Step>(), offset = 0, used = 0
  for appearance in try @careers.get(player) {
    game = @history[appearance.position]
    seat = game.seats[appearance.seat]
    before = seat.before + offset
    if entries.get(used) is some(entry) and entry.match_id == game.id {
      offset += entry.points
      used += 1
    }

    recorded_high = max(seat.before, seat.after)
    steps.push(Step { appearance, before, after: seat.after + offset, recorded_high })
  }

  if used == entries.size { steps } else { none }
}
