// The library's entry point: record a season's matches, and then annul some of them.
//
// A repair amends the history to what it should have been. So a later repair starts from the
// corrected ratings, and only has to follow its own matches.
part appeals, specs/promises, proofs/season

import ./adjustments { Adjustment, Finding, Rules, Standing, has_no_player_twice, settle }
import ./gains { TakenGains, has_no_match_twice }
import ./matches { Flaw, Match, Points, Seat }
import ./policy { Policy, role_of, shares_party_name }
import ./repairs { Ban, Repair }
import ./replay {
  Account, Accounts, Clearing, Entry, Scope, are_justified, combined, have_paid, have_returned,
  have_taken_back, hold_only_dues, hold_only_retakes, is_combination, only_meet_in_replays,
  replay_annulments, replay_retakes, replay_returns, retaken_from,
}
import ./specs/chains { is_linked, plays_in }
import ./specs/owed_by_appeals { are_due, is_due, is_return, returns_to }
import ./specs/owed_by_bans {
  has_forfeit_gain, has_party, has_retaken_gain, is_given_back, is_in_scope, is_owed, is_own_entry,
  is_retake_replay, owes_back, pays, total_owed, total_owed_back, total_taken_back, total_undone,
  true_role, undoes_gain,
}

pub type Season {
  pub readonly rules: Rules,
  pub readonly history: List<Match> = [],
  pub readonly standings: Map<Text, Standing> = Map(),
  pub readonly annulled: Set<Text> = Set(),
  pub readonly removed: Set<Text> = Set(),
  pub readonly taken: TakenGains = TakenGains.new(),
  pub readonly late_seats: List<LateSeat> = [],  // These are in the order of play.
  repair_count: Int = 0,
  positions: Map<Text, Int> = Map(),             // Where each match is in the history.
  careers: Map<Text, List<Appearance>> = Map(),  // Each player's seats, in the order of play.
  heights: Map<Text, Heights> = Map(),           // Only those who have been partners have these.

  // A player's rating just before each repair that has listed them since their last match.
  stale_ratings: Map<Text, List<Int>> = Map(),
}
  // The indexes agree with the history, in which no two matches share an id.
  claim every position, game in @history { @positions.get(game.id) == position }
  claim every id, position in @positions { @history.get(position) is some(game) and game.id == id }
  claim are_own_seats(@careers, @history)
  claim every _, career in @careers { is_in_order(career) }
  claim every game in @history { game.seats_nobody_twice() }

  // No annulled match or repair's number is ever forgotten.
  claim @repair_count >= 0
  claim every method {
    @annulled.has_all(old @annulled) and @repair_count >= old @repair_count
  }

  // Nor is a removed cheater. The methods that can apply an appeal each say whom it clears.
  claim every method except [appeal, restore, commit] { @removed.has_all(old @removed) }

  // However bans and appeals alternate, no loss is refunded twice, and no more of a gain is
  // returned than was taken.
  claim every pub method { @pays_only_losses(old self) }

// A player's first seat since one or more repairs, if it starts at a rating that they had just
// before one of those, and not at their repaired rating.
pub data LateSeat { player: Text, match_id: Text }

// A player's seat in one match. The credited ratings are those that count for rewards. They're
// above the history's where a repair has lowered those through no fault of the player's.
data Appearance { position: Int, seat: Int, credited: Ratings }
data Ratings { before: Int, after: Int }

fn Ratings.high(self) -> Int { max(@before, @after) }

fn Ratings.raise_to(edit self, other: Ratings) {
  @before = max(@before, other.before)
  @after = max(@after, other.after)
}

pub type RecordError = flawed(Flaw) | recorded_twice(match_id: Text)

pub RecordError is Shown {
  fn text(self) -> Text {
    match self {
      :flawed(flaw) => flaw.text()
      :recorded_twice(id) => "match {id} is already in the history"
    }
  }
}

pub type BanError = unknown_player(Text) | unknown_match(Text) | no_cheater_in(Text)

pub BanError is Shown {
  fn text(self) -> Text {
    match self {
      :unknown_player(player) => "player {player} isn't in the history"
      :unknown_match(id) => "match {id} isn't in the history"
      :no_cheater_in(id) => "none of the cheaters played in match {id}"
    }
  }
}

pub data Misfit { number: Int }

pub Misfit is Shown {
  fn text(self) -> Text {
    "repair {@number} doesn't fit the history and the repairs before it"
  }
}

pub fn Season.new(take rules: Rules) -> Season { Season { rules } }

// Adds the next match that was played. A match that's refused changes nothing.
pub fn Season.record(edit self, take game: Match) {
  claim if fails { identical(self, old self) }
  claim fails == (game.flaw() is not none or (old @history).any(earlier => earlier.id == game.id))
  claim if succeeds { @history == old @history + [game] }
  claim every player: Text {
    plays_in(player, game) or @standings.get(player) == (old @standings).get(player)
  }

  // Each player holds the rewards of the ratings that the match began and ended with.
  claim if succeeds {
    every seat in game.seats {
      @standings.get(seat.player) is some(now) and now.peak >= max(seat.before, seat.after)
    }
  }

  // Playing on never costs a reward.
  claim every player, was in old @standings {
    @standings.get(player) is some(now) and now.peak >= was.peak
  }

  if game.flaw() is some(flaw) { fail RecordError.flawed(flaw) }
  if @positions.has(game.id) { fail RecordError.recorded_twice(game.id) }
  position = @history.size
  for index, seat in game.seats {
    invariant are_own_seats(@careers, @history + [game])
    invariant every _, career in @careers {
      is_in_order(career) and every each in career {
        each.position < position or (each.position == position and each.seat < index)
      }
    }

    credited = Ratings { before: seat.before, after: seat.after }
    peak = credited.high()
    edit standing = @standings.get_or_insert(seat.player, Standing { rating: seat.after, peak })
    stale = @stale_ratings.swap_remove(seat.player)
    if stale is some(ratings) and ratings.has(seat.before) and seat.before != standing.rating {
      @late_seats.push(LateSeat { player: seat.player, match_id: game.id })
    }

    standing = Standing { rating: seat.after, peak: max(standing.peak, peak) }
    @careers.get_or_insert(seat.player, []).push(Appearance { position, seat: index, credited })
  }

  @positions[game.id] = position
  @history.push(game)
}

// Returns a ban on every match that the cheaters played.
pub fn Season.ban_all_matches(self, cheaters: [Text]) -> Ban {
  banned = Set.of(cheaters)
  var matches = List<Text>()
  for game in @history {
    if game.seats.any(seat => banned.has(seat.player)) { matches.push(game.id) }
  }

  Ban { cheaters: copy cheaters, matches }
}

// Works out what the ban would do, and changes nothing. `formula` returns the points that each seat
// of a match wins, going by the seats' `before` ratings.
pub fn Season.plan(self, ban: Ban, formula: pure fn([Seat]) -> List<Points>) -> Repair {
  claim (fails BanError) == not @is_valid(ban)
  claim if succeeds {
    every adjustment in result.adjustments { @allows(adjustment, ban) }
  }

  claim if succeeds {
    has_no_player_twice(result.adjustments) and @pays_all_it_must(result, ban)
  }

  // `min_points` only leaves adjustments out, and exactly those that needn't be listed.
  claim if succeeds {
    @plan_in_full(ban, formula) returns full and @is_shortened(result, full)
  }

  // Under the default policy, an innocent player gets back all that they lost in an annulled match,
  // whatever `min_points` is.
  claim if succeeds
      and @rules.policy.opponents == :refund_loss
      and @rules.policy.teammates == :refund_loss {
    every game in @history {
      every seat in game.seats {
        if result.annulled.has(game.id)
            and seat.after < seat.before
            and not ban.cheaters.has(seat.player)
            and not @removed.has(seat.player)
            and not @is_partner(seat.player, ban) {
          any adjustment in result.adjustments {
            adjustment.player == seat.player and any entry in adjustment.entries {
              entry.match_id == game.id and seat.after + entry.points == seat.before
            }
          }
        }
      }
    }
  }

  // No partner keeps a gain from any of the ban's matches, whichever ban annulled it first.
  claim if succeeds { @takes_every_gain(result, ban) }

  // A player who queued alone in the ban's matches isn't taken for a partner, and keeps every
  // reward.
  claim if succeeds {
    every adjustment in result.adjustments {
      if every game in @history {
        every seat in game.seats {
          not (ban.matches.has(game.id) and seat.player == adjustment.player and has_party(seat))
        }
      } {
        not adjustment.is_partner and adjustment.rewards_revoked.is_empty()
      }
    }
  }

  claim if succeeds and ban.matches.all(id => @annulled.has(id)) {
    result.annulled.is_empty()
      and every adjustment in result.adjustments { @only_takes_back(adjustment, ban) }
  }

  claim if succeeds { @is_recorded_in(result, ban) }
  claim if succeeds { @can_take(result) }
  claim if succeeds {
    result.number == if result.is_empty() { 0 } else { @repair_count + 1 }
  }

  var repair = @plan_in_full(ban, formula)
  spec full = repair
  repair.adjustments.retain(each => each.is_worth_listing(@rules.policy.min_points))
  prove every each in repair.adjustments { @can_take_in_ban(each, repair) } by {
    @a_part_fits_without_the_others(each, full, repair)
  }

  repair
}

// The repair with `min_points` at 0, which leaves nobody out.
fn Season.plan_in_full(self, ban: Ban, formula: pure fn([Seat]) -> List<Points>) -> Repair {
  claim (fails BanError) == not @is_valid(ban)
  claim if succeeds {
    every adjustment in result.adjustments { @allows(adjustment, ban) }
  }

  claim if succeeds {
    @is_paid_in_full(result, ban) and @takes_every_gain(result, ban)
  }

  claim if succeeds and ban.matches.all(id => @annulled.has(id)) {
    result.annulled.is_empty()
      and every adjustment in result.adjustments { @only_takes_back(adjustment, ban) }
  }

  claim if succeeds { @is_recorded_in(result, ban) and @can_take(result) }
  claim if succeeds {
    result.number == if result.is_empty() { 0 } else { @repair_count + 1 }
  }

  @check(ban)
  named = Set.of(ban.matches)
  scope = Scope {
    newly_annulled: named.difference(@annulled),
    cheaters: Set.of(ban.cheaters),
    annulled_earlier: @annulled,
    already_annulled: named.intersection(@annulled),
    removed_earlier: @removed,
  }

  prove @is_scope_of(scope, ban)
  policy = Policy { ..@rules.policy, min_points: 0 }
  partners = partners_in(@history, scope, policy)
  accounts = replay_annulments(@history, scope, policy, formula)
  retakes = replay_retakes(@history, scope, @taken, policy, formula)
  proof debts_ignore_min_points(accounts, retakes, @history, scope, @taken, @rules.policy)
  adjustments = @settle_all(accounts, retakes, partners)
  prove every adjustment in adjustments {
    adjustment.is_partner == @is_partner(adjustment.player, ban)
  } by {
    @partners_agree(adjustment.player, ban, scope)
  }

  prove every adjustment in adjustments { @is_explained(adjustment, ban) } by {
    @a_settlement_is_explained(adjustment, ban, scope, accounts, retakes, partners)
  }

  prove every adjustment in adjustments {
    @only_takes_back(adjustment, ban)
      or (@is_reached(adjustment.player, ban) and not ban.matches.all(id => @annulled.has(id)))
  } by {
    @old_matches_only_take(adjustment, ban, scope, accounts, retakes, partners)
  }

  prove every adjustment in adjustments { @undoes_what_is_owed(adjustment, ban) } by {
    @a_settlement_is_explained(adjustment, ban, scope, accounts, retakes, partners)
    without_hops_all_is_undone(adjustment.entries, scope, @rules.policy)
  }

  var repair = Repair {
    number: 0,
    matches_played: @history.size,
    removed: scope.cheaters.difference(@removed).keys(),
    annulled: scope.newly_annulled.keys(),
    already_annulled: scope.already_annulled.keys(),
    adjustments,
    replays_retakes: if retakes.is_empty() { none } else { true },
  }

  if not repair.is_empty() { repair.number = @repair_count + 1 }
  prove every id: Text { repair.annulled.has(id) == scope.newly_annulled.has(id) }
  prove every id in scope.already_annulled { repair.already_annulled.has(id) }
  prove @is_recorded_in(repair, ban)
  prove every adjustment in repair.adjustments { @can_take_in_ban(adjustment, repair) } by {
    @a_planned_part_fits(adjustment, repair, ban, scope, accounts, retakes, partners)
  }

  prove @can_take(repair)
  proof @settling_pays(repair, ban, scope, accounts, retakes, partners)
  repair
}

// Plans the repair, and makes it part of the season. A ban that's refused changes nothing.
pub fn Season.annul(edit self, ban: Ban, formula: pure fn([Seat]) -> List<Points>) -> Repair {
  claim if fails { identical(self, old self) }
  claim if succeeds {
    every adjustment in result.adjustments { (old self).allows(adjustment, ban) }
  }

  claim if succeeds {
    has_no_player_twice(result.adjustments) and (old self).pays_all_it_must(result, ban)
  }

  claim (fails BanError) == not (old self).is_valid(ban)
  claim if succeeds { (old self).is_recorded_in(result, ban) }

  claim if succeeds { @has_applied(result, old self) }
  claim if succeeds {
    only_rerates(@history, old @history, result.adjustments.map(each => each.player))
  }

  claim if succeeds {
    (old self).can_take(result) and identical(self, (old self).with_repair(result))
  }

  // A player who isn't reached and has no gain to give back doesn't change, and nor does a cheater.
  claim every player: Text {
    if not ((old self).is_reached(player, ban) or (old self).gives_back(player, ban))
        or ban.cheaters.has(player)
        or (old @removed).has(player) {
      @standings.get(player) == (old @standings).get(player)
    }
  }

  // An innocent player keeps every reward.
  claim every player, was in old @standings {
    (old self).is_partner(player, ban)
      or (@standings.get(player) is some(now) and now.peak >= was.peak)
  }

  // The ban is remembered, and annulling its matches again can only take back partners' gains.
  claim if succeeds {
    ban.matches.all(id => @annulled.has(id)) and ban.cheaters.all(id => @removed.has(id))
  }

  claim if succeeds and ban.matches.all(id => (old @annulled).has(id)) {
    every adjustment in result.adjustments { (old self).only_takes_back(adjustment, ban) }
  }

  claim if succeeds and result.adjustments.is_empty() { identical(@standings, old @standings) }
  claim if ban.matches.all(id => (old @annulled).has(id)) { @raises_nobody(old self) }

  // Nobody gives back a gain twice: the history then shows none, and it never comes back.
  claim if succeeds { @shows_gains_gone(old self, ban) }
  claim @only_clears_gains(old self)
  claim if succeeds { @keeps_count(old self, result.adjustments, is_appeal: false) }

  // A repair that adjusts someone has a number that no earlier call returned.
  claim if succeeds {
    result.number <= @repair_count
      and (result.adjustments.is_empty() or result.number > old @repair_count)
  }

  repair = @plan(ban, formula)
  spec earlier = self
  @commit(repair)
  proof @annulled_gains_only_clear(earlier, repair)
  proof @counting_prevents_overpaying(earlier, repair)
  proof @taken_gains_are_gone(earlier, repair, ban)
  repair
}

// Makes a saved repair part of the season. Call this when the history is as long as it was for that
// repair. One that doesn't fit, or is already part of the season, is refused and changes nothing.
pub fn Season.restore(edit self, repair: Repair) {
  claim if fails { identical(self, old self) }
  claim if succeeds {
    repair.annulled.all(id => @annulled.has(id) and not (old @annulled).has(id))
  }

  claim if succeeds { repair.removed.all(id => @removed.has(id)) }
  claim every name in old @removed { @removed.has(name) or repair.cleared.has(name) }
  claim succeeds == (old self).can_take(repair)
  claim if succeeds { @has_applied(repair, old self) }
  claim only_rerates(@history, old @history, repair.adjustments.map(each => each.player))
  claim if succeeds { identical(self, (old self).with_repair(repair)) }

  // The rest hold whoever made the repair. A cheater gets nothing. Unless a ban newly annuls a
  // match, it changes nobody but a partner who has a gain to give back.
  claim every player: Text {
    if @removed.has(player)
        or (repair.annulled.is_empty()
          and not repair.is_appeal()
          and not (old self).may_give_back(player, repair)) {
      @standings.get(player) == (old @standings).get(player)
    }
  }

  claim if repair.annulled.is_empty() and not repair.is_appeal() { @raises_nobody(old self) }

  // Once a match is annulled, no ban changes anyone's points from it, but for a partner's gain.
  claim if succeeds and not repair.is_appeal() {
    every adjustment in repair.adjustments {
      every entry in adjustment.entries {
        not (old @annulled).has(entry.match_id)
          or (old self).may_take_back(entry, adjustment.player, repair)
      }
    }
  }

  claim repair.is_appeal() or @only_clears_gains(old self)
  claim if succeeds {
    @keeps_count(old self, repair.adjustments, repair.is_appeal())
  }

  // An appeal costs nobody anything, and changes only the cleared players and their parties.
  claim if repair.is_appeal() {
    @lowers_nobody(old self) and every player: Text {
      (old self).is_concerned(player, repair.cleared)
        or @standings.get(player) == (old @standings).get(player)
    }
  }

  // Only someone who queued with a removed cheater, in one of its matches, can lose a reward.
  claim every player, was in old @standings {
    (old self).may_be_partner(player, repair)
      or (old self).may_give_back(player, repair)
      or (@standings.get(player) is some(now) and now.peak >= was.peak)
  }

  if not @fits(repair) { fail Misfit { number: repair.number } }
  spec earlier = self
  @commit(repair)
  proof @annulled_gains_only_clear(earlier, repair)
  proof @counting_prevents_overpaying(earlier, repair)
}

// The policy and the tiers may have changed since, so this only checks what holds under any rules.
fn Season.fits(self, repair: Repair) -> Bool {
  claim result == @can_take(repair)
  claim if result and repair.is_appeal() { @stays_in_parties(repair) }

  if not repair.is_empty() and repair.number != @repair_count + 1 { return false }
  if repair.matches_played != @history.size { return false }
  if repair.is_appeal() { return @appeal_fits(repair) }
  if not repair.annulled.all(id => @positions.has(id) and not @annulled.has(id)) { return false }
  cheaters = @removed.union(Set.of(repair.removed))
  sets = SavedBan {
    newly_annulled: Set.of(repair.annulled),
    already_annulled: Set.of(repair.already_annulled),
    partners: possible_partners(repair.annulled.map(id => @history[@positions[id]]), cheaters),
    cheaters,
  }

  prove @has_sets_of(sets, repair)
  var adjusted = Set<Text>()
  for index, each in repair.adjustments {
    invariant has_no_player_twice(repair.adjustments[..index])
    invariant every name in adjusted {
      any done in repair.adjustments[..index] { done.player == name }
    }

    invariant every done in repair.adjustments[..index] {
      adjusted.has(done.player) and @can_take_in_ban(done, repair)
    }

    if not adjusted.add(each.player) or not @part_fits(each, repair, sets) { return false }
  }

  true
}

// The matches and players that a saved ban's adjustments are checked against.
data SavedBan {
  newly_annulled: Set<Text>,
  already_annulled: Set<Text>,
  cheaters: Set<Text>,
  partners: Set<Text>,
}

fn Season.part_fits(self, each: Adjustment, repair: Repair, sets: SavedBan) -> Bool {
  proved require @has_sets_of(sets, repair)
  claim result == @can_take_in_ban(each, repair)

  prove every entry in each.entries {
    if @annulled.has(entry.match_id) and not sets.cheaters.has(each.player) {
      @may_take_back(entry, each.player, repair)
        == (sets.already_annulled.has(entry.match_id)
          and undoes_partners_gain(entry, each.player, @history, sets.cheaters))
    }
  }

  gives_back = each.entries.any(entry => @annulled.has(entry.match_id))
  may_gain = not repair.annulled.is_empty() and not @are_all_annulled(each.entries)
  may_retake = gives_back and repair.replays_retakes == true
  not sets.cheaters.has(each.player)
    and (not each.is_partner or sets.partners.has(each.player) or gives_back)
    and (not gives_back or (each.is_partner and each.waived == 0))
    and (may_gain
      or (each.points <= 0
        and each.after.peak <= each.before.peak
        and each.rewards_earned.is_empty()))
    and @standings.get(each.player) == each.before
    and each.entries.all(entry => if @annulled.has(entry.match_id) {
      sets.already_annulled.has(entry.match_id)
        and @is_partners_gain(entry, each.player, sets.cheaters)
    } else {
      sets.newly_annulled.has(entry.source)
        or (may_retake
          and entry.role is none
          and sets.already_annulled.has(entry.source)
          and @annulled.has(entry.source))
    })
    and @corrected_career(each.player, each.entries) is not none
    and each.adds_up()
}

// Whether the entry takes back just the gain that the player still has from a match as a partner.
fn Season.is_partners_gain(self, entry: Entry, player: Str, cheaters: Set<Text>) -> Bool {
  claim result == undoes_partners_gain(entry, player, @history, cheaters)

  game = @history[@positions.get(entry.match_id) else return false]
  entry.role == :partner
    and entry.source == game.id
    and entry.points < 0
    and game.seats.any(seat => {
      seat.player == player
        and entry.points == seat.before - seat.after
        and role_of(seat, game, cheaters) == :partner
    })
}

// Returns those whom a saved repair may call partners.
fn possible_partners(games: [Match], cheaters: Set<Text>) -> Set<Text> {
  claim every player: Text {
    result.has(player) == any game in games { may_be_partner_in(player, game, cheaters) }
  }

  var partners = Set<Text>()
  for game in games {
    for seat in game.seats {
      if shares_party_name(seat, game, cheaters) { partners.add(seat.player) }
    }
  }

  partners
}

fn Season.commit(edit self, repair: Repair) {
  claim every player: Text {
    @standings.get(player) == (old @standings).get(player) or any adjustment in repair.adjustments {
      adjustment.player == player and @standings.get(player) == adjustment.after
    }
  }

  claim if repair.adjustments.is_empty() { identical(@standings, old @standings) }
  claim @repair_count == old @repair_count + if repair.is_empty() { 0 } else { 1 }
  claim if has_no_player_twice(repair.adjustments) {
    every adjustment in repair.adjustments { @standings.get(adjustment.player) == adjustment.after }
  }

  claim every id: Text {
    @annulled.has(id) == ((old @annulled).has(id) or repair.annulled.has(id))
  }

  claim every name: Text {
    @removed.has(name)
      == (((old @removed).has(name) or repair.removed.has(name)) and not repair.cleared.has(name))
  }

  spec players = repair.adjustments.map(each => each.player)
  claim only_rerates(@history, old @history, players)
  claim if has_no_player_twice(repair.adjustments) {
    shows_entries(@history, old @history, repair.adjustments)
  }

  claim if has_no_player_twice(repair.adjustments) {
    @keeps_count(old self, repair.adjustments, repair.is_appeal())
  }

  if repair.is_empty() { return }
  for done, adjustment in repair.adjustments {
    invariant only_rerates(@history, old @history, players)
    invariant if has_no_player_twice(repair.adjustments) {
      shows_entries(@history, old @history, repair.adjustments[..done])
    }

    invariant if has_no_player_twice(repair.adjustments) {
      @keeps_count(old self, repair.adjustments[..done], repair.is_appeal())
    }

    @standings[adjustment.player] = adjustment.after
    @stale_ratings.get_or_insert(adjustment.player, []).push(adjustment.before.rating)

    // A loss that's waived never happened, so a later repair mustn't refund it.
    entries = adjustment.charged_entries()
    if repair.is_appeal() {
      if @taken.are_all_returned(adjustment.player, entries) { @regain_heights(adjustment.player) }
      @taken.remove(adjustment.player, entries)
    } else {
      if adjustment.is_partner { @note_heights(adjustment.player, adjustment.before.peak) }
      @taken.add(adjustment.player, entries, @annulled, repair.replays_retakes == true)
    }

    @amend(adjustment.player, entries)
  }

  @annulled.extend(repair.annulled)
  @removed.extend(repair.removed)
  @removed.remove_all(Set.of(repair.cleared))
  @repair_count += 1
}

fn Season.amend(edit self, player: Str, entries: [Entry]) {
  claim only_rerates(@history, old @history, [player])
  claim has_booked(@history, old @history, player, entries)
  claim has_no_match_twice(entries)

  career = @corrected_career(player, entries) else panic("entries follow the history")
  for done, step in career {
    invariant only_rerates(@history, old @history, [player])
    invariant every each in career[..done] {
      gain_at(@history, each.appearance.position, each.appearance.seat)
        == each.corrected.after - each.corrected.before
    }

    invariant every position, game in old @history {
      every index, _ in game.seats {
        gain_at(@history, position, index) == gain_at(old @history, position, index)
          or any each in career[..done] {
            each.appearance.position == position and each.appearance.seat == index
          }
      }
    }

    edit seat = @history[step.appearance.position].seats[step.appearance.seat]
    seat.before = step.corrected.before
    seat.after = step.corrected.after
  }

  @careers[player] = career.map(step => step.appearance)
}

fn Season.check(self, ban: Ban) {
  claim succeeds == @is_valid(ban)

  for cheater in ban.cheaters {
    if not @standings.has(cheater) { fail BanError.unknown_player(cheater) }
  }

  cheaters = Set.of(ban.cheaters)
  for id in ban.matches {
    position = @positions.get(id) else fail BanError.unknown_match(id)
    if not @history[position].seats.any(seat => cheaters.has(seat.player)) {
      fail BanError.no_cheater_in(id)
    }
  }
}

// A match that's already annulled only makes a partner of someone who has a gain to give back.
fn partners_in(history: [Match], scope: Scope, policy: Policy) -> Set<Text> {
  claim every player: Text {
    result.has(player) == is_partner_in(player, history, scope, policy)
  }

  var partners = Set<Text>()
  for position, game in history {
    invariant every player: Text {
      partners.has(player) == is_partner_in(player, history[..position], scope, policy)
    }

    is_new = scope.newly_annulled.has(game.id)
    if not is_new and not scope.already_annulled.has(game.id) { continue }
    for index, seat in game.seats {
      invariant every player: Text {
        partners.has(player)
          == (is_partner_in(player, history[..position], scope, policy)
            or any done in game.seats[..index] {
              done.player == player and makes_partner(done, game, scope, policy)
            })
      }

      if role_of(seat, game, scope.cheaters) != :partner { continue }
      if is_new or policy.already_annulled_correction(:partner, seat.after - seat.before) != 0 {
        partners.add(seat.player)
      }
    }
  }

  partners
}

// Returns one adjustment for each account, with the replay of the player's retaken gains added.
fn Season.settle_all(
  self,
  accounts: Accounts,
  retakes: Accounts,
  partners: Set<Text>,
) -> List<Adjustment> {
  proved require every player, account in accounts {
    only_meet_in_replays(account.entries, entries_in(retakes, player))
  }

  claim if succeeds { has_no_player_twice(result) }
  claim if succeeds {
    every adjustment in result { @is_settlement(adjustment, accounts, retakes, partners) }
  }

  claim if succeeds {
    every player, _ in accounts {
      any adjustment in result { adjustment.player == player }
    }
  }

  var adjustments = List<Adjustment>()
  for player, account in accounts {
    invariant every adjustment in adjustments {
      @is_settlement(adjustment, accounts, retakes, partners) and not _rest.has(adjustment.player)
    }

    entries = if retakes.get(player) is some(retake) {
      combined(player, account.entries, retake.entries, @positions)
    } else {
      copy account.entries
    }

    // The second test is for a player whose replays all cancel out.
    may_not_earn = @are_all_annulled(account.entries) or @are_all_annulled(entries)
    finding = Finding { ..@finding(player, entries, partners.has(player)), may_not_earn }
    adjustments.push(settle(finding, @rules))
  }

  adjustments
}

fn Season.are_all_annulled(self, entries: [Entry]) -> Bool {
  entries.all(entry => @annulled.has(entry.match_id))
}

fn Season.finding(self, player: Str, take entries: List<Entry>, is_partner: Bool) -> Finding {
  career = @corrected_career(player, entries) else panic("entries follow the history")
  Finding {
    player,
    is_partner,
    standing: @standings[player],
    credited_peak: career.map(step => step.was_credited.high()).max()
      else panic("they have played"),
    corrected_peak: career.map(step => step.appearance.credited.high()).max()
      else panic("they have played"),
    entries,
  }
}

// One of a player's matches as a repair leaves it, and what it counted for until then.
data Step { appearance: Appearance, corrected: Ratings, was_credited: Ratings }

// Returns none unless the entries are for the player's own matches, in the order of play.
fn Season.corrected_career(self, player: Str, entries: [Entry]) -> List<Step>? {
  claim result is none or has_no_match_twice(entries)
  claim if result is some(steps) {
    every step in steps {
      is_seat_of(player, step.appearance, @history)
        and step.appearance.credited.high() >= step.was_credited.high() - total_taken_back(entries)
    }
  }

  claim if result is some(steps) {
    @careers.get(player) is some(career) and follows_career(steps, career)
  }

  claim if result is some(steps) {
    every entry in entries {
      any step in steps { books(step, entry, @history) }
    }
  }

  claim if result is some(steps) {
    every step in steps {
      keeps_gain(step, @history) or any entry in entries { books(step, entry, @history) }
    }
  }

  // The offset is the player's correction so far. The forfeit is the part of it that takes back a
  // partner's gains, and hasn't been made up for since. Only that can lower what's credited.
  var steps = List<Step>(), offset = 0, forfeit = 0, used = 0
  career = try @careers.get(player)
  for done, appearance in career {
    invariant 0 <= used <= entries.size and 0 <= forfeit <= total_taken_back(entries[..used])
    invariant follows_career(steps, career[..done])
    invariant has_no_match_twice(entries[..used])
    invariant every entry in entries[..used] {
      any step in steps { books(step, entry, @history) }
    }

    invariant every step in steps {
      keeps_gain(step, @history) or any entry in entries { books(step, entry, @history) }
    }

    game = @history[appearance.position]
    seat = game.seats[appearance.seat]
    was_credited = appearance.credited
    before = seat.before + offset
    credited_before = max(was_credited.before - forfeit, before)
    if entries.get(used) is some(entry) and entry.match_id == game.id {
      offset += entry.points
      if entry.role == :partner and entry.points < 0 { forfeit -= entry.points }
      forfeit = min(forfeit, max(-offset, 0))
      used += 1
    }

    after = seat.after + offset
    credited = Ratings { before: credited_before, after: max(was_credited.after - forfeit, after) }
    steps.push(Step {
      appearance: Appearance { ..appearance, credited },
      corrected: Ratings { before, after },
      was_credited,
    })
  }

  if used == entries.size { steps } else { none }
}
