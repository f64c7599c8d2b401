// Restoring a saved repair, once it's been checked against the season.
part of season

pub data Misfit { number: Int }

pub Misfit is Shown {
  fn text(self) -> Text {
    "repair {@number} doesn't fit the history and the repairs before it"
  }
}

// Makes a saved repair part of the season. Call this when the history is as long as it was for that
// repair. One that doesn't fit, or is already part of the season, is refused and changes nothing.
pub fn Season.restore(edit self, repair: Repair) {
  claim succeeds == (old self).can_take(repair)
  claim if fails { identical(self, old self) }
  claim if succeeds { @has_committed(repair, old self) }

  // The harm that no saved repair may do, whoever wrote it.
  claim @gives_cheaters_nothing(old self) and @revokes_only_from_partners(old self, repair)
  claim if repair.is_appeal() {
    @lowers_nobody(old self) and @changes_only_the_concerned(old self, repair)
  } else {
    @only_clears_gains(old self) and @needs_a_new_match_to_give(old self, repair)
  }

  claim if succeeds and not repair.is_appeal() { (old self).pays_no_match_again(repair) }

  if not @fits(repair) { fail Misfit { number: repair.number } }
  spec earlier = self
  @commit(repair)
  proof @annulled_gains_only_clear(earlier, repair)
  proof @counting_prevents_overpaying(earlier, repair)
}

// The policy and the tiers may have changed since, so this only checks what holds under any rules.
// Replays aren't worked out again.
fn Season.fits(self, repair: Repair) -> Bool {
  claim result == @can_take(repair)
  claim if result and repair.is_appeal() { @stays_in_parties(repair) }

  (repair.is_empty() or repair.number == @repair_count + 1)
    and repair.matches_played == @history.size
    and lists_each_player_once(repair.adjustments)
    and if repair.is_appeal() { @appeal_fits(repair) } else { @ban_fits(repair) }
}

fn lists_each_player_once(adjustments: [Adjustment]) -> Bool {
  claim result == has_no_player_twice(adjustments)

  var listed = Set<Text>()
  for index, each in adjustments {
    invariant every name: Text {
      listed.has(name) == any done in adjustments[..index] { done.player == name }
    }

    if not listed.add(each.player) { return false }
  }

  true
}

// Whether the adjustment starts from its player's standing, follows their matches and adds up.
fn Season.fits_player(self, each: Adjustment) -> Bool {
  @standings.get(each.player) == each.before
    and @corrected_career(each.player, each.entries) is not none
    and each.adds_up()
}

// The matches and players that a saved ban's adjustments are checked against.
data SavedBan {
  newly_annulled: Set<Text>,
  already_annulled: Set<Text>,
  cheaters: Set<Text>,
  partners: Set<Text>,
}

fn Season.ban_fits(self, repair: Repair) -> Bool {
  claim result
    == (every id in repair.annulled { @positions.has(id) and not @annulled.has(id) }
      and every each in repair.adjustments { @can_take_in_ban(each, repair) })

  if not repair.annulled.all(id => @positions.has(id) and not @annulled.has(id)) { return false }
  cheaters = @removed.union(Set.of(repair.removed))
  sets = SavedBan {
    newly_annulled: Set.of(repair.annulled),
    already_annulled: Set.of(repair.already_annulled),
    partners: possible_partners(repair.annulled.map(id => @history[@positions[id]]), cheaters),
    cheaters,
  }

  prove @has_sets_of(sets, repair)
  repair.adjustments.all(each => @fits_in_ban(each, repair, sets))
}

// Returns those whom a saved repair may call partners.
fn possible_partners(games: [Match], cheaters: Set<Text>) -> Set<Text> {
  claim every player: Text {
    result.has(player) == any game in games { may_be_partner_in(player, game, cheaters) }
  }

  var partners = Set<Text>()
  for game in games {
    for seat in game.seats {
      if shares_party_name(seat, game, cheaters) { partners.add(seat.player) }
    }
  }

  partners
}

fn Season.fits_in_ban(self, each: Adjustment, repair: Repair, sets: SavedBan) -> Bool {
  proved require @has_sets_of(sets, repair)
  claim result == @can_take_in_ban(each, repair)

  prove every entry in each.entries {
    if @annulled.has(entry.match_id) and not sets.cheaters.has(each.player) {
      @may_take_back(entry, each.player, repair)
        == (sets.already_annulled.has(entry.match_id)
          and undoes_partners_gain(entry, each.player, @history, sets.cheaters))
    }
  }

  not sets.cheaters.has(each.player)
    and @fits_player(each)
    and @is_partner_only_with_cause(each, sets)
    and @gains_only_from_new_matches(each, repair)
    and @takes_only_gains_from_annulled(each, sets)
    and @blames_only_the_bans_matches(each, repair, sets)
}

// A partner queued with a cheater in a newly annulled match, or else gives a gain back.
fn Season.is_partner_only_with_cause(self, each: Adjustment, sets: SavedBan) -> Bool {
  not each.is_partner or sets.partners.has(each.player) or @is_any_annulled(each.entries)
}

// Nobody gets points, a higher peak or a reward if the ban annuls nothing new, or if they only give
// gains back.
fn Season.gains_only_from_new_matches(self, each: Adjustment, repair: Repair) -> Bool {
  may_gain = not repair.annulled.is_empty() and not @are_all_annulled(each.entries)
  may_gain
    or (each.points <= 0 and each.after.peak <= each.before.peak and each.rewards_earned.is_empty())
}

// An entry for a match that's already annulled takes a partner's exact gain, which isn't waived.
fn Season.takes_only_gains_from_annulled(self, each: Adjustment, sets: SavedBan) -> Bool {
  each.entries.all(
    entry => not @annulled.has(entry.match_id)
      or (each.is_partner
        and each.waived == 0
        and sets.already_annulled.has(entry.match_id)
        and @is_partners_gain(entry, each.player, sets.cheaters))
  )
}

// Any other entry blames a newly annulled match, unless it's the replay of a retaken gain.
fn Season.blames_only_the_bans_matches(
  self,
  each: Adjustment,
  repair: Repair,
  sets: SavedBan,
) -> Bool {
  may_retake = repair.replays_retakes == true and @is_any_annulled(each.entries)
  each.entries.all(
    entry => @annulled.has(entry.match_id)
      or sets.newly_annulled.has(entry.source)
      or (may_retake
        and entry.role is none
        and sets.already_annulled.has(entry.source)
        and @annulled.has(entry.source))
  )
}

// Whether the entry takes back just the gain that the player still has from a match as a partner.
fn Season.is_partners_gain(self, entry: Entry, player: Str, cheaters: Set<Text>) -> Bool {
  claim result == undoes_partners_gain(entry, player, @history, cheaters)

  game = @history[@positions.get(entry.match_id) else return false]
  entry.role == :partner
    and entry.source == game.id
    and entry.points < 0
    and game.seats.any(seat => {
      seat.player == player
        and entry.points == seat.before - seat.after
        and role_of(seat, game, cheaters) == :partner
    })
}

// Whether a saved appeal only clears removed players, and only gives what some policy would.
fn Season.appeal_fits(self, repair: Repair) -> Bool {
  claim result == @can_take_appeal(repair)
  claim if result { @stays_in_parties(repair) }

  if not repair.cleared.all(player => @removed.has(player)) { return false }
  if repair.removed.size + repair.annulled.size + repair.already_annulled.size > 0 { return false }
  clearing = @clearing(repair.cleared)
  proof @only_the_concerned_get_anything(repair, clearing)
  repair.adjustments.all(each => @fits_in_appeal(each, clearing))
}

fn Season.fits_in_appeal(self, each: Adjustment, clearing: Clearing) -> Bool {
  claim result == @can_take_in_appeal(each, clearing)

  costs_nothing = not each.is_partner and each.points >= 0
  costs_nothing and @fits_player(each) and @has_only_returns_and_replays(each, clearing)
}

// The player gets back one or more gains or losses, and their other entries replay those.
fn Season.has_only_returns_and_replays(self, each: Adjustment, clearing: Clearing) -> Bool {
  @is_any_annulled(each.entries) and each.entries.all(entry => if @annulled.has(entry.match_id) {
    @may_return(entry, each.player, clearing)
  } else {
    entry.role is none and @annulled.has(entry.source)
  })
}

// Whether the entry is exactly what a policy that refunds every role's losses would return.
fn Season.may_return(self, entry: Entry, player: Str, clearing: Clearing) -> Bool {
  claim result == is_return(entry, player, @history, clearing, @taken)

  game = @history[@positions.get(entry.match_id) else return false]
  refunding = Policy { max_hops: 0, partners: :refund_loss }
  entry.source == game.id and game.seats.any(seat => {
    seat.player == player
      and clearing.return_for(seat, game, @taken, refunding) is some(due)
      and due.points == entry.points
      and due.role == entry.role
  })
}
