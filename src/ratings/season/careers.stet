// A player's career is their seats in the order of play. A repair's entries amend it.
part of season

// A player's seat in one match. The credited ratings are those that count for rewards. They're
// above the history's where a repair has lowered those through no fault of the player's.
data Appearance { position: Int, seat: Int, credited: Ratings }
data Ratings { before: Int, after: Int }

fn Ratings.high(self) -> Int { max(@before, @after) }

fn Ratings.raise_to(edit self, other: Ratings) {
  @before = max(@before, other.before)
  @after = max(@after, other.after)
}

// One of a player's matches as a repair leaves it, and what it counted for until then.
data Step { appearance: Appearance, corrected: Ratings, was_credited: Ratings }

// Returns none unless the entries are for the player's own matches, in the order of play.
fn Season.corrected_career(self, player: Str, entries: [Entry]) -> List<Step>? {
  claim result is none or has_no_match_twice(entries)
  claim if result is some(steps) {
    every step in steps {
      is_seat_of(player, step.appearance, @history)
        and step.appearance.credited.high() >= step.was_credited.high() - total_taken_back(entries)
    }
  }

  claim if result is some(steps) {
    @careers.get(player) is some(career) and follows_career(steps, career)
  }

  claim if result is some(steps) {
    every entry in entries {
      any step in steps { books(step, entry, @history) }
    }
  }

  claim if result is some(steps) {
    every step in steps {
      keeps_gain(step, @history) or any entry in entries { books(step, entry, @history) }
    }
  }

  // The offset is the player's correction so far. The forfeit is the part of it that takes back a
  // partner's gains, and hasn't been made up for since. Only that can lower what's credited.
  var steps = List<Step>(), offset = 0, forfeit = 0, used = 0
  career = try @careers.get(player)
  for done, appearance in career {
    invariant 0 <= used <= entries.size and 0 <= forfeit <= total_taken_back(entries[..used])
    invariant follows_career(steps, career[..done])
    invariant has_no_match_twice(entries[..used])
    invariant every entry in entries[..used] {
      any step in steps { books(step, entry, @history) }
    }

    invariant every step in steps {
      keeps_gain(step, @history) or any entry in entries { books(step, entry, @history) }
    }

    game = @history[appearance.position]
    seat = game.seats[appearance.seat]
    was_credited = appearance.credited
    before = seat.before + offset
    credited_before = max(was_credited.before - forfeit, before)
    if entries.get(used) is some(entry) and entry.match_id == game.id {
      offset += entry.points
      if entry.role == :partner and entry.points < 0 { forfeit -= entry.points }
      forfeit = min(forfeit, max(-offset, 0))
      used += 1
    }

    after = seat.after + offset
    credited = Ratings { before: credited_before, after: max(was_credited.after - forfeit, after) }
    steps.push(Step {
      appearance: Appearance { ..appearance, credited },
      corrected: Ratings { before, after },
      was_credited,
    })
  }

  if used == entries.size { steps } else { none }
}

fn Season.finding(self, player: Str, take entries: List<Entry>, is_partner: Bool) -> Finding {
  career = @corrected_career(player, entries) else panic("entries follow the history")
  Finding {
    player,
    is_partner,
    standing: @standings[player],
    credited_peak: career.map(step => step.was_credited.high()).max()
      else panic("they have played"),
    corrected_peak: career.map(step => step.appearance.credited.high()).max()
      else panic("they have played"),
    entries,
  }
}

fn Season.amend(edit self, player: Str, entries: [Entry]) {
  claim only_rerates(@history, old @history, [player])
  claim has_booked(@history, old @history, player, entries)
  claim has_no_match_twice(entries)

  career = @corrected_career(player, entries) else panic("entries follow the history")
  for done, step in career {
    invariant only_rerates(@history, old @history, [player])
    invariant every each in career[..done] {
      gain_at(@history, each.appearance.position, each.appearance.seat)
        == each.corrected.after - each.corrected.before
    }

    invariant every position, game in old @history {
      every index, _ in game.seats {
        gain_at(@history, position, index) == gain_at(old @history, position, index)
          or any each in career[..done] {
            each.appearance.position == position and each.appearance.seat == index
          }
      }
    }

    edit seat = @history[step.appearance.position].seats[step.appearance.seat]
    seat.before = step.corrected.before
    seat.after = step.corrected.after
  }

  @careers[player] = career.map(step => step.appearance)
}
