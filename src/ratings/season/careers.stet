// A player's career is their seats in the order of play. A repair's entries amend it.
part of season

// A player's seat in one match. The credited ratings are those that count for rewards, as
// peaks.stet describes.
data Appearance { position: Int, seat: Int, credited: Ratings }

// One of a player's matches as a repair leaves it, and what it counted for until then.
data Step { appearance: Appearance, corrected: Ratings, was_credited: Ratings }

// Returns none unless the entries are for the player's own matches, in the order of play.
fn Season.corrected_career(self, player: Str, entries: [Entry]) -> List<Step>? {
  claim result is none or has_no_match_twice(entries)
  claim if result is some(steps) {
    every step in steps {
      is_seat_of(player, step.appearance, @history)
        and step.appearance.credited.high() >= step.was_credited.high() - total_taken_back(entries)
    }
  }

  claim if result is some(steps) {
    @careers.get(player) is some(career) and follows_career(steps, career)
  }

  claim if result is some(steps) {
    every entry in entries {
      any step in steps { books(step, entry, @history) }
    }
  }

  claim if result is some(steps) {
    every step in steps {
      keeps_gain(step, @history) or any entry in entries { books(step, entry, @history) }
    }
  }

  // The offset is the player's correction so far.
  var steps = List<Step>(), offset = 0, forfeit = 0, used = 0
  career = try @careers.get(player)
  for done, appearance in career {
    invariant 0 <= used <= entries.size and 0 <= forfeit <= total_taken_back(entries[..used])
    invariant follows_career(steps, career[..done])
    invariant has_no_match_twice(entries[..used])
    invariant every entry in entries[..used] {
      any step in steps { books(step, entry, @history) }
    }

    invariant every step in steps {
      keeps_gain(step, @history) or any entry in entries { books(step, entry, @history) }
    }

    game = @history[appearance.position]
    seat = game.seats[appearance.seat]
    was_credited = appearance.credited
    before = seat.before + offset
    credited_before = recredited(was_credited.before, before, forfeit)
    if entries.get(used) is some(entry) and entry.match_id == game.id {
      offset += entry.points
      forfeit = forfeit_after(forfeit, entry, offset)
      used += 1
    }

    after = seat.after + offset
    credited_after = recredited(was_credited.after, after, forfeit)
    credited = Ratings { before: credited_before, after: credited_after }
    steps.push(Step {
      appearance: Appearance { ..appearance, credited },
      corrected: Ratings { before, after },
      was_credited,
    })
  }

  if used == entries.size { steps } else { none }
}

fn Season.amend(edit self, player: Str, entries: [Entry]) {
  claim only_rerates(@history, old @history, [player])
  claim has_booked(@history, old @history, player, entries)
  claim has_no_match_twice(entries)

  career = @corrected_career(player, entries) else panic("entries follow the history")
  for done, step in career {
    invariant only_rerates(@history, old @history, [player])
    invariant every each in career[..done] {
      gain_at(@history, each.appearance.position, each.appearance.seat)
        == each.corrected.after - each.corrected.before
    }

    invariant every position, game in old @history {
      every index, _ in game.seats {
        gain_at(@history, position, index) == gain_at(old @history, position, index)
          or any each in career[..done] {
            each.appearance.position == position and each.appearance.seat == index
          }
      }
    }

    edit seat = @history[step.appearance.position].seats[step.appearance.seat]
    seat.before = step.corrected.before
    seat.after = step.corrected.after
  }

  @careers[player] = career.map(step => step.appearance)
}
