// The rule for a player's peak, which is the highest rating that counts for their rewards.
//
// Each rating that a player has had is credited to them, and their peak is the highest of those. A
// repair can raise a credited rating, but only lowers one by the gains that it takes from a
// partner. The appeal that returns the last of those gains also puts back what they had cost.
part of season

// A player's ratings on each side of one match.
data Ratings { before: Int, after: Int }

fn Ratings.high(self) -> Int { max(@before, @after) }

fn Ratings.raise_to(edit self, other: Ratings) {
  @before = max(@before, other.before)
  @after = max(@after, other.after)
}

fn peak_after_match(peak: Int, ratings: Ratings) -> Int { max(peak, ratings.high()) }

// The forfeit is the part of a player's correction that takes back their gains as a partner, and
// hasn't been made up for since. `correction` is their whole correction, with this entry in it.
fn forfeit_after(forfeit: Int, entry: Entry, correction: Int) -> Int {
  taken = if entry.role == :partner and entry.points < 0 { -entry.points } else { 0 }
  min(forfeit + taken, max(-correction, 0))
}

// What a rating counts for once a repair has corrected it.
fn recredited(was_credited: Int, corrected: Int, forfeit: Int) -> Int {
  max(was_credited - forfeit, corrected)
}

// The highest of a player's credited ratings, without a repair's entries and with them.
data Recount { was: Int, now: Int }

fn Season.recount(self, player: Str, entries: [Entry]) -> Recount {
  claim @corrected_career(player, entries) is not none
  claim result.was - result.now <= total_taken_back(entries)

  career = @corrected_career(player, entries) else panic("entries follow the history")
  Recount {
    was: career.map(step => step.was_credited.high()).max() else panic("they have played"),
    now: career.map(step => step.appearance.credited.high()).max() else panic("they have played"),
  }
}

// A restored repair's peak isn't worked out again, so `peak` can differ from `recount.was`. Being a
// partner now only costs what this ban takes off. Someone who only gives gains back may not earn.
fn peak_after_ban(peak: Int, recount: Recount, is_partner: Bool, may_earn: Bool) -> Int {
  drop = if is_partner { max(recount.was - recount.now, 0) } else { 0 }
  corrected = max(peak - drop, recount.now)
  if may_earn { corrected } else { min(corrected, peak) }
}

fn Season.peak_after_appeal(self, player: Str, entries: [Entry]) -> Int {
  peak = max(@standings[player].peak, @recount(player, entries).now)
  if @taken.are_all_returned(player, entries) and @heights.get(player) is some(heights) {
    return max(peak, heights.peak)
  }

  peak
}

// The highest that a player's peak, and the credited ratings of each of their matches, stood before
// a ban took them for a partner. Nothing else lowers those.
data Heights { peak: Int, credited: List<Ratings> = [] }

// Call this before a ban amends the player's career.
fn Season.note_heights(edit self, adjustment: Adjustment) {
  if not adjustment.is_partner { return }
  peak = adjustment.before.peak
  edit heights = @heights.get_or_insert(adjustment.player, Heights { peak })
  heights.peak = max(heights.peak, peak)
  for index, appearance in @careers[adjustment.player] {
    if index == heights.credited.size { heights.credited.push(appearance.credited) }
    heights.credited[index].raise_to(appearance.credited)
  }
}

// Call this while the gains that an appeal's entries return are still held. Raising only the peak
// wouldn't do. A later ban goes by the credited ratings, and would take the reward away again even
// if its gains had nothing to do with it.
fn Season.regain_heights(edit self, player: Str, entries: [Entry]) {
  if not @taken.are_all_returned(player, entries) { return }
  heights = @heights.get(player) else return
  edit career = @careers[player]
  for index, highest in heights.credited { career[index].credited.raise_to(highest) }
}
