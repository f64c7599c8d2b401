// A season's folder. The game's team writes rules.json and matches.jsonl, and the command keeps
// every repair in ledger.json. The ledger has a fixed name so that a typo can't pay anyone twice.
import io
import json { Json }
import ./ratings/adjustments { Adjustment, Rules }
import ./ratings/elo { Elo }
import ./ratings/matches { Match }
import ./ratings/policy { Policy }
import ./ratings/repairs { Ban, Repair }
import ./ratings/replay { Entry }
import ./ratings/season { LateSeat, Misfit, Season }
import ./ratings/tiers { Tiers }

data RulesFile { elo: Elo, tiers: Tiers, policy: Policy }
data Ledger { repairs: List<Repair> }

RulesFile is Json
Ledger is Json { is_saved = true }

pub type Request = ban(Ban) | ban_all_matches(cheaters: List<Text>) | appeal(players: List<Text>)

// A file whose contents are wrong. The message says where and why.
pub data Invalid { message: Text }

pub Invalid is Shown {
  fn text(self) -> Text { @message }
}

pub fn saved_repairs(folder: Path) -> List<Repair> {
  if not io.exists(folder) { fail io.error(folder, :missing) }
  saved = io.read("{folder}/ledger.json") catch io.Error { reason: :missing, .. } { return [] }
  ledger = json.decode_saved<Ledger>(saved) catch e { fail Invalid { message: "ledger.json: {e}" } }
  ledger.repairs
}

pub fn plan(folder: Path, request: Request) -> Repair {
  claim never uses files except [files.read]

  plan_after(saved_repairs(folder), folder, request)
}

// Saves the repair before anyone sees it, so that one that's been paid is never forgotten. Other
// runs wait from the read of the ledger to its save.
pub fn carry_out(folder: Path, request: Request) -> Repair {
  claim if succeeds { io.save returned _ }
  claim if succeeds {
    last saved_repairs returned earlier and respects_ledger(result, request, earlier)
  }

  // The ledger keeps every repair that it had, and gains this one.
  claim if succeeds {
    last saved_repairs returned earlier and any save_repairs(_, saved) returned _ {
      named = result.annulled.size + result.removed.size + result.cleared.size
      saved == if named + result.adjustments.size > 0 { earlier + [result] } else { earlier }
    }
  }

  claim save_repairs.calls.size <= 1
  claim never uses files except [files.read, io.lock, save_repairs]

  _lock = io.lock("{folder}/")
  var repairs = saved_repairs(folder)
  repair = plan_after(repairs, folder, request)
  if not repair.is_empty() { repairs.push(repair) }

  // This saves even if nothing is new, since an earlier run may have died before its save was safe.
  save_repairs(folder, repairs)
  repair
}

fn save_repairs(folder: Path, take repairs: List<Repair>) {
  io.save("{folder}/ledger.json", json.encode(Ledger { repairs }))
}

// Whether one of the repairs removed the player, and no later one cleared them.
spec fn is_removed(player: Text, repairs: [Repair]) -> Bool {
  latest = repairs.last() else return false
  not latest.cleared.has(player)
    and (latest.removed.has(player) or is_removed(player, repairs[..repairs.size - 1]))
}

// Whether the repair leaves alone each cheater who is still removed, and a ban pays nothing again.
spec fn respects_ledger(repair: Repair, request: Request, earlier: [Repair]) -> Bool {
  every adjustment in repair.adjustments {
    not is_removed(adjustment.player, earlier) or repair.cleared.has(adjustment.player)
  }
    and match request {
      :ban(_) | :ban_all_matches(_) =>
        repair.cleared.is_empty() and pays_nothing_again(repair, earlier)
      :appeal(players) => every name in repair.cleared { players.has(name) }
    }
}

// Whether the repair only takes back partners' gains from the matches that the earlier ones
// annulled. If it annuls nothing else, it only adds replays for those partners, and nobody gains.
spec fn pays_nothing_again(repair: Repair, earlier: [Repair]) -> Bool {
  (not repair.annulled.is_empty() or every adjustment in repair.adjustments {
    adjustment.points <= 0
      and any entry in adjustment.entries { takes_back(entry, adjustment, repair) }
      and every entry in adjustment.entries {
        takes_back(entry, adjustment, repair)
          or (entry.role is none and repair.already_annulled.has(entry.source))
      }
  })
    and every done in earlier {
      every id in repair.annulled { not done.annulled.has(id) }
        and every adjustment in repair.adjustments {
          every entry in adjustment.entries {
            not done.annulled.has(entry.match_id) or takes_back(entry, adjustment, repair)
          }
        }
    }
}

spec fn takes_back(entry: Entry, adjustment: Adjustment, repair: Repair) -> Bool {
  adjustment.is_partner
    and repair.already_annulled.has(entry.match_id)
    and entry.source == entry.match_id
    and entry.role == :partner
    and entry.points < 0
}

spec fn remembers(season: Season, repairs: [Repair]) -> Bool {
  every repair in repairs { repair.annulled.all(id => season.annulled.has(id)) }
    and every name: Text { season.removed.has(name) == is_removed(name, repairs) }
}

fn plan_after(earlier: [Repair], folder: Path, request: Request) -> Repair {
  claim if succeeds { respects_ledger(result, request, earlier) }

  rules = json.decode_strict<RulesFile>(io.read("{folder}/rules.json")) catch json.Error(e) {
    fail Invalid { message: "rules.json: {e}" }
  }

  season = load(Rules { tiers: rules.tiers, policy: rules.policy }, earlier, folder)
  warn_of(season.late_seats)
  match request {
    :ban(ban) => season.plan(ban, seats => elo.points(seats, rules.elo))
    :ban_all_matches(cheaters) =>
      season.plan(season.ban_all_matches(cheaters), seats => elo.points(seats, rules.elo))
    :appeal(players) => season.plan_appeal(players, seats => elo.points(seats, rules.elo))
  }
}

fn warn_of(late: [LateSeat]) {
  first = late.first() else return
  seats: LogLine = if late.size == 1 { "1 seat starts" } else { "{late.size} seats start" }
  problem: LogLine = "{seats} at a rating from before a repair, so ratings and rewards may be wrong"
  place: LogLine = "player {first.player} in match {first.match_id}"
  Log.line("ratings: warning: {problem}. The first is {place}.")
}

// Records the history, and restores each repair at the point where it was made.
fn load(take rules: Rules, repairs: [Repair], folder: Path) -> Season {
  claim if succeeds { remembers(result, repairs) }

  var season = Season.new(rules), line_number = 0, restored = 0
  io.reader("{folder}/matches.jsonl").each_line(line => {
    invariant 0 <= restored <= repairs.size and remembers(season, repairs[..restored])

    line_number += 1
    if line.trim().is_empty() { return }

    // This is strict because a misspelled "party" would turn a partner into a teammate.
    season.record(json.decode_strict<Match>(line)) catch e {
      fail Invalid { message: "matches.jsonl, line {line_number}: {e}" }
    }

    while repairs.get(restored) is some(repair) and repair.matches_played <= season.history.size {
      season.restore(repair)
      restored += 1
    }
  })

  if repairs.get(restored) is some(repair) { fail Misfit { number: repair.number } }
  season
}
