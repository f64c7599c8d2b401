// A party of "" is no party, though older versions punished it as one.
import server/scenarios { CommandResult, read_file, run_command, write_file }
import ../main { ban_vex, clear_vex, two_hops, with_season }
import ../ratings/matches { Match }
import ../ratings/repairs { Repair }
import ../ratings/samples { lost, played, won }

fn four_solo_players() -> Match {
  played("m1", [
    won("vex", 1490, 1510, ""),
    won("sam", 1490, 1510, ""),
    lost("ann", 1490, 1470, ""),
    lost("bo", 1490, 1470, ""),
  ])
}

test "a cheater's teammate with an empty party keeps the points and the banner" with scenarios {
  with_season([four_solo_players()], two_hops, () => {
    printed = """
      Repair 1
        removed: vex
        annulled: m1

      ann: +20, 1470 -> 1490
        because of: m1
          +20  m1 annulled, as opponent

      bo: +20, 1470 -> 1490
        because of: m1
          +20  m1 annulled, as opponent

      """
    expect run_command("plan season --cheater vex --match m1") == CommandResult { stdout: printed }
  })
}

// An older version saved this for `four_solo_players`.
const ledger_with_solo_partner = `{"repairs":[{"number":1,"matches_played":1,"removed":["vex"],`
  + `"annulled":["m1"],"already_annulled":[],"adjustments":[`
  + `{"player":"sam","is_partner":true,"points":-20,"waived":0,`
  + `"before":{"rating":1510,"peak":1510},"after":{"rating":1490,"peak":1490},`
  + `"promotions":[],"demotions":["Gold"],"rewards_earned":[],"rewards_revoked":["gold banner"],`
  + `"because":["m1"],"entries":[{"match":"m1","points":-20,"role":"partner","source":"m1"}]},`
  + `{"player":"ann","is_partner":false,"points":20,"waived":0,`
  + `"before":{"rating":1470,"peak":1490},"after":{"rating":1490,"peak":1490},`
  + `"promotions":[],"demotions":[],"rewards_earned":[],"rewards_revoked":[],`
  + `"because":["m1"],"entries":[{"match":"m1","points":20,"role":"opponent","source":"m1"}]},`
  + `{"player":"bo","is_partner":false,"points":20,"waived":0,`
  + `"before":{"rating":1470,"peak":1490},"after":{"rating":1490,"peak":1490},`
  + `"promotions":[],"demotions":[],"rewards_earned":[],"rewards_revoked":[],`
  + `"because":["m1"],"entries":[{"match":"m1","points":20,"role":"opponent","source":"m1"}]}]}]}`

test "a saved repair that took an empty party for a name still stands" with scenarios {
  with_season([four_solo_players()], two_hops, () => {
    write_file("season/ledger.json", ledger_with_solo_partner)
    expect run_command("annul season --cheater vex --match m1")
      == CommandResult { stdout: "Nothing to repair\n  already annulled: m1\n" }
    expect read_file("season/ledger.json")
      == ledger_with_solo_partner.replace(`["vex"],`, `["vex"],"cleared":[],`)
  })
}

test "an appeal returns what an older version took for an empty party, for good" with scenarios {
  with_season([four_solo_players()], two_hops, () => {
    write_file("season/ledger.json", ledger_with_solo_partner)
    printed = """
      Repair 2
        cleared: vex

      sam: +20, 1490 -> 1510
        promoted to: Gold
        earns: gold banner
        because of: m1
          +20  m1 returned, as partner

      """
    expect run_command(clear_vex) == CommandResult { stdout: printed }
    expect run_command(ban_vex)
      == CommandResult { stdout: "Repair 3\n  removed: vex\n  already annulled: m1\n" }
    expect run_command(clear_vex) == CommandResult { stdout: "Repair 4\n  cleared: vex\n" }
  })
}
