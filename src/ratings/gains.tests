import ./matches { Points }
import ./policy { Role }

fn entry(match_id: Str, points: Points, role: Role? = :partner) -> Entry {
  Entry { match_id, points, role, source: match_id }
}

test "only a gain that's taken from a partner is kept" {
  var taken = TakenGains.new()
  others = [entry("refunded", 16), entry("assigned", -16, :teammate), entry("replayed", -3, none)]
  taken.add("pal", [entry("new", -20), entry("old", -9)] + others, Set.of(["old"]))
  expect taken.get("pal", "new") == TakenGain { points: 20, replayed: 20 }
  expect taken.get("pal", "old") == TakenGain { points: 9, replayed: 0 }
  expect others.all(other => taken.get("pal", other.match_id) is none)
  expect taken.get("ann", "new") is none
}

// A saved repair's amounts aren't worked out again, so it may have left part of a gain.
test "a gain that's taken in two parts is kept whole" {
  var taken = TakenGains.new()
  taken.add("pal", [entry("m", -12)], Set())
  taken.add("pal", [entry("m", -8)], Set.of(["m"]))
  expect taken.get("pal", "m") == TakenGain { points: 20, replayed: 12 }
}

test "a gain is no longer held once it's returned" {
  var taken = TakenGains.new()
  taken.add("pal", [entry("m1", -20), entry("m2", -9)], Set())
  taken.remove("ann", [entry("m2", 9)])
  taken.remove("pal", [entry("m1", 20)])
  expect taken.get("pal", "m1") is none
  expect taken.get("pal", "m2") == TakenGain { points: 9, replayed: 9 }
}

test "only the part that was first taken as its match was annulled is replayed when it's retaken" {
  var taken = TakenGains.new()
  annulled: Set<Text> = Set.of(["m"])
  taken.add("pal", [entry("m", -12)], Set())
  taken.add("pal", [entry("m", -8)], annulled, replays_retakes: true)
  for replays_retakes in [true, false, true] {
    taken.remove("pal", [entry("m", 20)])
    taken.add("pal", [entry("m", -20)], annulled, replays_retakes)
    expect taken.get("pal", "m")
      == TakenGain { points: 20, replayed: if replays_retakes { 12 } else { 0 } }
  }
}
