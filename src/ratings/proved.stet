// Has the library's claims proved for every rating formula, and not only for the command's.
//
// A function that takes a closure is proved for the closures that the project passes. The one here
// asks a port that nothing provides, so a proof knows only that equal seats give equal answers.
import ./matches { Points, Seat }
import ./repairs { Ban, Repair }
import ./season { Misfit, Season }

pub port AnyFormula {
  points(seats: [Seat]) pure -> List<Points>
}

// This covers `plan` too, which `annul` calls.
pub fn annul_with_any_formula(edit season: Season, ban: Ban) -> Repair {
  season.annul(ban, seats => AnyFormula.points(seats))
}

// The command plans a repair and saves it, and its next run restores that. It's never refused.
pub fn a_plan_can_be_restored(edit season: Season, ban: Ban) {
  claim never fails Misfit

  repair = season.plan(ban, seats => AnyFormula.points(seats))
  season.restore(repair)
}

// Restoring a repair gives exactly the season that annulling gave, with the same amended history.
pub fn restoring_repeats_annulling(season: Season, ban: Ban) -> ProofOnly<Bool> {
  claim never fails Misfit
  claim if succeeds { result }

  var annulled = copy season, restored = copy season
  restored.restore(annulled.annul(ban, seats => AnyFormula.points(seats)))
  proof_only(identical(restored, annulled))
}

// The same two for an appeal, which covers `plan_appeal` too.
pub fn a_planned_appeal_can_be_restored(edit season: Season, players: [Text]) {
  claim never fails Misfit

  repair = season.plan_appeal(players, seats => AnyFormula.points(seats))
  season.restore(repair)
}

pub fn restoring_repeats_appealing(season: Season, players: [Text]) -> ProofOnly<Bool> {
  claim never fails Misfit
  claim if succeeds { result }

  var appealed = copy season, restored = copy season
  restored.restore(appealed.appeal(players, seats => AnyFormula.points(seats)))
  proof_only(identical(restored, appealed))
}

// `min_points` changes no listed player's adjustment, and costs nobody a promotion, a reward or a
// refund.
pub fn compare_with_any_formula(season: Season, ban: Ban) -> (Repair, Repair) {
  season.compare_with_zero(ban, seats => AnyFormula.points(seats))
}
