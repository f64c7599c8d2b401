// Has the library's claims proved for every rating formula, and not only for the command's.
//
// A function that takes a closure is proved for the closures that the project passes. The one here
// asks a port that nothing provides, so a proof knows only that equal seats give equal answers.
import ./matches { Points, Seat }
import ./repairs { Ban, Repair }
import ./season { Season }

pub port AnyFormula {
  points(seats: [Seat]) pure -> List<Points>
}

// This covers `plan` too, which `annul` calls.
pub fn annul_with_any_formula(edit season: Season, ban: Ban) -> Repair {
  season.annul(ban, seats => AnyFormula.points(seats))
}
