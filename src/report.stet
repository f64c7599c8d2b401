// Describes a repair for a person to read.
import printf
import ./ratings/adjustments { Adjustment }
import ./ratings/repairs { Repair }

pub fn describe(repair: Repair) -> Text {
  var lines: List<Text> = [
    if repair.is_empty() { "Nothing to repair" } else { "Repair {repair.number}" },
  ]
  add_list(edit lines, "removed", repair.removed)
  add_list(edit lines, "cleared", repair.cleared)
  add_list(edit lines, "annulled", repair.annulled)
  add_list(edit lines, "already annulled", repair.already_annulled)
  verb = if repair.is_appeal() { "returned" } else { "annulled" }
  for adjustment in repair.adjustments { add_adjustment(edit lines, adjustment, verb) }

  // Players choose their own names, so one mustn't be able to forge a line.
  lines.map(line => printf.replace_control_chars(line) + "\n").join("")
}

// `verb` says what an entry for an annulled match does.
fn add_adjustment(edit lines: List<Text>, adjustment: Adjustment, verb: Str) {
  label = if adjustment.is_partner { " (partner)" } else { "" }
  ratings = "{adjustment.before.rating} -> {adjustment.after.rating}"
  lines.push("")
  lines.push("{adjustment.player}{label}: {signed(adjustment.points)}, {ratings}")
  add_list(edit lines, "promoted to", adjustment.promotions)
  add_list(edit lines, "demoted from", adjustment.demotions)
  add_list(edit lines, "earns", adjustment.rewards_earned)
  add_list(edit lines, "loses", adjustment.rewards_revoked)
  add_list(edit lines, "because of", adjustment.because)
  for entry in adjustment.entries {
    cause = if entry.role is some(role) {
      "{verb}, as {role.name}"
    } else {
      "replayed, after {entry.source}"
    }

    lines.push("  {signed(entry.points).pad_start(5)}  {entry.match_id} {cause}")
  }

  if adjustment.waived != 0 {
    lines.push("  {signed(adjustment.waived).pad_start(5)}  waived")
  }
}

fn add_list(edit lines: List<Text>, label: Str, items: [Text]) {
  if not items.is_empty() { lines.push("  {label}: {items.join(", ")}") }
}

fn signed(points: Int) -> Text {
  if points > 0 { "+{points}" } else { "{points}" }
}
