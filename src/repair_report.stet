// Describes a repair in words.
import printf { replace_control_chars }
import ./clearance { Warning }
import ./climbs { Climb }
import ./geometry { to_meters }
import ./plan { Photo }
import ./repair { Outcome, Repair }
import ./whole_meters { is_whole }
import ./wording { counted, meters }

pub fn describe(outcome: Outcome, limit: Climb, in_whole_meters: Bool) -> Text {
  body = match outcome {
    :found(found) => steps(found, limit, in_whole_meters)
    :not_needed => "The plan needs no repair.\n"
    :has_hole => "No repair: the boundary has ground with no height.\n"
    :beyond_limit => "No repair within a climb of {limit} m.\n"
  }

  "\n== Repair ==\n\n{body}"
}

fn steps(found: Repair, limit: Climb, in_whole_meters: Bool) -> Text {
  alone = if found.climb_alone is some(climb) { "{climb}" } else { "more than {limit}" }
  "Climb {found.climb} m and add {counted(found.added.size, "photograph", "photographs")}.\n"
    + (if in_whole_meters { rounded_lines(found.added) } else { photo_lines(found.added, meters) })
    + found.warnings.map(warning => warning_line(warning)).join("")
    + "Climbing alone would take {alone} m.\n"
}

fn warning_line(warning: Warning) -> Text {
  "Warning: {replace_control_chars(warning.name)} {warning.hazard.wording}.\n"
}

// These are typed in by hand, so one that's unrounded has all the decimals that the new plan does.
fn rounded_lines(added: [Photo]) -> Text {
  lines = photo_lines(added, length => "{to_meters(length)}")
  unrounded = added.count(photo => not is_whole(photo.frame))
  if unrounded == 0 { return lines }

  "{lines}{counted(unrounded, "photograph is", "photographs are")} left unrounded, "
    + "so that the plan passes.\n"
}

fn photo_lines(added: [Photo], number: fn(Int) -> Text) -> Text {
  added
    .map(photo => {
      position = photo.frame.position
      "  {replace_control_chars(photo.name)} at east {number(position.east)}, "
        + "north {number(position.north)}, altitude {number(photo.frame.altitude)}\n"
    })
    .join("")
}
