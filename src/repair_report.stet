// Describes a repair in words.
import printf { replace_control_chars }
import ./climbs { Climb }
import ./plan { Photo }
import ./repair { Outcome, Repair }
import ./wording { counted, meters }

pub fn describe(outcome: Outcome, limit: Climb) -> Text {
  body = match outcome {
    :found(found) => steps(found, limit)
    :not_needed => "The plan needs no repair.\n"
    :has_hole => "No repair: the boundary has ground with no height.\n"
    :beyond_limit => "No repair within a climb of {limit} m.\n"
  }

  "\n== Repair ==\n\n{body}"
}

fn steps(found: Repair, limit: Climb) -> Text {
  alone = if found.climb_alone is some(climb) { "{climb}" } else { "more than {limit}" }
  "Climb {found.climb} m and add {counted(found.added.size, "photograph", "photographs")}.\n"
    + found.added.map(photo => photo_line(photo)).join("")
    + "Climbing alone would take {alone} m.\n"
}

fn photo_line(photo: Photo) -> Text {
  position = photo.frame.position
  "  {replace_control_chars(photo.name)} at east {meters(position.east)}, "
    + "north {meters(position.north)}, altitude {meters(photo.frame.altitude)}\n"
}
