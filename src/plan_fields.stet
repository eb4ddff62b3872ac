// Checks that a plan's JSON has no field that would be dropped as it's read.
import json

// Any of them may also have a `name` and a `note`. Only the older checker reads the two overlaps.
table ObjectKind | fields: Str {
  plan           | "camera boundary required_photos lines forward_overlap side_overlap"
  camera         | "focal_length_mm sensor_along_mm sensor_across_mm"
  line           | "heading photos"
  photograph     | "name east north altitude"
}

pub data FieldError { message: Text }

pub fn parse(text: Str) -> json.Doc {
  json.parse_with(text, json.Options { allow_duplicates: true, keep_deeper_raw: true })
}

// A listed field that's missing, repeated or of the wrong type is left for `plan.read` to report.
// `json.decode_strict` won't do, as it doesn't name the field, and refuses a count such as 2.0.
pub fn check(text: Str) {
  plan = parse(text) catch e { fail FieldError { message: "{e}" } }
  check_object(plan.root(), :plan, "")
  check_object(plan.at("camera"), :camera, "camera.")
  for i, line in plan.at("lines").as_list() else json.no_items {
    check_object(line, :line, "lines[{i}].")
    for j, photo in line.at("photos").as_list() else json.no_items {
      check_object(photo, :photograph, "lines[{i}].photos[{j}].")
    }
  }
}

fn check_object(object: json.Node, kind: ObjectKind, prefix: Str) {
  for field in object.as_object() else json.no_members {
    if kind.fields.words().has(field.name) { continue }

    path = json.quote(prefix + field.name)
    if field.name is not "name" | "note" {
      fail FieldError { message: "{path}: isn't a field of a {kind.name}" }
    }

    if field.value.as_text() is none { fail FieldError { message: "{path}: must be a string" } }
  }
}
