// Writes a repaired plan. It's made from the JSON that was given, since a Plan leaves out the notes
// and the overlaps, and rounds the numbers.
import json
import ./geometry { Height, from_meters, meter, to_meters }
import ./plan { Photo, Plan }
import ./plan_fields

// `given` is the text of the plan that was repaired.
pub fn write(given: Str, repaired: Plan) -> Text {
  // **What's written reads back as the repaired plan.** That's checked here, on every call.
  claim plan.read(result) succeeds and plan.read(result) == repaired

  text = plan_text(given, repaired.photos) catch _ { panic("the plan has been read before") }
  read_back = plan.read(text) catch _ { panic("a repaired plan is accepted") }
  if read_back != repaired { panic("a repaired plan reads back as it was worked out") }
  text
}

fn plan_text(given: Str, photos: [Photo]) -> Text {
  document = plan_fields.parse(given)
  fields = document.root().entries().map(field => member(field.name, match field.name {
    "camera" => object(field.value, each => each.value.json())
    "boundary" => list(field.value.items().map(corner => corner.json().replace(",", ", ")), "  ")
    "lines" => lines_text(field.value, photos)
    else => field.value.json()
  }))

  "\{\n  {fields.join(",\n  ")}\n}\n"
}

fn lines_text(given: json.Node, photos: [Photo]) -> Text {
  by_line = photos.group_by(photo => photo.line)
  var lines = List<Text>()
  for index, line in given.items() {
    lines.push(object(line, field => {
      if field.name == "photos" and by_line.get(index) is some(on_line) {
        photos_text(field.value, on_line)
      } else {
        field.value.json()
      }
    }))
  }

  list(lines, "  ")
}

fn photos_text(given: json.Node, photos: [Photo]) -> Text {
  originals = given.items().list()
  var rows = List<Text>(), next = 0
  for photo in photos {
    if originals.get(next) is some(original) and original.at("name").text() == photo.name {
      rows.push(object(original, field => {
        value = field.value.json()
        if field.name == "altitude" { altitude_text(value, photo.frame.altitude) } else { value }
      }))

      next += 1
    } else {
      rows.push(added_text(photo))
    }
  }

  list(rows, "    ")
}

fn added_text(photo: Photo) -> Text {
  fields = [
    member("name", json.quote(photo.name)),
    member("east", "{to_meters(photo.frame.position.east)}"),
    member("north", "{to_meters(photo.frame.position.north)}"),
    member("altitude", "{to_meters(photo.frame.altitude)}"),
  ]
  "\{{fields.join(", ")}}"
}

// A climb is whole meters, so the decimals stay as they're written, if that gives the right height.
fn altitude_text(given: Str, altitude: Height) -> Text {
  if given.cut('.') is (_, some(decimals)) {
    kept = "{altitude / meter}.{decimals}"
    if kept.to_float() is some(meters) and from_meters(meters) == altitude { return kept }
  }

  "{to_meters(altitude)}"
}

fn member(name: Str, value: Str) -> Text { "{json.quote(name)}: {value}" }

// Has the given object's fields, in their order.
fn object<E>(given: json.Node, value: fn(json.Member) -> Text fails E) -> Text {
  "\{{given.entries().map(field => member(field.name, value(field))).join(", ")}}"
}

// Puts each item on a line of its own. `indent` is that of the line where the list begins.
fn list(items: [Text], indent: Str) -> Text {
  "[\n{indent}  {items.join(",\n{indent}  ")}\n{indent}]"
}
