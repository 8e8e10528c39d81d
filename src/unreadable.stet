// Says why a file isn't in the form of a design, in the engineer's terms and not the JSON reader's.
import json
import ./design { parse_name }

// A part is called by its name, or by its place in the file if it has none that will do.
pub fn part_title(index: Size, name: Str) -> Text {
  parse_name(name) catch _ { "part {index + 1}" }
}

pub fn explain(bytes: [u8], error: json.Error) -> Text {
  (index, path) = within_part(error.path) else return describe("it", "its", error.path, error)
  title = part_title(index, name_of_part(bytes, index) else "")
  describe(title, "{title}'s", path, error)
}

// "parts[2].wires.A:1" gives 2 and "wires.A:1".
fn within_part(path: Str) -> (Size, Str)? {
  (number, rest) = (try path.strip_prefix("parts[")).cut(']')
  (try Size.of(try number.to_int()), (try rest).trim_prefix("."))
}

fn name_of_part(bytes: [u8], index: Size) -> Text? {
  file = json.parse_with(bytes, json.Options { allow_duplicates: true }) catch _ { return none }
  Text(try file.at("parts").item(index).at("name").as_text())
}

// For each field that has entries, what they're listed by.
table key_of(field: Str) -> Str? {
  "connectors"                   => "connector"
  "wires" or "labels" or "pairs" => "pin"
  "mates"                        => "plug"
  else                           => none
}

// `path` leads from `subject`, which is the file or a part, to a field or to one of its entries.
fn describe(subject: Str, owner: Str, path: Str, error: json.Error) -> Text {
  reason = error.reason.unquoted()
  if path.is_empty() { return "{subject} {reason}." }

  // The reader writes a path's names as JSON does, with escapes.
  plain = json.unquote("\"{path}\"") else path
  (field, entry) = plain.cut('.')
  if key_of(field) is some(noun) and entry is some(key) {
    if error.cause is :duplicate_name {
      return "{subject} lists {noun} {key} twice under its {field}."
    }

    return "{owner} entry for {noun} {key} under its {field} {reason}."
  }

  if error.cause is not :missing { return "{owner} \"{plain}\" {reason}." }
  "{owner} {field} {if field.ends_with("s") { "are" } else { "is" }} missing."
}
