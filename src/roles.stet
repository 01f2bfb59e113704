// Chooses each mention's role, from where its path was found and how much of the path it has.
part of mentions

// Only the main reading of a line is sure to be meant, so the others aren't always listed.
pub type Role =
  | main
  | second_reading  // It begins inside a name that makes sense as it stands.
  | beginning       // It stops short of a partly written name's end, as REPORT~1 does in REPORT~1.*
  | without_signs   // It stops short of an extension that may be in another code page.

// Where a path was found.
type Position =
  | apart             // It follows the paths and the partly written names before it.
  | overlapping       // It begins inside a name of the path before it, as in -IINCLUD~1.
  | in_partial_name   // It's inside a name like %CLIENT%~1, which an earlier path has reached.
  | in_numbered_name  // The same, for a name that's only left open after its number.

// How much of its path a mention has.
type Extent =
  | whole
  | partly_written  // It runs to the end of a partly written name.
  | beginning       // It has just what's spelled out of a name like REPORT~1.*

table role_of(position: Position, extent: Extent) -> Role {
  _                 | :beginning      => :beginning
  :overlapping      | _               => :second_reading
  _                 | :partly_written => :main
  :in_numbered_name | :whole          => :beginning
  :in_partial_name  | :whole          => :second_reading
  :apart            | :whole          => :main
}

// Signs may be syntax all the same, so what a line says without them is added.
fn both_readings(
  rule: Rule,
  take with_signs: List<Mention>,
  take without_signs: List<Mention>,
) -> List<Mention> {
  seen = Set.of(with_signs.map(mention => Mention { ..mention, role: :main }))
  without_signs.retain(mention => not seen.has(Mention { ..mention, role: :main }))

  // A name that takes in a sign can also run into the next path, which is then a reading of its
  // own.
  stems = Set.of(with_signs.map(mention => mention.up_to_marker(rule)))
  for edit mention in without_signs {
    if mention.role is not :main { continue }
    mention.role = if stems.has(mention.up_to_marker(rule)) {
      :without_signs
    } else {
      :second_reading
    }
  }

  with_signs.append(without_signs)
  with_signs
}

fn Mention.up_to_marker(self, rule: Rule) -> Text { @text.cut_last(rule.marker_byte()).0 }
