// The definitions that an administrator writes.
import error
import json { Json }
import ./values { Kind }

pub type Name = Text
  where is_name(it),
    "must be 1 to 64 lower-case letters, digits or underscores, and begin with a letter"

// Refuses a bad name that came from a path. It's read as a body's would be, to get the same words.
pub fn check_name(name: Str) {
  _ = json.decode<Name>(json.quote(name)) catch e {
    fail error.with_field(error.new_with_cause(400, e.reason_as_sentence(), :invalid), "name")
  }
}

fn is_name(text: Str) -> Bool {
  1 <= text.size <= 64
    and text[0] is 'a'..='z'
    and text.bytes.all(byte => byte is 'a'..='z' | '0'..='9' | '_')
}

pub data Field { kind: Kind, required: Bool = false, unique: Bool = false }
pub Field is Json

pub type Fields = Map<Name, Field> where it.size <= 100, "can have at most 100 fields"

pub data RecordType { fields: Fields }
pub RecordType is Json

// What happens to a link's source when its target is deleted.
pub type OnDelete = block | cascade | clear

pub type Limit = Int where 1 <= it

// Records of the type `from` are this link's sources, and point at targets of the type `to`. A
// maximum that's none is no limit.
pub data LinkType {
  from: Name,
  to: Name,
  on_delete: OnDelete,
  min_targets: Size = 0,
  max_targets: Limit? = none,
  max_sources: Limit? = none,
}
  where min_targets <= (max_targets else min_targets), "min_targets can't be over max_targets",
    on_delete != :clear or min_targets == 0, "a link that's cleared can't have min_targets"

pub LinkType is Json

expect is_name("line_2") and is_name("a".repeat(64))
expect not ["", "2nd", "Name", "a b", "é", "a".repeat(65)].any(text => is_name(text))
