// Samples for the tests that edit a State directly, with no server.
import ./schema { Field, RecordType }
import ./state { Record }
import ./trash { Stamp }

pub const stamp = Stamp { by: "ann", at: Moment.epoch() }

pub fn tag_type(unique: Bool = false) -> RecordType {
  RecordType { fields: Map.of_pairs([("word", Field { kind: :text, unique })]) }
}

pub fn tag(word: Str) -> Record {
  Record { type_name: "tag", values: Map.of_pairs([("word", :text(word))]) }
}
