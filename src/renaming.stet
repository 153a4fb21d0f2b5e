// Renaming a field. Values are kept under their fields' names, so the records change along with the
// definition. So do those in the trash, or a restore would lose a value or put it in the wrong
// field.
import error
import ./limits { Limits }
import ./schema { Name, RecordType }
import ./state { Record, State }
import ./trash { Entry }

pub data Rename { type_name: Text, from: Text, to: Name }

// Returns the type's definition as it is afterward.
pub fn rename_field(
  edit state: State,
  rename: Rename,
  most: Limits = limits.for_rename,
) -> RecordType {
  Rename { type_name, from, to } = rename
  current = error.found(state.types.get(type_name))
  if not current.fields.has(from) { fail error.not_found() }
  if to == from { return current }
  if current.fields.has(to) {
    fail error.conflict("Another field of this type has that name.", code: "name_taken")
  }

  ids = state.records_of(type_name).filter(id => rename.affects(state.record(id)))
  entry_ids = state.entries_using_field(type_name, from)
  if not limits.can_rewrite(state, ids, entry_ids, most) {
    fail error.new(
      422,
      "Too many records, live or in the trash, have this field.",
      code: "too_large",
    )
  }

  definition = RecordType { fields: rename.of_keys(current.fields) }
  state.types.put(type_name, definition)
  for id in ids { state.records.put(id, rename.of_record(state.record(id))) }
  for id in entry_ids { state.trash.put(id, rename.of_entry(state.entry(id))) }
  definition
}

fn Rename.affects(self, record: Record) -> Bool {
  record.type_name == @type_name and record.values.has(@from)
}

fn Rename.of_record(self, record: Record) -> Record {
  if @affects(record) { Record { ..record, values: @of_keys(record.values) } } else { record }
}

fn Rename.of_entry(self, entry: Entry) -> Entry {
  var records = Map<Text, Record>()
  for id, record in entry.records { records[id] = @of_record(record) }
  Entry { ..entry, records }
}

// Keeps the order, which for a type's fields decides its labels.
fn Rename.of_keys<T: Copy + Owned>(self, by_name: Map<Name, T>) -> Map<Name, T> {
  require not by_name.has(@to)

  var renamed = Map<Name, T>()
  for name, item in by_name {
    renamed[if name == @from { @to } else { name }] = item
  }

  renamed
}
