// Renaming a field. Values are kept under their fields' names, so the records change along with the
// definition. So do those in the trash, or a restore would lose a value or put it in the wrong
// field. renaming_proof.stet says what the result has to be.
import error
import ./budget { Budget }
import ./renaming_proof { is_renamed, is_renamed_entry, is_renamed_record, keeps_places, moves_key }
import ./schema { Name, RecordType }
import ./state { Record, State }
import ./trash { Entry }

pub data Rename { type_name: Text, from: Text, to: Name }

// Returns the type's definition as it is afterward.
pub fn rename_field(
  edit state: State,
  rename: Rename,
  most: Budget = budget.for_rename,
) -> RecordType {
  claim if fails or rename.to == rename.from { identical(state, old state) }
  claim if succeeds and rename.to != rename.from { is_renamed(rename, old state, state) }
  claim if succeeds { identical(state.types.row(rename.type_name), some(result)) }
  claim if (old state).is_intact() { state.is_intact() }
  claim if succeeds { state.keeps_rules(old state) }

  // Nothing else is a reason to refuse.
  claim succeeds
    == ((old state).types.row(rename.type_name) is some(was)
      and was.fields.has(rename.from)
      and (rename.to == rename.from
        or (not was.fields.has(rename.to) and rename.is_within(old state, most))))

  Rename { type_name, from, to } = rename
  current = error.found(state.types.get(type_name))
  if not current.fields.has(from) { fail error.not_found() }
  if to == from { return current }
  if current.fields.has(to) {
    fail error.conflict("Another field of this type has that name.", code: "name_taken")
  }

  if not rename.is_within(state, most) {
    fail error.new(
      422,
      "Too many records, live or in the trash, have this field.",
      code: "too_large",
    )
  }

  definition = RecordType { fields: rename.of_keys(current.fields) }
  state.types.put(type_name, definition)
  rename_in_records(edit state, rename)
  rename_in_trash(edit state, rename)
  proof renaming_proof.keeps_rules(rename, old state, state)
  definition
}

fn Rename.is_within(self, state: State, most: Budget) -> Bool {
  most.covers_rewrite(state, @live_ids(state), state.entries_using_field(@type_name, @from))
}

fn Rename.live_ids(self, state: State) -> List<Text> {
  claim every id: Text {
    result.has(id) == (state.records.row(id) is some(record) and @affects(record))
  }

  state.records_of(@type_name).filter(id => @affects(state.record(id)))
}

fn rename_in_records(edit state: State, rename: Rename) {
  claim identical(state, State { ..old state, records: state.records })
  claim renaming_proof.has_renamed_records(rename, old state, state)

  ids = rename.live_ids(state)
  for at, id in ids {
    invariant every key: Text {
      if ids[..at].has(key) {
        (old state).records.row(key) is some(was)
          and state.records.row(key) is some(now)
          and is_renamed_record(rename, was, now)
      } else {
        identical(state.records.row(key), (old state).records.row(key))
      }
    }

    state.records.put(id, rename.of_record(state.record(id)))
  }
}

fn rename_in_trash(edit state: State, rename: Rename) {
  claim identical(state, State { ..old state, trash: state.trash })
  claim renaming_proof.has_renamed_trash(rename, old state, state)

  ids = state.entries_using_field(rename.type_name, rename.from)
  for at, id in ids {
    invariant every key: Text {
      if ids[..at].has(key) {
        (old state).trash.row(key) is some(was)
          and state.trash.row(key) is some(now)
          and is_renamed_entry(rename, was, now)
      } else {
        identical(state.trash.row(key), (old state).trash.row(key))
      }
    }

    state.trash.put(id, rename.of_entry(state.entry(id)))
  }
}

fn Rename.affects(self, record: Record) -> Bool {
  record.type_name == @type_name and record.values.has(@from)
}

fn Rename.of_record(self, record: Record) -> Record {
  claim is_renamed_record(self, record, result)

  if @affects(record) { Record { ..record, values: @of_keys(record.values) } } else { record }
}

fn Rename.of_entry(self, entry: Entry) -> Entry {
  claim is_renamed_entry(self, entry, result)

  var records = Map<Text, Record>()
  for id, record in entry.records { records[id] = @of_record(record) }
  Entry { ..entry, records }
}

// Keeps the order, which for a type's fields decides its labels.
fn Rename.of_keys<T: Copy + Owned>(self, by_name: Map<Name, T>) -> Map<Name, T> {
  require not by_name.has(@to)
  claim moves_key(self, by_name, result) and keeps_places(self, by_name, result)

  var copied = Map<Name, T>()
  for name, item in by_name {
    copied[if name == @from { @to } else { name }] = item
  }

  copied
}
