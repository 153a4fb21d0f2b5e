// What it means for a field to have been renamed, and why that keeps every rule. Only proofs use
// this.
import ./losses
import ./renaming { Rename }
import ./restorable { strands_nothing }
import ./schema { Name }
import ./state { Record, State }
import ./staying_valid { stays_valid }
import ./trash { Entry }
import ./validity { has_fitting_values, is_valid }

// The name differs in the definition and in each record, live or deleted, and nothing else does.
pub spec fn is_renamed(rename: Rename, before: State, after: State) -> Bool {
  identical(after, State {
    ..before,
    types: after.types,
    records: after.records,
    trash: after.trash,
  })
    and has_renamed_definition(rename, before, after)
    and has_renamed_records(rename, before, after)
    and has_renamed_trash(rename, before, after)
}

pub spec fn has_renamed_definition(rename: Rename, before: State, after: State) -> Bool {
  before.types.row(rename.type_name) is some(was)
    and after.types.row(rename.type_name) is some(now)
    and was.fields.has(rename.from)
    and moves_key(rename, was.fields, now.fields)
    and keeps_places(rename, was.fields, now.fields)
    and every other: Text {
      other == rename.type_name or identical(after.types.row(other), before.types.row(other))
    }
}

pub spec fn has_renamed_records(rename: Rename, before: State, after: State) -> Bool {
  every id: Text {
    match before.records.row(id) {
      none => after.records.row(id) is none
      some(was) => after.records.row(id) is some(now) and is_renamed_record(rename, was, now)
    }
  }
}

pub spec fn has_renamed_trash(rename: Rename, before: State, after: State) -> Bool {
  every id: Text {
    match before.trash.row(id) {
      none => after.trash.row(id) is none
      some(was) => after.trash.row(id) is some(now) and is_renamed_entry(rename, was, now)
    }
  }
}

pub spec fn is_renamed_entry(rename: Rename, was: Entry, now: Entry) -> Bool {
  identical(now.group, was.group)
    and now.deleted == was.deleted
    and (every id: Text { now.records.has(id) == was.records.has(id) })
    and every id, record in was.records {
      now.records.get(id) is some(kept) and is_renamed_record(rename, record, kept)
    }
}

pub spec fn is_renamed_record(rename: Rename, was: Record, now: Record) -> Bool {
  if was.type_name == rename.type_name and was.values.has(rename.from) {
    now.type_name == was.type_name and moves_key(rename, was.values, now.values)
  } else {
    identical(now, was)
  }
}

// What was under the old name is under the new one, where it has replaced nothing.
pub spec fn moves_key<T: Copy + Owned>(
  rename: Rename,
  was: Map<Name, T>,
  now: Map<Name, T>,
) -> Bool {
  not was.has(rename.to) and every name: Text {
    identical(
      now.get(name),
      if name == rename.to {
        was.get(rename.from)
      } else if name == rename.from {
        none
      } else {
        was.get(name)
      },
    )
  }
}

pub spec fn keeps_places<T: Copy + Owned>(
  rename: Rename,
  was: Map<Name, T>,
  now: Map<Name, T>,
) -> Bool {
  now.size == was.size and every at, name in was.keys() {
    now.keys()[at] == if name == rename.from { rename.to } else { name }
  }
}

pub proof fn keeps_rules(rename: Rename, before: State, after: State) {
  require is_renamed(rename, before, after)
  claim after.keeps_rules(before)

  prove losses.loses_nothing(before, after)

  if is_valid(before) {
    prove every id: Text { has_fitting_values(after, id) }
    stays_valid(before, after)
    prove if strands_nothing(before) { strands_nothing(after) }
  }
}
