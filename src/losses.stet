// Checks that a change loses nothing that was deleted. It looks only at the rows before and after,
// so it doesn't depend on how the change was made.
import ./renaming_proof
import ./renaming { Rename }
import ./state { Link, State }
import ./trash { Entry }

// Each record that's no longer live is in the trash, with the values that it had.
pub fn keeps_deleted_records(before: State, after: State) -> Bool {
  after.records.all_changes(before.records, (id, was, now) => {
    if now is not none { return true }
    entry_id = after.trash_entry_of(id) else return false
    after.trash.read(entry_id, entry => entry.records.get(id) == was) == true
  })
}

// Each link that went with one of its ends is in a new entry. One between live records was edited.
pub fn keeps_deleted_links(before: State, after: State) -> Bool {
  var kept = Set<Link>()
  _ = after.trash.all_changes(before.trash, (_, was, now) => {
    if was is none and now is some(entry) {
      kept.extend(entry.group.own_links + entry.group.cleared + entry.group.moved.keys())
    }

    true
  })

  after.links.all_changes(before.links, (link, _, now) => {
    now is not none
      or kept.has(link)
      or (after.records.has(link.source) and after.records.has(link.target))
  })
}

// An entry is edited only to follow a field's new name, and leaves the trash only by being restored
// or purged.
pub fn keeps_entries(before: State, after: State, may_purge: Bool) -> Bool {
  rename = find_rename(before, after)
  after.trash.all_changes(before.trash, (id, was, now) => {
    entry = was else return true
    if now is some(edited) { return rename is some(made) and follows(made, entry, edited) }
    is_live(after, entry) or (may_purge and after.last_purged.has(id))
  })
}

// Finds a type that has lost one field's name and gained another.
fn find_rename(before: State, after: State) -> Rename? {
  var found: Rename? = none
  _ = after.types.all_changes(before.types, (type_name, was, now) => {
    if was is some(earlier)
        and now is some(later)
        and earlier.fields.keys().filter(name => not later.fields.has(name)) is [from]
        and later.fields.keys().filter(name => not earlier.fields.has(name)) is [to] {
      found = Rename { type_name, from, to }
    }

    true
  })

  found
}

fn follows(rename: Rename, was: Entry, now: Entry) -> Bool {
  now.group == was.group
    and now.deleted == was.deleted
    and now.records.keys() == was.records.keys()
    and was.records.all((id, record) => {
      var wanted = copy record
      if record.type_name == rename.type_name
          and wanted.values.swap_remove(rename.from) is some(value)
          and wanted.values.put(rename.to, value) is not none {
        return false  // One value has replaced another.
      }

      now.records[id] == wanted
    })
}

fn is_live(state: State, entry: Entry) -> Bool {
  entry.records.all((id, record) => state.records.get(id) == record)
    and entry.group.own_links.all(link => state.links.has(link))
    and entry.group.cleared.all(link => state.links.has(link))
    and entry.group.moved.all((link, _) => state.links.has(link))
}

// ## The same rule, for proofs

pub spec fn loses_nothing(before: State, after: State) -> Bool {
  (every id: Text {
    if before.records.row(id) is some(record) and after.records.row(id) is none {
      any entry_id: Text {
        after.trash.row(entry_id) is some(entry) and identical(entry.records.get(id), some(record))
      }
    }
  })
    and (every link: Link {
      if before.has_link(link) and before.has_ends(link) and not after.has_ends(link) {
        any entry_id: Text {
          after.trash.row(entry_id) is some(entry) and entry.has_link(link)
        }
      }
    })
    and every entry_id: Text {
      if before.trash.row(entry_id) is some(entry) {
        identical(after.trash.row(entry_id), some(entry))
          or trash.is_put_back(entry, before, after)
          or after.last_purged.row(entry_id) is not none
          or any rename: Rename { renaming_proof.is_renamed(rename, before, after) }
      }
    }
}
