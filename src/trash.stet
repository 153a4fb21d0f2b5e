// Moving a group of records to the trash.
import error
import ./deletion { Group }
import ./fit
import ./problems { refuse_if_any }
import ./state { Record, State }

pub data Stamp { by: Text, at: Moment }

// One deletion, with all that it takes to undo it.
pub data Entry { group: Group, records: Map<Text, Record>, deleted: Stamp }

// Carries out the plan for `root`. Given a preview's fingerprint, it does so only if the deletion
// would still do the same.
pub fn delete(edit state: State, root: Str, fingerprint: Text?, entry_id: Str, deleted: Stamp) {
  if not state.records.has(root) { fail error.not_found() }
  deletion.Plan { group, blockers } = deletion.plan(state, root)
  refuse_if_any(blockers.map(link => fit.about(link, :blocks)), :blocked)
  if fingerprint is some(expected) and expected != group.fingerprint() {
    fail error.conflict("The deletion no longer matches its preview.", code: "stale_preview")
  }

  var records = Map<Text, Record>()
  for id, _ in group.reasons {
    records[id] = state.records.get(id) else panic("a plan names only live records")
    state.records.remove(id)
  }

  for link in group.links() { state.links.remove(link) }
  state.trash.insert(entry_id, Entry { group, records, deleted })
}
