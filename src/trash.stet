// Moving a group of records to the trash, and from there back or away for good.
import error
import ./deletion { Group }
import ./fit
import ./limits
import ./problems { Problem, refuse_if_any }
import ./state { Record, State }

pub data Stamp { by: Text, at: Moment }

// One deletion, with all that it takes to undo it.
pub data Entry { group: Group, records: Map<Text, Record>, deleted: Stamp }

// Carries out the plan for `root`. Given a preview's fingerprint, it does so only if the deletion
// would still do the same.
pub fn delete(edit state: State, root: Str, fingerprint: Text?, entry_id: Str, deleted: Stamp) {
  if not state.records.has(root) { fail error.not_found() }
  plan = deletion.plan(state, root)
  limits.check_size(state, plan)
  deletion.Plan { group, blockers } = plan
  refuse_if_any(blockers.map(link => fit.about(link, :blocks)), :blocked)
  if fingerprint is some(expected) and expected != group.fingerprint() {
    fail error.conflict("The deletion no longer matches its preview.", code: "stale_preview")
  }

  var records = Map<Text, Record>()
  for id, _ in group.reasons {
    records[id] = state.record(id)
    state.records.remove(id)
  }

  for link in group.links() { state.links.remove(link) }
  state.trash.insert(entry_id, Entry { group, records, deleted })
}

// Puts everything back in a draft, and keeps the draft only if it all fits today's records and
// definitions.
pub fn restore(edit state: State, entry_id: Str) {
  entry = error.found(state.trash.get(entry_id))
  var draft = copy state
  draft.trash.remove(entry_id)
  for id, record in entry.records { draft.records.insert(id, record) }
  for link in entry.group.links() { draft.links.put(link, ()) }

  refuse_if_any(conflicts(draft, entry), :cannot_restore)
  state = draft
}

fn conflicts(draft: State, entry: Entry) -> List<Problem> {
  var found = fit.link_problems(draft, entry.group.links())
  for id, record in entry.records { found += fit.record_problems(draft, id, record) }

  // A record whose link was cleared may have been given other targets since.
  for (source, name) in Set.of(entry.group.cleared.map(link => (link.source, link.name))) {
    if fit.count_problem(draft, source, name) is some(problem) { found.push(problem) }
  }

  found
}

// The records outside the group that have to be live before it can be restored.
pub fn Entry.needed_records(self) -> Set<Text> {
  targets = @group.own_links.map(link => link.target).filter(id => not @records.has(id))
  Set.of(targets + @group.cleared.map(link => link.source))
}

// Refuses to strand another entry. An entry only ever needs later ones, so purging the oldest first
// always works.
pub fn purge(edit state: State, entry_id: Str) {
  ids = error.found(state.trash.read(entry_id, entry => entry.records.keys()))
  var found = List<Problem>()
  for id in ids {
    for other in state.trash.all_with_key(it => it.needed_record, id).keys() {
      found.push(Problem { problem: :needed_for_restore, record: id, trash_entry: other })
    }
  }

  refuse_if_any(found, :cannot_purge)
  state.trash.remove(entry_id)
}
