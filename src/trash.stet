// Moving a group of records to the trash, and restoring or purging it.
import error
import ./budget
import ./deletion { Group }
import ./fit
import ./handover
import ./losses
import ./problems { Problem, max_listed, refuse_if_any }
import ./restorable { stays_restorable, strands_nothing }
import ./state { Link, Record, State }
import ./staying_valid { stays_valid }
import ./validity { count_fits, has_fitting_targets, has_fitting_values, is_valid, link_fits }

// `by` is a member's id. Their name is kept too, to outlast them, but older entries don't have it.
pub data Stamp { by: Text, at: Moment, by_name: Text? = none }

// One deletion, with all that it takes to undo it.
pub data Entry { group: Group, records: Map<Text, Record>, deleted: Stamp }

spec fn keeps_definitions(before: State, after: State) -> Bool {
  identical(after.types, before.types) and identical(after.link_types, before.link_types)
}

spec fn keeps_other_entries(before: State, after: State, entry_id: Str) -> Bool {
  every other: Text {
    other == entry_id or identical(after.trash.row(other), before.trash.row(other))
  }
}

// Carries out the plan for `root`. Given a preview's fingerprint, it does so only if the deletion
// would still do the same. Given an heir, it's a handover.
pub fn delete(
  edit state: State,
  root: Str,
  fingerprint: Text?,
  entry_id: Str,
  deleted: Stamp,
  heir: Text? = none,
) {
  spec planned = deletion.plan(old state, root, heir)
  spec doomed = planned.group.reasons
  claim if fails { identical(state, old state) }
  claim if (old state).is_intact() { state.is_intact() }
  claim if succeeds { state.keeps_rules(old state) }
  claim keeps_definitions(old state, state) and keeps_other_entries(old state, state, entry_id)

  // Nothing else is a reason to refuse.
  claim succeeds
    == ((old state).records.row(root) is not none
      and (heir is not some(id) or handover.can_inherit(old state, root, id))
      and planned.blockers.is_empty()
      and (heir is none or handover.conflicts(old state, planned.group).is_empty())
      and budget.for_deletion.covers_plan(old state, planned)
      and (fingerprint is not some(expected) or expected == planned.group.fingerprint()))

  // Just the planned records go, with just the links that touch them.
  claim if succeeds {
    every id: Text {
      identical(
        state.records.row(id),
        if doomed.has(id) { none } else { (old state).records.row(id) },
      )
    }
  }

  claim if succeeds and heir is none {
    every link: Link {
      state.has_link(link)
        == ((old state).has_link(link)
          and not doomed.has(link.source)
          and not doomed.has(link.target))
    }
  }

  // Or, in a handover, the heir takes over the links from the records that stay.
  claim if succeeds and heir is some(id) { handover.is_handed_over(old state, state, root, id) }

  // The trash has all that went.
  claim if succeeds {
    (old state).trash.row(entry_id) is none
      and state.trash.row(entry_id) is some(entry)
      and identical(entry.group, planned.group)
      and entry.deleted == deleted
      and every id: Text {
        identical(
          entry.records.get(id),
          if doomed.has(id) { (old state).records.row(id) } else { none },
        )
      }
  }

  deletion.Plan { group, blockers } = deletion.checked_plan(state, root, heir)
  refuse_if_any(blockers.map(link => fit.about(link, :blocks)), :blocked)
  refuse_if_any(handover.conflicts(state, group), :cannot_hand_over)
  if fingerprint is some(expected) and expected != group.fingerprint() {
    fail error.conflict("The deletion no longer matches its preview.", code: "stale_preview")
  }

  records = take_records(edit state, group.reasons.keys())
  state.remove_links(group.links())
  state.add_links(handover.added_links(group))
  state.trash.insert(entry_id, Entry { group, records, deleted })
  proof if heir is some(id) {
    handover.adds_what_is_missing(old state, planned.group, id)
    prove handover.is_unblocked(old state, planned.group, id)
    prove handover.is_handed_over(old state, state, root, id)
  } else if is_valid(old state) {
    stays_valid(old state, state)
  }

  // Taking these one at a time keeps the proof short.
  prove state.obeys_on_delete(old state)
  prove losses.loses_nothing(old state, state)
  proof if is_valid(old state)
      and strands_nothing(old state)
      and state.trash.row(entry_id) is some(entry) {
    stays_restorable(old state, state, entry_id, entry)
  }
}

fn take_records(edit state: State, ids: [Text]) -> Map<Text, Record> {
  claim identical(state, State { ..old state, records: state.records })
  claim every id: Text {
    identical(state.records.row(id), if ids.has(id) { none } else { (old state).records.row(id) })
  }

  claim every id: Text {
    identical(result.get(id), if ids.has(id) { (old state).records.row(id) } else { none })
  }

  var records = Map<Text, Record>()
  for id in ids {
    records[id] = state.record(id)
    state.records.remove(id)
  }

  records
}

// All of the entry's records and links are live, the links that it added to an heir are gone, and
// every other one is as it was.
pub spec fn is_put_back(entry: Entry, before: State, after: State) -> Bool {
  (every id: Text {
    identical(
      after.records.row(id),
      if entry.records.has(id) { entry.records.get(id) } else { before.records.row(id) },
    )
  })
    and every link: Link {
      after.has_link(link)
        == (entry.has_link(link)
          or (before.has_link(link) and not handover.adds(entry.group, link)))
    }
}

spec fn has_heir(entry: Entry, state: State) -> Bool {
  entry.group.heir is not some(id) or state.records.row(id) is not none
}

spec fn is_valid_restore(entry: Entry, before: State, after: State) -> Bool {
  is_put_back(entry, before, after)
    and keeps_definitions(before, after)
    and is_valid(after)
    and has_heir(entry, after)
}

// Puts everything back in a draft, and keeps the draft only if it all fits today's records and
// definitions.
pub fn restore(edit state: State, entry_id: Str) {
  claim if fails { identical(state, old state) }
  claim if (old state).is_intact() { state.is_intact() }
  claim if succeeds { state.keeps_rules(old state) }
  claim if succeeds {
    (old state).trash.row(entry_id) is some(entry)
      and is_put_back(entry, old state, state)
      and has_heir(entry, state)
  }

  claim if succeeds { state.trash.row(entry_id) is none }
  claim keeps_definitions(old state, state) and keeps_other_entries(old state, state, entry_id)

  // It's refused only if a later handover reuses a link that it would remove, the heir isn't
  // live, or putting the entry back would break a definition.
  claim if fails and (old state).trash.row(entry_id) is some(entry) {
    handover.removes_reused_link(old state, entry_id, entry.group)
      or every after: State { not is_valid_restore(entry, old state, after) }
  }

  entry = error.found(state.trash.get(entry_id))
  var draft = copy state
  draft.trash.remove(entry_id)
  put_records(edit draft, entry.records)
  draft.remove_links(handover.added_links(entry.group))
  draft.add_links(entry.group.links())
  prove every after: State {
    if is_valid_restore(entry, state, after) { is_valid(draft) }
  } by {
    stays_valid(after, draft)
  }

  // The heir's own restore may settle other problems, so until then they'd only mislead.
  refuse_if_any(handover.missing_heir(draft, entry.group), :cannot_restore)
  reused = handover.reuse_problems(state, entry_id, entry.group)
  refuse_if_any(reused + conflicts(draft, entry), :cannot_restore)
  state = draft
  proof if is_valid(old state) { stays_valid(old state, state) }
}

fn put_records(edit state: State, records: Map<Text, Record>) {
  claim identical(state, State { ..old state, records: state.records })
  claim every id, _ in records { (old state).records.row(id) is none }
  claim every id: Text {
    identical(
      state.records.row(id),
      if records.has(id) { records.get(id) } else { (old state).records.row(id) },
    )
  }

  for id, record in records { state.records.insert(id, record) }
}

spec fn record_fits(state: State, id: Str) -> Bool {
  has_fitting_values(state, id) and every name: Text { has_fitting_targets(state, id, name) }
}

// What stops the entry from coming back, given a draft in which it has.
fn conflicts(draft: State, entry: Entry) -> List<Problem> {
  claim if every id, record in entry.records { identical(draft.records.row(id), some(record)) } {
    result.is_empty()
      == ((every id, _ in entry.records { record_fits(draft, id) })
        and every link in entry.group.links() {
          link_fits(draft, link) and count_fits(draft, link.source, link.name)
        })
  }

  links = entry.group.links()
  fit.link_problems(draft, links)
    + record_conflicts(draft, entry.records)
    // A record whose link was cleared or moved may have been given other targets since.
    + fit.count_problems(draft, links.filter(link => not entry.records.has(link.source)))
}

fn record_conflicts(draft: State, records: Map<Text, Record>) -> List<Problem> {
  claim if every id, record in records { identical(draft.records.row(id), some(record)) } {
    result.is_empty() == every id, _ in records { record_fits(draft, id) }
  }

  var found = List<Problem>()
  for id, record in records {
    found += fit.record_problems(draft, id, record)
    if found.size >= max_listed { break }
  }

  found
}

// Nothing calls this. It states that a deletion can always be undone straight away, and exactly.
// The store's ids only go up, so a new entry's is the last.
pub fn delete_and_restore(
  edit state: State,
  root: Str,
  entry_id: Str,
  deleted: Stamp,
  heir: Text?,
) {
  spec is_last = every id: Text { (old state).trash.row(id) is none or id < entry_id }
  claim if is_valid(old state) and is_last { succeeds }
  claim if succeeds {
    every id: Text {
      identical(state.records.row(id), (old state).records.row(id))
    }
  }

  claim if succeeds {
    every link: Link { state.has_link(link) == (old state).has_link(link) }
  }

  delete(edit state, root, none, entry_id, deleted, heir) catch _ { return }
  proof if heir is some(id) and state.trash.row(entry_id) is some(entry) {
    handover.adds_what_is_missing(old state, entry.group, id)
  }

  prove if is_valid(old state) {
    state.trash.row(entry_id) is some(entry) and is_valid_restore(entry, state, old state)
  }

  restore(edit state, entry_id)
}

pub spec fn Entry.has_link(self, link: Link) -> Bool { @group.has_link(link) }

// Whether this is a record outside the group that has to be live before it can be restored.
pub spec fn Entry.needs(self, id: Str) -> Bool {
  @group.heir == id
    or (not @records.has(id)
      and any link: Link { @has_link(link) and (link.source == id or link.target == id) })
}

pub fn Entry.needed_records(self) -> Set<Text> {
  claim every id: Text { result.has(id) == @needs(id) }

  var needed = Set<Text>()
  links = @group.links()
  for at, link in links {
    invariant every id: Text {
      needed.has(id)
        == (not @records.has(id)
          and any done in links[..at] { done.source == id or done.target == id })
    }

    if not @records.has(link.source) { needed.add(link.source) }
    if not @records.has(link.target) { needed.add(link.target) }
  }

  if @group.heir is some(heir) { needed.add(heir) }
  needed
}

spec fn is_needed(state: State, id: Str) -> Bool {
  any entry_id: Text { state.trash.row(entry_id) is some(entry) and entry.needs(id) }
}

// Refuses to strand another entry. An entry only ever needs later ones, so purging the oldest first
// always works.
pub fn purge(edit state: State, entry_id: Str) {
  claim succeeds
    == ((old state).trash.row(entry_id) is some(entry)
      and every id, _ in entry.records { not is_needed(old state, id) })
  claim if fails { identical(state, old state) }
  claim if succeeds { state.trash.row(entry_id) is none }
  claim identical(state, State { ..old state, trash: state.trash, last_purged: state.last_purged })
  claim keeps_other_entries(old state, state, entry_id)
  claim if succeeds { state.keeps_rules(old state) }

  ids = error.found(state.trash.read(entry_id, entry => entry.records.keys()))
  var found = List<Problem>()
  for at, id in ids {
    invariant found.is_empty() == every done in ids[..at] { not is_needed(state, done) }

    found += entries_needing(state, id)
      .map(other => Problem { problem: :needed_for_restore, record: id, trash_entry: other })
  }

  refuse_if_any(found, :cannot_purge)
  state.trash.remove(entry_id)
  state.last_purged.clear()
  state.last_purged.put(entry_id, ())
  proof if is_valid(old state) { stays_valid(old state, state) }
}

fn entries_needing(state: State, id: Str) -> List<Text> {
  claim every entry_id: Text {
    result.has(entry_id) == (state.trash.row(entry_id) is some(entry) and entry.needs(id))
  }

  claim result.is_empty() == not is_needed(state, id)

  state.trash.all_with_key(it => it.needed_record, id).keys()
}
