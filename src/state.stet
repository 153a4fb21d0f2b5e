// The stored data, and the rules that every change to it has to pass. Its parts in state/ have
// the indexes, the queries, the order of administrators, and the wording of the rules that are
// proved.
import json { Json }
import server/members { Member }
import server/saved_state { Tx }
import server/store
import ./fit
import ./handover
import ./losses
import ./restorable
import ./schema { LinkType, Name, RecordType }
import ./trash { Entry }
import ./validity
import ./values { Value }

part state/admins, state/indexes, state/proved_rules, state/queries

pub data Record { type_name: Text, values: Map<Name, Value> }

// One record pointing at another. `name` is the link type's.
pub data Link { source: Text, name: Text, target: Text }
pub Link is Ordered
pub Link is Json { name as "link" }

// `records` and `links` have only what's live.
pub type State {
  pub types: store.Table<Text, RecordType> = store.Table(),
  pub link_types: store.Table<Text, LinkType, store.InMemory, LinkTypeIndexes> = store.Table(),
  pub records: store.Table<Text, Record, store.InMemory, RecordIndexes> = store.Table(),
  pub links: store.Table<Link, (), store.InMemory, LinkIndexes> = store.Table(),
  pub trash: store.Table<Text, Entry, store.InMemory, TrashIndexes> = store.Table(),
  // A purge names its entry here, so that the rules can tell it from a change that loses one.
  pub last_purged: store.Table<Text, (), store.Unsaved> = store.Table(),
  // Administrators are numbered from 1 as they're added, and keep their row when they're removed.
  // A member's id won't do for that, since it goes back if the clock does.
  pub admin_numbers: store.Table<Text, Int> = store.Table(),
}

pub State is store.Tables

pub const database = saved_state.Database<State>.new()

pub State is saved_state.Stored {
  keeps_members = true

  // Routes refuse a bad request with their own reply. These are for the day that one forgets to.
  fn rules(before: State, after: State, edit tx: Tx) {
    // A new table won't compile until it's listed here.
    State { types, link_types, records, links, trash: _, last_purged: _, admin_numbers: _ } = after

    same_definitions = types.all_changes(before.types, (_, _, _) => false)
      and link_types.all_changes(before.link_types, (_, _, _) => false)
    kept_definitions = tx.keeps_rule(
      "only an administrator changes definitions",
      tx.role >= admin_role or same_definitions,
    )
    proved require kept_definitions

    records_fit = records.all_changes(before.records, (id, _, now) => {
      now is not some(record) or fit.record_problems(after, id, record).is_empty()
    })

    types_fit = types.all_changes(before.types, (name, _, now) => {
      definition = now else return not after.uses_type(name)
      fit.type_problems(after, name, definition).is_empty()
    })

    tx.guard_rule("live records fit their types", records_fit and types_fit)

    new_links_have_ends = links.all_changes(before.links, (link, _, now) => {
      now is none or (records.has(link.source) and records.has(link.target))
    })

    no_links_left = records.all_changes(before.records, (id, _, now) => {
      now is not none or (after.links_from(id).is_empty() and after.links_to(id).is_empty())
    })

    tx.guard_rule("no live record points at a missing one", new_links_have_ends and no_links_left)

    links_fit = links.all_changes(before.links, (link, _, now) => {
      (now is none or fit.link_problem(after, link) is none)
        and (not records.has(link.source)
          or fit.count_problem(after, link.source, link.name) is none)
    })

    link_types_fit = link_types.all_changes(before.link_types, (name, _, now) => {
      definition = now else return not after.uses_link_type(name)
      fit.link_type_problems(after, name, definition).is_empty()
    })

    tx.guard_rule("live links fit their link types", links_fit and link_types_fit)

    nothing_is_lost = losses.keeps_deleted_records(before, after)
      and losses.keeps_deleted_links(before, after)
      and losses.keeps_entries(before, after, may_purge: tx.role >= admin_role)
    tx.guard_rule("nothing that's deleted is lost", nothing_is_lost)

    // These never run. They're proved of every route, including any that's added later.
    if not tx.skips_proof {
      proved require if before.is_intact() { after.is_intact() }
      proved require after.keeps_rules(before)

      // Only an administrator purges, since no other way to drop an entry keeps those rules.
      proved require tx.role >= admin_role or identical(after.last_purged, before.last_purged)
    }
  }
}
