// The stored data, and the rules that every change to it has to pass.
import json { Json }
import server/saved_state { Tx }
import server/store
import ./fit
import ./losses
import ./restorable
import ./schema { LinkType, Name, RecordType }
import ./trash { Entry }
import ./validity
import ./values { Value }

// Every other member is an editor.
pub const admin_role = 1

pub data Record { type_name: Text, values: Map<Name, Value> }

// `value` has every value, by type and field, since a field can be made unique at any time.
pub data RecordIndexes { type_name: store.Index<Text>, value: store.Index<(Text, Text, [u8; 32])> }

pub RecordIndexes is store.Indexes<Text, Record> {
  fn add_keys(edit self, _id: Text, record: Record) {
    claim every key: Text {
      @type_name.has(key) == (old @type_name.has(key) or key == record.type_name)
    }

    claim every key: (Text, Text, [u8; 32]) {
      @value.has(key)
        == (old @value.has(key)
          or (key.0 == record.type_name
            and record.values.get(key.1) is some(value)
            and key.2 == value.digest()))
    }

    @type_name.add(record.type_name)
    for field, value in record.values { @value.add((record.type_name, field, value.digest())) }
  }
}

// A link type with `min_targets` is found by the type of its sources.
pub data LinkTypeIndexes { required_of: store.Index<Text> }

pub LinkTypeIndexes is store.Indexes<Text, LinkType> {
  fn add_keys(edit self, _name: Text, definition: LinkType) {
    if definition.min_targets > 0 { @required_of.add(definition.from) }
  }
}

// One record pointing at another. `name` is the link type's.
pub data Link { source: Text, name: Text, target: Text }
pub Link is Ordered
pub Link is Json { name as "link" }

// The key for each end of a link is followed by the link's name.
pub data LinkIndexes {
  source: store.Index<(Text, Text)>,
  target: store.Index<(Text, Text)>,
  name: store.Index<Text>,
}

pub LinkIndexes is store.Indexes<Link, ()> {
  fn add_keys(edit self, link: Link, _row: ()) {
    @source.add((link.source, link.name))
    @target.add((link.target, link.name))
    @name.add(link.name)
  }
}

pub data TrashIndexes {
  record: store.Index<Text>,
  needed_record: store.Index<Text>,
  found_link: store.Index<Link>,
  // The definitions that an entry uses.
  type_name: store.Index<Text>,
  field: store.Index<(Text, Text)>,
  link_name: store.Index<Text>,
}

pub TrashIndexes is store.Indexes<Text, Entry> {
  fn add_keys(edit self, _id: Text, entry: Entry) {
    claim every id: Text {
      @needed_record.has(id) == (old @needed_record.has(id) or entry.needs(id))
    }

    claim every link: Link {
      @found_link.has(link) == (old @found_link.has(link) or entry.group.found(link))
    }

    claim every _, record in entry.records {
      @type_name.has(record.type_name)
        and every field, _ in record.values { @field.has((record.type_name, field)) }
    }

    claim every link: Link {
      if entry.has_link(link) { @link_name.has(link.name) }
    }

    for id, record in entry.records {
      @record.add_unique(id)
      @type_name.add(record.type_name)
      for field, _ in record.values { @field.add((record.type_name, field)) }
    }

    for link in entry.group.links() { @link_name.add(link.name) }
    prove every link in entry.group.links() { @link_name.has(link.name) }
    for id in entry.needed_records() { @needed_record.add(id) }
    add_each(edit @found_link, entry.group.found_links())
  }
}

fn add_each(edit index: store.Index<Link>, links: [Link]) {
  claim every link: Link {
    index.has(link) == ((old index).has(link) or links.has(link))
  }

  for link in links { index.add(link) }
}

// `records` and `links` have only what's live.
pub type State {
  pub types: store.Table<Text, RecordType> = store.Table(),
  pub link_types: store.Table<Text, LinkType, store.InMemory, LinkTypeIndexes> = store.Table(),
  pub records: store.Table<Text, Record, store.InMemory, RecordIndexes> = store.Table(),
  pub links: store.Table<Link, (), store.InMemory, LinkIndexes> = store.Table(),
  pub trash: store.Table<Text, Entry, store.InMemory, TrashIndexes> = store.Table(),
  // A purge names its entry here, so that the rules can tell it from a change that loses one.
  pub last_purged: store.Table<Text, (), store.Unsaved> = store.Table(),
  // Administrators are numbered from 1 as they're added, and keep their row when they're removed.
  // A member's id won't do for that, since it goes back if the clock does.
  pub admin_numbers: store.Table<Text, Int> = store.Table(),
}

pub State is store.Tables

pub fn State.number_admin(edit self, id: Str) {
  @admin_numbers.insert(id, @admin_numbers.size() + 1)
}

// Sorts administrators by when they were added. Those from before they were numbered come first.
pub fn State.admin_place(self, id: Str) -> (Int, Text) { (@admin_numbers.get(id) else 0, id) }

pub fn State.type_of(self, record: Record) -> RecordType {
  @types.get(record.type_name) else panic("a type isn't removed while it has records")
}

// For an id that came from the state itself, and not from a request.
pub fn State.record(self, id: Str) -> Record {
  @records.get(id) else panic("links and plans name only live records")
}

// For an id that came from one of the trash's indexes.
pub fn State.entry(self, id: Str) -> Entry {
  @trash.get(id) else panic("an index names only entries that are there")
}

// Returns none unless the record is live.
pub fn State.type_name(self, id: Str) -> Text? {
  @records.read(id, record => copy record.type_name)
}

pub fn State.records_of(self, type_name: Str) -> List<Text> {
  claim every id: Text { result.has(id) == (@records.row(id)?.type_name == type_name) }

  @records.all_with_key(it => it.type_name, type_name).keys()
}

// Returns a live record besides `id` that has this value in this field.
pub fn State.other_holder(self, type_name: Str, field: Str, value: Value, id: Str) -> Text? {
  claim (result is not none) == validity.is_taken(self, type_name, field, value, id)
  claim if result is some(other) { validity.holds(self, other, type_name, field, value) }

  // The index only has digests. Comparing the values means that the claim needn't trust those.
  for row in @records.all_with_key(it => it.value, (type_name, field, value.digest())) {
    if row.key() != id and row.value().values.get(field) == value { return row.key() }
  }

  none
}

// The link types that each record of this type has to be the source of.
pub fn State.required_link_names(self, type_name: Str) -> List<Text> {
  claim every name: Text {
    result.has(name)
      == (@link_types.row(name) is some(definition)
        and definition.from == type_name
        and definition.min_targets > 0)
  }

  @link_types.all_with_key(it => it.required_of, type_name).keys()
}

pub spec fn State.has_link(self, link: Link) -> Bool { @links.row(link) is not none }

pub spec fn State.has_ends(self, link: Link) -> Bool {
  @records.row(link.source) is not none and @records.row(link.target) is not none
}

// No live record points at a missing one.
pub spec fn State.is_intact(self) -> Bool {
  every link: Link {
    if @has_link(link) { @has_ends(link) }
  }
}

pub proof fn new_state_is_intact() { claim State {}.is_intact() }

pub fn State.links_from(self, source: Str) -> List<Link> {
  claim every link: Link {
    result.has(link) == (@has_link(link) and link.source == source)
  }

  @links.all_by(it => it.source).under(source).keys()
}

pub fn State.links_to(self, target: Str) -> List<Link> {
  claim every link: Link {
    result.has(link) == (@has_link(link) and link.target == target)
  }

  @links.all_by(it => it.target).under(target).keys()
}

pub fn State.links_named(self, source: Str, name: Str) -> List<Link> {
  claim every link: Link {
    result.has(link) == (@has_link(link) and link.source == source and link.name == name)
  }

  @links.all_with_key(it => it.source, (source, name)).keys()
}

pub fn State.count_targets(self, source: Str, name: Str) -> Int {
  claim result == validity.target_count(self, source, name)

  count = @links.count_by(it => it.source, (source, name))
  spec counted = @links.rows_with(it => it.source, (source, name))
  proof same_size(counted, validity.links_out(self, source, name))
  count
}

pub fn State.count_sources(self, target: Str, name: Str) -> Int {
  claim result == validity.source_count(self, target, name)

  count = @links.count_by(it => it.target, (target, name))
  spec counted = @links.rows_with(it => it.target, (target, name))
  proof same_size(counted, validity.links_in(self, target, name))
  count
}

proof fn same_size(rows: SpecMap<Link, ()>, links: SpecSet<Link>) {
  require every link: Link { rows.has(link) == links.has(link) }
  claim rows.size() == links.size()
}

pub fn State.add_links(edit self, links: [Link]) {
  claim identical(self, State { ..old self, links: @links })
  claim every link: Link {
    @has_link(link) == ((old self).has_link(link) or links.has(link))
  }

  for link in links { @links.put(link, ()) }
}

pub fn State.remove_links(edit self, links: [Link]) {
  claim identical(self, State { ..old self, links: @links })
  claim every link: Link {
    @has_link(link) == ((old self).has_link(link) and not links.has(link))
  }

  for link in links { @links.remove(link) }
}

// Returns the id of the entry that holds a deleted record.
pub fn State.trash_entry_of(self, record_id: Str) -> Text? {
  @trash.all_with_key(it => it.record, record_id).keys().first()
}

// Returns the newest handover in the trash that found this link there, if it's later than the
// entry.
pub fn State.newest_finder(self, link: Link, entry_id: Str) -> Text? {
  claim (result is not none) == @is_found_after(link, entry_id)

  @trash.all_with_key(it => it.found_link, link).keys().last_where(id => id > entry_id)
}

pub fn State.uses_type(self, name: Str) -> Bool {
  claim result or every id: Text { @records.row(id)?.type_name != name }
  claim result or every entry_id: Text {
    if @trash.row(entry_id) is some(entry) {
      every _, record in entry.records { record.type_name != name }
    }
  }

  @records.count_by(it => it.type_name, name) > 0
    or @trash.count_by(it => it.type_name, name) > 0
    or @link_types.all().values().any(link_type => link_type.from == name or link_type.to == name)
}

pub fn State.trash_uses_field(self, type_name: Str, field: Str) -> Bool {
  claim result or every entry_id: Text {
    if @trash.row(entry_id) is some(entry) {
      every _, record in entry.records {
        not (record.type_name == type_name and record.values.has(field))
      }
    }
  }

  @trash.count_by(it => it.field, (type_name, field)) > 0
}

pub fn State.entries_using_field(self, type_name: Str, field: Str) -> List<Text> {
  claim every entry_id: Text {
    if @trash.row(entry_id) is some(entry) and not result.has(entry_id) {
      every _, record in entry.records {
        not (record.type_name == type_name and record.values.has(field))
      }
    }
  }

  @trash.all_with_key(it => it.field, (type_name, field)).keys()
}

pub fn State.uses_link_type(self, name: Str) -> Bool {
  claim result or every entry_id: Text, link: Link {
    if @trash.row(entry_id) is some(entry) and entry.has_link(link) { link.name != name }
  }

  claim result or every link: Link {
    if @has_link(link) { link.name != name }
  }

  @links.count_by(it => it.name, name) > 0 or @trash.count_by(it => it.link_name, name) > 0
}

// A record outlives one that it points at only if that link is set to clear, or was handed over.
pub spec fn State.obeys_on_delete(self, before: State) -> Bool {
  every link: Link {
    if before.has_link(link)
        and before.has_ends(link)
        and @records.row(link.source) is not none
        and @records.row(link.target) is none {
      before.link_types.row(link.name)?.on_delete == :clear or @has_handed_over(before, link)
    }
  }
}

// A new entry names an heir for the link's target, and the source now points at that heir.
spec fn State.has_handed_over(self, before: State, link: Link) -> Bool {
  any entry_id: Text {
    before.trash.row(entry_id) is none
      and @trash.row(entry_id) is some(entry)
      and entry.group.root == link.target
      and entry.group.heir is some(heir)
      and heir != link.source
      and @has_link(Link { ..link, target: heir })
  }
}

// Otherwise a link in the trash would join the wrong types, and could never be restored.
spec fn State.keeps_types_of_links(self, before: State) -> Bool {
  every name: Text {
    if before.link_types.row(name) is some(was) and @link_types.row(name) is some(now) {
      now.from == was.from and now.to == was.to
    }
  }
}

// Whether a handover in the trash found this link there, and is later than the entry. Entries' ids
// are in the order that they were made.
pub spec fn State.is_found_after(self, link: Link, entry_id: Str) -> Bool {
  any later_id: Text {
    later_id > entry_id and @trash.row(later_id) is some(later) and later.group.found(link)
  }
}

// No change that takes an entry out of the trash removes a link that a later handover counts on.
spec fn State.keeps_found_links(self, before: State) -> Bool {
  every entry_id: Text, link: Link {
    if before.trash.row(entry_id) is not none
        and @trash.row(entry_id) is none
        and before.has_link(link)
        and before.is_found_after(link, entry_id) {
      @has_link(link)
    }
  }
}

// No deletion gets past a link or loses anything, records go on fitting their definitions, and the
// trash keeps all that a restore needs.
pub spec fn State.keeps_rules(self, before: State) -> Bool {
  @obeys_on_delete(before)
    and @keeps_types_of_links(before)
    and @keeps_found_links(before)
    and losses.loses_nothing(before, self)
    and if validity.is_valid(before) {
      validity.is_valid(self)
        and if restorable.strands_nothing(before) { restorable.strands_nothing(self) }
    }
}

pub const database = saved_state.Database<State>.new()

pub State is saved_state.Stored {
  keeps_members = true

  // Routes refuse a bad request with their own reply. These are for the day that one forgets to.
  fn rules(before: State, after: State, edit tx: Tx) {
    // A new table won't compile until it's listed here.
    State { types, link_types, records, links, trash: _, last_purged: _, admin_numbers: _ } = after

    same_definitions = types.all_changes(before.types, (_, _, _) => false)
      and link_types.all_changes(before.link_types, (_, _, _) => false)
    kept_definitions = tx.keeps_rule(
      "only an administrator changes definitions",
      tx.role >= admin_role or same_definitions,
    )
    proved require kept_definitions

    records_fit = records.all_changes(before.records, (id, _, now) => {
      now is not some(record) or fit.record_problems(after, id, record).is_empty()
    })

    types_fit = types.all_changes(before.types, (name, _, now) => {
      definition = now else return not after.uses_type(name)
      fit.type_problems(after, name, definition).is_empty()
    })

    tx.guard_rule("live records fit their types", records_fit and types_fit)

    new_links_have_ends = links.all_changes(before.links, (link, _, now) => {
      now is none or (records.has(link.source) and records.has(link.target))
    })

    no_links_left = records.all_changes(before.records, (id, _, now) => {
      now is not none or (after.links_from(id).is_empty() and after.links_to(id).is_empty())
    })

    tx.guard_rule("no live record points at a missing one", new_links_have_ends and no_links_left)

    links_fit = links.all_changes(before.links, (link, _, now) => {
      (now is none or fit.link_problem(after, link) is none)
        and (not records.has(link.source)
          or fit.count_problem(after, link.source, link.name) is none)
    })

    link_types_fit = link_types.all_changes(before.link_types, (name, _, now) => {
      definition = now else return not after.uses_link_type(name)
      fit.link_type_problems(after, name, definition).is_empty()
    })

    tx.guard_rule("live links fit their link types", links_fit and link_types_fit)

    nothing_is_lost = losses.keeps_deleted_records(before, after)
      and losses.keeps_deleted_links(before, after)
      and losses.keeps_entries(before, after, may_purge: tx.role >= admin_role)
    tx.guard_rule("nothing that's deleted is lost", nothing_is_lost)

    // These never run. They're proved of every route, including any that's added later.
    if not tx.skips_proof {
      proved require if before.is_intact() { after.is_intact() }
      proved require after.keeps_rules(before)

      // Only an administrator purges, since no other way to drop an entry keeps those rules.
      proved require tx.role >= admin_role or identical(after.last_purged, before.last_purged)
    }
  }
}
