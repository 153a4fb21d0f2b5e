// Looking up rows, and adding and removing links. The claims put each answer in terms of the rows,
// so that other proofs needn't know about the indexes.
part of state

pub fn State.type_of(self, record: Record) -> RecordType {
  @types.get(record.type_name) else panic("a type isn't removed while it has records")
}

// For an id that came from the state itself, and not from a request.
pub fn State.record(self, id: Str) -> Record {
  @records.get(id) else panic("links and plans name only live records")
}

// For an id that came from one of the trash's indexes.
pub fn State.entry(self, id: Str) -> Entry {
  @trash.get(id) else panic("an index names only entries that are there")
}

// Returns none unless the record is live.
pub fn State.type_name(self, id: Str) -> Text? {
  @records.read(id, record => copy record.type_name)
}

pub fn State.records_of(self, type_name: Str) -> List<Text> {
  claim every id: Text { result.has(id) == (@records.row(id)?.type_name == type_name) }

  @records.all_with_key(it => it.type_name, type_name).keys()
}

// Returns a live record besides `id` that has this value in this field.
pub fn State.other_holder(self, type_name: Str, field: Str, value: Value, id: Str) -> Text? {
  claim (result is not none) == validity.is_taken(self, type_name, field, value, id)
  claim if result is some(other) { validity.holds(self, other, type_name, field, value) }

  // The index only has digests. Comparing the values means that the claim needn't trust those.
  for row in @records.all_with_key(it => it.value, (type_name, field, value.digest())) {
    if row.key() != id and row.value().values.get(field) == value { return row.key() }
  }

  none
}

// The link types that each record of this type has to be the source of.
pub fn State.required_link_names(self, type_name: Str) -> List<Text> {
  claim every name: Text {
    result.has(name)
      == (@link_types.row(name) is some(definition)
        and definition.from == type_name
        and definition.min_targets > 0)
  }

  @link_types.all_with_key(it => it.required_of, type_name).keys()
}

pub spec fn State.has_link(self, link: Link) -> Bool { @links.row(link) is not none }

pub spec fn State.has_ends(self, link: Link) -> Bool {
  @records.row(link.source) is not none and @records.row(link.target) is not none
}

pub fn State.links_from(self, source: Str) -> List<Link> {
  claim every link: Link {
    result.has(link) == (@has_link(link) and link.source == source)
  }

  @links.all_by(it => it.source).under(source).keys()
}

pub fn State.links_to(self, target: Str) -> List<Link> {
  claim every link: Link {
    result.has(link) == (@has_link(link) and link.target == target)
  }

  @links.all_by(it => it.target).under(target).keys()
}

pub fn State.links_named(self, source: Str, name: Str) -> List<Link> {
  claim every link: Link {
    result.has(link) == (@has_link(link) and link.source == source and link.name == name)
  }

  @links.all_with_key(it => it.source, (source, name)).keys()
}

pub fn State.count_targets(self, source: Str, name: Str) -> Int {
  claim result == validity.target_count(self, source, name)

  count = @links.count_by(it => it.source, (source, name))
  spec counted = @links.rows_with(it => it.source, (source, name))
  proof same_size(counted, validity.links_out(self, source, name))
  count
}

pub fn State.count_sources(self, target: Str, name: Str) -> Int {
  claim result == validity.source_count(self, target, name)

  count = @links.count_by(it => it.target, (target, name))
  spec counted = @links.rows_with(it => it.target, (target, name))
  proof same_size(counted, validity.links_in(self, target, name))
  count
}

proof fn same_size(rows: SpecMap<Link, ()>, links: SpecSet<Link>) {
  require every link: Link { rows.has(link) == links.has(link) }
  claim rows.size() == links.size()
}

pub fn State.add_links(edit self, links: [Link]) {
  claim identical(self, State { ..old self, links: @links })
  claim every link: Link {
    @has_link(link) == ((old self).has_link(link) or links.has(link))
  }

  for link in links { @links.put(link, ()) }
}

pub fn State.remove_links(edit self, links: [Link]) {
  claim identical(self, State { ..old self, links: @links })
  claim every link: Link {
    @has_link(link) == ((old self).has_link(link) and not links.has(link))
  }

  for link in links { @links.remove(link) }
}

// Returns the id of the entry that holds a deleted record.
pub fn State.trash_entry_of(self, record_id: Str) -> Text? {
  @trash.all_with_key(it => it.record, record_id).keys().first()
}

pub fn State.uses_type(self, name: Str) -> Bool {
  claim result or every id: Text { @records.row(id)?.type_name != name }
  claim result or every entry_id: Text {
    if @trash.row(entry_id) is some(entry) {
      every _, record in entry.records { record.type_name != name }
    }
  }

  @records.count_by(it => it.type_name, name) > 0
    or @trash.count_by(it => it.type_name, name) > 0
    or @link_types.all().values().any(link_type => link_type.from == name or link_type.to == name)
}

pub fn State.trash_uses_field(self, type_name: Str, field: Str) -> Bool {
  claim result or every entry_id: Text {
    if @trash.row(entry_id) is some(entry) {
      every _, record in entry.records {
        not (record.type_name == type_name and record.values.has(field))
      }
    }
  }

  @trash.count_by(it => it.field, (type_name, field)) > 0
}

pub fn State.entries_using_field(self, type_name: Str, field: Str) -> List<Text> {
  claim every entry_id: Text {
    if @trash.row(entry_id) is some(entry) and not result.has(entry_id) {
      every _, record in entry.records {
        not (record.type_name == type_name and record.values.has(field))
      }
    }
  }

  @trash.all_with_key(it => it.field, (type_name, field)).keys()
}

pub fn State.uses_link_type(self, name: Str) -> Bool {
  claim result or every entry_id: Text, link: Link {
    if @trash.row(entry_id) is some(entry) and entry.has_link(link) { link.name != name }
  }

  claim result or every link: Link {
    if @has_link(link) { link.name != name }
  }

  @links.count_by(it => it.name, name) > 0 or @trash.count_by(it => it.link_name, name) > 0
}
