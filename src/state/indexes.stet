// The keys by which each table's rows can be found.
part of state

// `value` has every value, by type and field, since a field can be made unique at any time.
pub data RecordIndexes { type_name: store.Index<Text>, value: store.Index<(Text, Text, [u8; 32])> }

pub RecordIndexes is store.Indexes<Text, Record> {
  fn add_keys(edit self, _id: Text, record: Record) {
    claim every key: Text {
      @type_name.has(key) == (old @type_name.has(key) or key == record.type_name)
    }

    claim every key: (Text, Text, [u8; 32]) {
      @value.has(key)
        == (old @value.has(key)
          or (key.0 == record.type_name
            and record.values.get(key.1) is some(value)
            and key.2 == value.digest()))
    }

    @type_name.add(record.type_name)
    for field, value in record.values { @value.add((record.type_name, field, value.digest())) }
  }
}

// A link type with `min_targets` is found by the type of its sources.
pub data LinkTypeIndexes { required_of: store.Index<Text> }

pub LinkTypeIndexes is store.Indexes<Text, LinkType> {
  fn add_keys(edit self, _name: Text, definition: LinkType) {
    if definition.min_targets > 0 { @required_of.add(definition.from) }
  }
}

// The key for each end of a link is followed by the link's name.
pub data LinkIndexes {
  source: store.Index<(Text, Text)>,
  target: store.Index<(Text, Text)>,
  name: store.Index<Text>,
}

pub LinkIndexes is store.Indexes<Link, ()> {
  fn add_keys(edit self, link: Link, _row: ()) {
    @source.add((link.source, link.name))
    @target.add((link.target, link.name))
    @name.add(link.name)
  }
}

pub data TrashIndexes {
  record: store.Index<Text>,
  needed_record: store.Index<Text>,
  reused_link: store.Index<Link>,
  // The definitions that an entry uses.
  type_name: store.Index<Text>,
  field: store.Index<(Text, Text)>,
  link_name: store.Index<Text>,
}

pub TrashIndexes is store.Indexes<Text, Entry> {
  fn add_keys(edit self, _id: Text, entry: Entry) {
    claim every id: Text {
      @needed_record.has(id) == (old @needed_record.has(id) or entry.needs(id))
    }

    claim every link: Link {
      @reused_link.has(link) == (old @reused_link.has(link) or handover.reuses(entry.group, link))
    }

    claim every _, record in entry.records {
      @type_name.has(record.type_name)
        and every field, _ in record.values { @field.has((record.type_name, field)) }
    }

    claim every link: Link {
      if entry.has_link(link) { @link_name.has(link.name) }
    }

    for id, record in entry.records {
      @record.add_unique(id)
      @type_name.add(record.type_name)
      for field, _ in record.values { @field.add((record.type_name, field)) }
    }

    for link in entry.group.links() { @link_name.add(link.name) }
    prove every link in entry.group.links() { @link_name.has(link.name) }
    for id in entry.needed_records() { @needed_record.add(id) }
    add_each(edit @reused_link, handover.reused_links(entry.group))
  }
}

// This loop is a function of its own for the proof's sake. Inside `add_keys`, it would need an
// invariant to say that it leaves each of the other indexes alone.
fn add_each(edit index: store.Index<Link>, links: [Link]) {
  claim every link: Link {
    index.has(link) == ((old index).has(link) or links.has(link))
  }

  for link in links { index.add(link) }
}
