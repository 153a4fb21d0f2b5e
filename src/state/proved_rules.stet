// The rules that `State.rules` requires a proof of, for every route. Only proofs use this.
part of state

// No live record points at a missing one.
pub spec fn State.is_intact(self) -> Bool {
  every link: Link {
    if @has_link(link) { @has_ends(link) }
  }
}

pub proof fn new_state_is_intact() { claim State {}.is_intact() }

// No deletion gets past a link or loses anything, records go on fitting their definitions, and the
// trash keeps all that a restore needs.
pub spec fn State.keeps_rules(self, before: State) -> Bool {
  @obeys_on_delete(before)
    and @keeps_types_of_links(before)
    and @keeps_reused_links(before)
    and losses.loses_nothing(before, self)
    and if validity.is_valid(before) {
      validity.is_valid(self)
        and if restorable.strands_nothing(before) { restorable.strands_nothing(self) }
    }
}

// A record outlives one that it points at only if that link is set to clear, or was handed over.
pub spec fn State.obeys_on_delete(self, before: State) -> Bool {
  every link: Link {
    if before.has_link(link)
        and before.has_ends(link)
        and @records.row(link.source) is not none
        and @records.row(link.target) is none {
      before.link_types.row(link.name)?.on_delete == :clear or @has_handed_over(before, link)
    }
  }
}

// A new entry names an heir for the link's target, and the source now points at that heir.
spec fn State.has_handed_over(self, before: State, link: Link) -> Bool {
  any entry_id: Text {
    before.trash.row(entry_id) is none
      and @trash.row(entry_id) is some(entry)
      and entry.group.root == link.target
      and entry.group.heir is some(heir)
      and heir != link.source
      and @has_link(Link { ..link, target: heir })
  }
}

// Otherwise a link in the trash would join the wrong types, and could never be restored.
spec fn State.keeps_types_of_links(self, before: State) -> Bool {
  every name: Text {
    if before.link_types.row(name) is some(was) and @link_types.row(name) is some(now) {
      now.from == was.from and now.to == was.to
    }
  }
}

// No change that takes an entry out of the trash removes a link that a later handover reuses.
spec fn State.keeps_reused_links(self, before: State) -> Bool {
  every entry_id: Text, link: Link {
    if before.trash.row(entry_id) is not none
        and @trash.row(entry_id) is none
        and before.has_link(link)
        and handover.is_reused_after(before, link, entry_id) {
      @has_link(link)
    }
  }
}
