// How a reply shows the records that a deletion affects.
import json { Json }
import /src/deletion { Group, does, is_justified }
import /src/state { Link, Record, State }

// Whole chains would make the preview of a long one quadratic in size.
const max_chain_steps = 8

const max_label_bytes = 80

// `chain` leads from this record to the one that the editor chose. If it's cut short, it goes on in
// the entry of its last target.
pub data Affected { id: Text, type_name: Text, label: Text?, chain: List<Link>, chain_is_cut: Bool }

pub Affected is Json {
  type_name as "type"
  writes_null = true
}

// The chain begins with `reason`, and goes on by real links that cascade. Either it reaches the
// root, or it's marked as cut, is as long as it may be, and ends at another record of the group.
pub spec fn Affected.explains(self, state: State, group: Group, reason: Link?) -> Bool {
  last = @chain.last() else return reason is none and not @chain_is_cut
  @chain[0] == reason
    and (every i in 1..@chain.size {
      @chain[i].source == @chain[i - 1].target and does(state, @chain[i], :cascade)
    })
    and if @chain_is_cut {
      @chain.size == 8 and last.target != group.root and group.reasons.has(last.target)
    } else {
      last.target == group.root
    }
}

// `reason` is the link by which the deletion reaches the record, or none for the root.
pub fn affected(state: State, group: Group, id: Str, record: Record, reason: Link?) -> Affected {
  claim result.id == id and result.type_name == record.type_name
  claim if is_justified(state, group.root, group.reasons) { result.explains(state, group, reason) }

  chain = group.chain(reason, max_chain_steps)
  Affected {
    id,
    type_name: record.type_name,
    label: label(state, record),
    chain,
    chain_is_cut: chain.last() is some(last) and last.target != group.root,
  }
}

// The start of the record's first text, by which a person can recognize it.
pub fn label(state: State, record: Record) -> Text? {
  for name, _ in state.type_of(record).fields {
    if record.values.get(name) is some(:text(text)) { return text.first_bytes(max_label_bytes) }
  }

  none
}
