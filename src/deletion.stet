// Works out what deleting a record would do. The preview shows this plan and the deletion carries
// it out, so the two can't disagree.
import codec
import error
import json
import sha256
import ./budget { Budget }
import ./handover
import ./schema { OnDelete }
import ./state { Link, State }

// Why a record is deleted. `link` cascades from a record that's one step nearer to the root, and is
// none for the root itself.
pub data Reason { link: Link?, depth: Size }

// `had_heir` says that a moved link's source already had the heir on that link, which the handover
// then reuses.
pub data Move { had_heir: Bool }

// All that goes to the trash together.
pub data Group {
  root: Text,                      // the record that the editor chose
  reasons: Map<Text, Reason>,      // the records, by id, nearest first
  own_links: List<Link>,           // every link whose source is in the group
  cleared: List<Link>,             // links into the group from records that stay
  heir: Text? = none,              // none for a plain deletion
  moved: Map<Link, Move> = Map(),  // links to the root that the heir takes over
}

// The deletion can go ahead only if there are no blockers.
pub data Plan { group: Group, blockers: List<Link> }

// Whether the link exists, and is set to do this when its target is deleted.
pub spec fn does(state: State, link: Link, action: OnDelete) -> Bool {
  state.has_link(link) and state.link_types.row(link.name)?.on_delete == action
}

// No cascade is left out.
spec fn is_closed(state: State, reasons: Map<Text, Reason>) -> Bool {
  every link: Link {
    if does(state, link, :cascade) and reasons.has(link.target) { reasons.has(link.source) }
  }
}

// No record is taken without a reason. Depths fall along a chain, so it ends at the root, and a
// circle can't be its own reason.
pub spec fn is_justified(state: State, root: Str, reasons: Map<Text, Reason>) -> Bool {
  every id, reason in reasons {
    match reason.link {
      none => id == root
      some(link) => link.source == id
        and does(state, link, :cascade)
        and reasons.get(link.target) is some(nearer)
        and nearer.depth < reason.depth
    }
  }
}

spec fn Group.is_entered_by(self, link: Link) -> Bool {
  @reasons.has(link.target) and not @reasons.has(link.source)
}

// Makes the refusals that a preview and a deletion share.
pub fn checked_plan(state: State, root: Str, heir: Text?) -> Plan {
  if not state.records.has(root) { fail error.not_found() }
  if heir is some(id) { handover.check_heir(state, root, id) }
  planned = plan(state, root, heir)
  check_size(state, planned, budget.for_deletion)
  planned
}

pub fn check_size(state: State, planned: Plan, most: Budget) {
  if not most.covers_plan(state, planned) {
    fail error.new(
      422,
      "This would affect too much at once. Delete it in parts.",
      code: "too_large",
    )
  }
}

pub fn plan(state: State, root: Str, heir: Text? = none) -> Plan {
  if heir is some(id) { handover.plan(state, root, id) } else { plain_plan(state, root) }
}

fn plain_plan(state: State, root: Str) -> Plan {
  claim result.group.root == root and result.group.reasons.has(root)
  claim result.group.heir is none and result.group.moved.is_empty()
  claim is_closed(state, result.group.reasons) and is_justified(state, root, result.group.reasons)
  claim every link: Link {
    result.group.own_links.has(link)
      == (state.has_link(link) and result.group.reasons.has(link.source))
  }

  claim every link: Link {
    result.group.cleared.has(link)
      == (result.group.is_entered_by(link) and does(state, link, :clear))
  }

  claim every link: Link {
    result.blockers.has(link) == (result.group.is_entered_by(link) and does(state, link, :block))
  }

  // No link into the group is overlooked.
  claim every link: Link {
    if state.has_link(link) and result.group.is_entered_by(link) {
      result.group.cleared.has(link) or result.blockers.has(link)
    }
  }

  // The whole group has to be known first, since a link from inside it neither blocks nor clears.
  reasons = spread(state, root)
  var own_links = List<Link>(), incoming = List<Link>()
  for id, _ in reasons {
    invariant every link: Link {
      own_links.has(link)
        == (state.has_link(link) and reasons.has(link.source) and not _rest.has(link.source))
    }

    invariant every link: Link {
      incoming.has(link)
        == (state.has_link(link)
          and reasons.has(link.target)
          and not _rest.has(link.target)
          and not reasons.has(link.source))
    }

    own_links += state.links_from(id)
    incoming += state.links_to(id).filter(link => not reasons.has(link.source))
  }

  cleared = incoming.filter(link => on_delete(state, link) == :clear)
  blockers = incoming.filter(link => on_delete(state, link) == :block)
  Plan { group: Group { root, reasons, own_links, cleared, heir: none, moved: Map() }, blockers }
}

// Follows cascading links backward from the root. It goes a level at a time, so that each record
// gets its shortest chain of reasons, and it visits a record once, so that circles end.
fn spread(state: State, root: Str) -> Map<Text, Reason> {
  claim result.has(root) and is_closed(state, result) and is_justified(state, root, result)
  claim terminates

  var reasons = Map<Text, Reason>(), level: List<Text> = [root], depth: Size = 0
  reasons[root] = Reason { link: none, depth }
  while not level.is_empty() {
    // Each level but the last adds a record that hasn't been seen.
    decreases ((1 << 56) - reasons.size, level.size)
    invariant reasons.has(root) and is_justified(state, root, reasons)
    invariant every id in level { reasons.get(id) is some(reason) and reason.depth <= depth }
    invariant every link: Link {
      if does(state, link, :cascade) and reasons.has(link.target) {
        reasons.has(link.source) or level.has(link.target)
      }
    }

    depth += 1
    var next = List<Text>()
    spec found_before = reasons.size
    links = level.flat_map(id => state.links_to(id))
    for at, link in links {
      invariant reasons.size == found_before + next.size
      invariant reasons.has(root) and is_justified(state, root, reasons)
      invariant every id in level { reasons.get(id) is some(reason) and reason.depth < depth }
      invariant every id in next { reasons.get(id) is some(reason) and reason.depth <= depth }
      invariant every other: Link {
        if does(state, other, :cascade) and reasons.has(other.target) {
          reasons.has(other.source) or next.has(other.target) or links[at..].has(other)
        }
      }

      if on_delete(state, link) == :cascade and not reasons.has(link.source) {
        reasons[link.source] = Reason { link, depth }
        next.push(link.source)
      }
    }

    level = next
  }

  reasons
}

pub fn on_delete(state: State, link: Link) -> OnDelete {
  state.link_types.get(link.name)?.on_delete
    else panic("a link type isn't removed while it's in use")
}

// Every link that goes with the group, and comes back with it.
pub fn Group.links(self) -> List<Link> {
  claim every link: Link { result.has(link) == @has_link(link) }

  @own_links + @cleared + @moved.keys()
}

pub spec fn Group.has_link(self, link: Link) -> Bool {
  @own_links.has(link) or @cleared.has(link) or @moved.has(link)
}

spec fn Group.step_after(self, first: Link?, steps: [Link]) -> Link? {
  last = steps.last() else return first
  @reasons.get(last.target)?.link
}

spec fn Group.follows_reasons(self, first: Link?, steps: [Link]) -> Bool {
  (steps.is_empty() or steps[0] == first)
    and (every step in steps { @reasons.has(step.target) })
    and every i in 1..steps.size { steps[i] == @reasons.get(steps[i - 1].target)?.link }
}

// Returns `first` and the links that lead on from it toward the root, up to `max_steps` in all.
pub fn Group.chain(self, first: Link?, max_steps: Size) -> List<Link> {
  claim result.size <= max_steps and @follows_reasons(first, result)
  claim result.size == max_steps or @step_after(first, result) is none

  var steps = List<Link>(), next = first
  while next is some(link) and steps.size < max_steps {
    invariant steps.size <= max_steps
      and @follows_reasons(first, steps)
      and next == @step_after(first, steps)

    steps.push(link)
    next = @reasons[link.target].link
  }

  steps
}

// Two groups have the same fingerprint if they delete the same records and clear the same links.
// A handover's also covers its heir and its moves.
pub fn Group.fingerprint(self) -> Text {
  damage = (@reasons.keys().sorted(), @cleared.sorted())
  moves = @moved.map((link, move) => (copy link, move.had_heir)).sorted()
  text = if @heir is some(heir) { json.encode((damage, heir, moves)) } else { json.encode(damage) }
  codec.hex(sha256.sha256(text))
}
