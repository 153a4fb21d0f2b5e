// Works out what deleting a record would do. The preview shows this plan and the deletion carries
// it out, so the two can't disagree.
import codec
import json
import sha256
import ./schema { OnDelete }
import ./state { Link, State }

// Why a record is deleted. `link` cascades from a record that's one step nearer to the root, and is
// none for the root itself.
pub data Reason { link: Link?, depth: Size }

// All that goes to the trash together.
pub data Group {
  root: Text,                  // the record that the editor chose
  reasons: Map<Text, Reason>,  // the records, by id, nearest first
  own_links: List<Link>,       // every link whose source is in the group
  cleared: List<Link>,         // links into the group from records that stay
}

// The deletion can go ahead only if there are no blockers.
pub data Plan { group: Group, blockers: List<Link> }

pub fn plan(state: State, root: Str) -> Plan {
  // The whole group has to be known first, since a link from inside it neither blocks nor clears.
  reasons = spread(state, root)
  var own_links = List<Link>(), incoming = List<Link>()
  for id, _ in reasons {
    own_links += state.links_from(id)
    incoming += state.links_to(id).filter(link => not reasons.has(link.source))
  }

  cleared = incoming.filter(link => on_delete(state, link) == :clear)
  blockers = incoming.filter(link => on_delete(state, link) == :block)
  Plan { group: Group { root, reasons, own_links, cleared }, blockers }
}

// Follows cascading links backward from the root. It goes a level at a time, so that each record
// gets its shortest chain of reasons, and it visits a record once, so that circles end.
fn spread(state: State, root: Str) -> Map<Text, Reason> {
  var reasons = Map<Text, Reason>(), level: List<Text> = [root], depth: Size = 0
  reasons[root] = Reason { link: none, depth }
  while not level.is_empty() {
    depth += 1
    var next = List<Text>()
    for id in level {
      for link in state.links_to(id) {
        if on_delete(state, link) == :cascade and not reasons.has(link.source) {
          reasons[link.source] = Reason { link, depth }
          next.push(link.source)
        }
      }
    }

    level = next
  }

  reasons
}

fn on_delete(state: State, link: Link) -> OnDelete {
  state.link_types.get(link.name)?.on_delete
    else panic("a link type isn't removed while it's in use")
}

// Every link that goes with the group, and comes back with it.
pub fn Group.links(self) -> List<Link> { @own_links + @cleared }

// Returns `first` and the links that lead on from it toward the root, up to `max_steps` in all.
pub fn Group.chain(self, first: Link?, max_steps: Size) -> List<Link> {
  var steps = List<Link>(), next = first
  while next is some(link) and steps.size < max_steps {
    steps.push(link)
    next = @reasons[link.target].link
  }

  steps
}

// Two groups have the same fingerprint if they delete the same records and clear the same links.
pub fn Group.fingerprint(self) -> Text {
  codec.hex(sha256.sha256(json.encode((@reasons.keys().sorted(), @cleared.sorted()))))
}
