// The routes that preview a deletion and carry it out.
import format
import json { Json }
import server/http { Request, Response, SignedIn }
import server/verbs { Verbs }
import /src/budget
import /src/deletion { Group }
import /src/handover
import /src/problems { Problem }
import /src/state { Link, State, database }
import /src/trash { Stamp }
import ./damage { Affected }
import ./trash as trash_routes
import ./turns

pub fn add_routes(edit router: http.Router<Text>) {
  router.read("GET /records/:id/deletion", preview)
  router.write("DELETE /records/:id", delete)
}

data Moved is Json { affected: format.Flat<Affected>, had_heir: Bool }

// A record is in `cleared`, `moved` or `blockers` once for each such link, which begins its chain.
data Preview is Json {
  can_delete: Bool,
  fingerprint: Text,
  deleted: List<Affected>,
  cleared: List<Affected>,
  moved: List<Moved>,
  blockers: List<Affected>,
  problems: List<Problem>,
}

// An empty heir is a wrong one, so that a client's slip can't turn a handover into a plain
// deletion.
data Proposal { hand_to: Text? }
Proposal is http.Query { null_is_none = false }

fn preview(_: SignedIn<Text>, request: Request, id: Str, proposal: Proposal) -> Preview {
  database.read(request, state => preview_of(state, id, proposal.hand_to))
}

// Shows the very plan that `trash.delete` is proved to carry out.
fn preview_of(state: State, id: Str, heir: Text?) -> Preview {
  spec planned = deletion.plan(state, id, heir)
  claim succeeds
    == (state.records.row(id) is not none
      and (heir is not some(other) or handover.can_inherit(state, id, other))
      and budget.for_deletion.covers_plan(state, planned))
  claim if succeeds {
    result.can_delete == (planned.blockers.is_empty() and result.problems.is_empty())
      and result.problems == handover.conflicts(state, planned.group)
      and result.fingerprint == planned.group.fingerprint()
  }

  claim if succeeds { shows_records(state, planned.group, result.deleted) }
  claim if succeeds {
    shows_links(state, planned.group, result.cleared, planned.group.cleared)
  }

  claim if succeeds {
    shows_links(state, planned.group, result.blockers, planned.blockers)
  }

  claim if succeeds { shows_moves(state, planned.group, result.moved) }

  deletion.Plan { group, blockers } = deletion.checked_plan(state, id, heir)
  conflicts = handover.conflicts(state, group)
  Preview {
    can_delete: blockers.is_empty() and conflicts.is_empty(),
    fingerprint: group.fingerprint(),
    deleted: group.reasons.map((member, reason) => describe(state, group, member, reason.link)),
    cleared: group.cleared.map(link => describe(state, group, link.source, link)),
    moved: group.moved.map((link, move) => Moved {
      affected: format.Flat(describe(state, group, link.source, link)),
      had_heir: move.had_heir,
    }),
    blockers: blockers.map(link => describe(state, group, link.source, link)),
    problems: conflicts,
  }
}

spec fn shows_records(state: State, group: Group, shown: [Affected]) -> Bool {
  shown.size == group.reasons.size and every i, member in group.reasons.entry_list() {
    shown[i].id == member.key and shown[i].explains(state, group, member.value.link)
  }
}

spec fn shows_links(state: State, group: Group, shown: [Affected], links: [Link]) -> Bool {
  shown.size == links.size and every i, link in links {
    shown[i].id == link.source and shown[i].explains(state, group, link)
  }
}

spec fn shows_moves(state: State, group: Group, shown: [Moved]) -> Bool {
  shown.size == group.moved.size and every i, move in group.moved.entry_list() {
    shown[i].affected.value.id == move.key.source
      and shown[i].affected.value.explains(state, group, move.key)
      and shown[i].had_heir == move.value.had_heir
  }
}

fn describe(state: State, group: Group, id: Str, reason: Link?) -> Affected {
  damage.affected(state, group, id, state.record(id), reason)
}

// An empty fingerprint is a wrong one, so that a client's slip can't turn the check off.
data Confirmation { fingerprint: Text?, hand_to: Text? }
Confirmation is http.Query { null_is_none = false }

fn delete(
  caller: SignedIn<Text>,
  request: Request,
  id: Str,
  confirmation: Confirmation,
) -> Response {
  turns.write(request, caller, :deleting(id), (state, tx) => {
    entry_id = tx.new_id()
    stamp = Stamp { by: tx.user_id, at: tx.now, by_name: tx.members.get(tx.user_id)?.name }
    trash.delete(edit state, id, confirmation.fingerprint, entry_id, stamp, confirmation.hand_to)
    http.json_of(200, trash_routes.find_summary(state, tx.members, entry_id))
  })
}
