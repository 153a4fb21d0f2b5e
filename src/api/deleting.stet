// The routes that preview a deletion and carry it out.
import error
import json { Json }
import server/http { Request, Response, SignedIn }
import server/verbs { Verbs }
import /src/deletion { Group }
import /src/limits
import /src/state { Link, State, database }
import /src/trash { Stamp }
import ./damage { Affected }
import ./trash as trash_routes

pub fn add_routes(edit router: http.Router<Text>) {
  router.read("GET /records/:id/deletion", preview)
  router.write("DELETE /records/:id", delete)
}

// A record is in `cleared` or `blockers` once for each such link, which begins its chain.
data Preview is Json {
  can_delete: Bool,
  fingerprint: Text,
  deleted: List<Affected>,
  cleared: List<Affected>,
  blockers: List<Affected>,
}

fn preview(_: SignedIn<Text>, request: Request, id: Str) -> Preview {
  database.read(request, state => preview_of(state, id))
}

// Shows the very plan that `trash.delete` is proved to carry out.
fn preview_of(state: State, id: Str) -> Preview {
  spec planned = deletion.plan(state, id)
  claim succeeds
    == (state.records.row(id) is not none and limits.is_within(state, planned, limits.Limits {}))
  claim if succeeds {
    result.can_delete == planned.blockers.is_empty()
      and result.fingerprint == planned.group.fingerprint()
  }

  claim if succeeds { shows_records(state, planned.group, result.deleted) }
  claim if succeeds {
    shows_links(state, planned.group, result.cleared, planned.group.cleared)
  }

  claim if succeeds {
    shows_links(state, planned.group, result.blockers, planned.blockers)
  }

  if not state.records.has(id) { fail error.not_found() }
  plan = deletion.plan(state, id)
  limits.check_size(state, plan)
  deletion.Plan { group, blockers } = plan
  Preview {
    can_delete: blockers.is_empty(),
    fingerprint: group.fingerprint(),
    deleted: group.reasons.map((member, reason) => describe(state, group, member, reason.link)),
    cleared: group.cleared.map(link => describe(state, group, link.source, link)),
    blockers: blockers.map(link => describe(state, group, link.source, link)),
  }
}

spec fn shows_records(state: State, group: Group, shown: [Affected]) -> Bool {
  shown.size == group.reasons.size and every i, member in group.reasons.entry_list() {
    shown[i].id == member.key and shown[i].explains(state, group, member.value.link)
  }
}

spec fn shows_links(state: State, group: Group, shown: [Affected], links: [Link]) -> Bool {
  shown.size == links.size and every i, link in links {
    shown[i].id == link.source and shown[i].explains(state, group, link)
  }
}

fn describe(state: State, group: Group, id: Str, reason: Link?) -> Affected {
  damage.affected(state, group, id, state.record(id), reason)
}

// An empty fingerprint is a wrong one, so that a client's slip can't turn the check off.
data Confirmation { fingerprint: Text? }
Confirmation is http.Query { null_is_none = false }

fn delete(
  caller: SignedIn<Text>,
  request: Request,
  id: Str,
  confirmation: Confirmation,
) -> Response {
  database.write(request, caller, (state, tx) => {
    entry_id = tx.new_id()
    stamp = Stamp { by: tx.user_id, at: tx.now, by_name: tx.members.get(tx.user_id)?.name }
    trash.delete(edit state, id, confirmation.fingerprint, entry_id, stamp)
    http.json_of(200, trash_routes.find_summary(state, tx.members, entry_id))
  })
}
