// The routes that look in the trash, restore from it and purge it.
import error
import format
import json { Json }
import server/http { Request, Response, SignedIn, Staff }
import server/members { Members }
import server/verbs { Verbs }
import /src/state { Link, State, database }
import /src/trash { Entry }
import ./damage { Affected }
import ./paging { Wanted }
import ./turns

pub fn add_routes(edit router: http.Router<Text>) {
  router.read("GET /trash", list)
  router.read("GET /trash/:id", show)
  router.write("POST /trash/:id/restore", restore)
  router.write("DELETE /trash/:id", purge)
}

pub data Summary {
  id: Text,
  root: Text,
  label: Text?,
  deleted_by: Text,
  deleted_by_name: Text?,
  deleted_at: Moment,
  deleted_count: Int,
  cleared_count: Int,
  moved_count: Int,
  handed_to: Text?,
}

pub Summary is Json { writes_null = true }

fn summary(state: State, accounts: Members, id: Str, entry: Entry) -> Summary {
  Summary {
    id,
    root: entry.group.root,
    label: damage.label(state, entry.records[entry.group.root]),
    deleted_by: entry.deleted.by,
    deleted_by_name: entry.deleted.by_name else accounts.get(entry.deleted.by)?.name,
    deleted_at: entry.deleted.at,
    deleted_count: entry.records.size,
    cleared_count: entry.group.cleared.size,
    moved_count: entry.group.moved.size,
    handed_to: entry.group.heir,
  }
}

pub fn find_summary(state: State, accounts: Members, id: Str) -> Summary {
  error.found(state.trash.read(id, entry => summary(state, accounts, id, entry)))
}

data TrashPage { entries: List<Summary>, next: Text? }
TrashPage is Json { writes_null = true }

fn list(_: SignedIn<Text>, request: Request, wanted: Wanted) -> TrashPage {
  accounts = database.members()
  database.read(request, state => {
    newest_first = state.trash.all().reversed()
    page = newest_first.page(
      wanted.from,
      wanted.limit,
      (id, entry) => summary(state, accounts, id, entry),
    )
    TrashPage { entries: page.items, next: page.next }
  })
}

data MovedLink is Json { link: format.Flat<Link>, had_heir: Bool }

data EntryView is Json {
  summary: format.Flat<Summary>,
  deleted: List<Affected>,
  cleared: List<Link>,
  moved: List<MovedLink>,
}

fn show(_: SignedIn<Text>, request: Request, id: Str) -> EntryView {
  accounts = database.members()
  database.read(request, state => {
    entry = error.found(state.trash.get(id))
    deleted = entry.group.reasons.map((member, reason) => {
      damage.affected(state, entry.group, member, entry.records[member], reason.link)
    })

    EntryView {
      summary: format.Flat(summary(state, accounts, id, entry)),
      deleted,
      cleared: entry.group.cleared,
      moved: entry.group.moved.map((link, move) => MovedLink {
        link: format.Flat(link),
        had_heir: move.had_heir,
      }),
    }
  })
}

fn restore(caller: SignedIn<Text>, request: Request, id: Str) -> Response {
  turns.write(request, caller, :on_entry(id), (state, tx) => {
    restored = find_summary(state, tx.members, id)
    trash.restore(edit state, id)
    http.json_of(200, restored)
  })
}

fn purge(caller: Staff<Text>, request: Request, id: Str) -> Response {
  turns.write(request, caller, :on_entry(id), (state, _) => {
    trash.purge(edit state, id)
    http.empty(204)
  })
}
