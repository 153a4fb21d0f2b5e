// The routes that create, read and edit live records.
import error
import json { Json }
import server/http { Request, Response, SignedIn }
import server/verbs { Verbs }
import /src/records { Changes, Targets }
import /src/schema { Name }
import /src/state { Link, Record, State, database }
import ./paging { Wanted }
import ./turns

pub fn add_routes(edit router: http.Router<Text>) {
  router.write("POST /types/:name/records", create)
  router.read("GET /types/:name/records", list)
  router.read("GET /records/:id", show)
  router.read("GET /records/:id/incoming", list_incoming)
  router.write("PATCH /records/:id", change)
}

data RecordView {
  id: Text,
  type_name: Text,
  values: Map<Text, json.Tree>,
  links: Map<Text, List<Text>>,
}

RecordView is Json { type_name as "type" }

// Values are shown in the order of their fields.
fn view(state: State, id: Str, record: Record) -> RecordView {
  var values = Map<Text, json.Tree>()
  for name, _ in state.type_of(record).fields {
    if record.values.get(name) is some(value) { values[name] = value.to_json() }
  }

  var links = Map<Text, List<Text>>()
  for link in state.links_from(id) { links.get_or_insert(link.name, []).push(link.target) }

  RecordView { id, type_name: record.type_name, values, links }
}

fn find(state: State, id: Str) -> RecordView { view(state, id, error.found(state.records.get(id))) }

data NewRecord is Json { values: Map<Name, json.Tree> = Map(), links: Targets = Map() }

fn create(caller: SignedIn<Text>, request: Request, name: Str, new: NewRecord) -> Response {
  turns.write(request, caller, :creating(new.links), (state, tx) => {
    id = tx.new_id()
    records.create(edit state, id, name, Changes { values: new.values, links: new.links })
    http.json_of(201, find(state, id))
  })
}

data RecordPage { records: List<RecordView>, next: Text? }
RecordPage is Json { writes_null = true }

fn list(_: SignedIn<Text>, request: Request, name: Str, wanted: Wanted) -> RecordPage {
  database.read(request, state => {
    if not state.types.has(name) { fail error.not_found() }
    rows = state.records.all_with_key(it => it.type_name, name)
    page = rows.page(wanted.from, wanted.limit, (id, record) => view(state, id, record))
    RecordPage { records: page.items, next: page.next }
  })
}

fn show(_: SignedIn<Text>, request: Request, id: Str) -> RecordView {
  database.read(request, state => find(state, id))
}

data LinkPage { links: List<Link>, next: Text? }
LinkPage is Json { writes_null = true }

fn list_incoming(_: SignedIn<Text>, request: Request, id: Str, wanted: Wanted) -> LinkPage {
  database.read(request, state => {
    if not state.records.has(id) { fail error.not_found() }
    rows = state.links.all_by(it => it.target).under(id)
    page = rows.page(wanted.from, wanted.limit, (link, _) => copy link)
    LinkPage { links: page.items, next: page.next }
  })
}

fn change(caller: SignedIn<Text>, request: Request, id: Str, changes: Changes) -> Response {
  turns.write(request, caller, :editing(id, changes), (state, _) => {
    records.change(edit state, id, changes)
    http.json_of(200, find(state, id))
  })
}
