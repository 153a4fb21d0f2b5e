// Compares the server with a slow model that's written from SPEC.md, NOTES.md and the tickets, and
// calls none of the server's code.
import json { Json }
import random
import server/scenarios { Reply, TestClient, kill, start }
import ./scenes { log_in, post_record, put_type, rename, set_targets, set_values, with_server }

const max_nodes = 12

type Node = Int where 0 <= it < max_nodes
type Code = Int where 0 <= it <= max_nodes

// The definition of the one field, which holds a node's code.
data FieldRule is Json { kind: Text = "text", required: Bool = false, unique: Bool = true }

data LinkRule is Json {
  from: Text = "node",
  to: Text = "node",
  on_delete: Text,
  min_targets: Int = 0,
  max_targets: Int? = none,
  max_sources: Int? = none,
}

// Each link's definition at the start of a walk.
table Relation | on_delete: Str | max_targets: Int | max_sources: Int {
  owner        | "cascade"      | 1                | 9
  part_of      | "cascade"      | 9                | 2
  needs        | "block"        | 9                | 9
  likes        | "clear"        | 9                | 9
  partner      | "clear"        | 1                | 1
}

fn Relation.first_rule(self) -> LinkRule {
  LinkRule { on_delete: @on_delete, max_targets: @max_targets, max_sources: @max_sources }
}

data Edge { source: Node, relation: Relation, target: Node }

data Bundle {
  id: Text,
  nodes: List<Node>,
  edges: List<Edge>,
  heir: Node?,
  moved: List<Edge>,
  added: List<Edge>,
}

// A definition that's none has been removed.
data Model {
  field: FieldRule? = FieldRule {},
  field_name: Text = "code",
  rules: List<LinkRule?>,  // by relation
  live: List<Node>,
  codes: List<Code?>,  // by node, whether or not it's live
  edges: List<Edge> = [],
  trash: List<Bundle> = [],
}

fn Model.targets(self, source: Node, relation: Relation) -> List<Node> {
  @edges
    .filter(edge => edge.source == source and edge.relation == relation)
    .map(edge => edge.target)
}

fn Model.on_delete(self, edge: Edge) -> Text? { @rules[Int(edge.relation)]?.on_delete }

fn Model.is_purged(self, node: Node) -> Bool {
  not @live.has(node) and not @trash.any(bundle => bundle.nodes.has(node))
}

fn Model.has_no_codes(self) -> Bool { @codes.all(code => code is none) }

fn Model.codes_fit(self) -> Bool {
  field = @field else return @has_no_codes()
  @live.all(node => match @codes[node] {
    none => not field.required
    some(code) => not field.unique or @live.count(other => @codes[other] == code) == 1
  })
}

fn Model.edges_fit(self, relation: Relation) -> Bool {
  edges = @edges.filter(edge => edge.relation == relation)
  rule = @rules[Int(relation)] else return edges.is_empty()
    and @trash.all(bundle => bundle.edges.all(edge => edge.relation != relation))

  @live.all(node => {
    targets = edges.count(edge => edge.source == node)
    sources = edges.count(edge => edge.target == node)
    rule.min_targets <= targets <= (rule.max_targets else targets)
      and sources <= (rule.max_sources else sources)
  })
}

fn Model.is_valid(self) -> Bool {
  @codes_fit()
    and Relation.all.all(relation => @edges_fit(relation))
    and @edges.all(edge => @live.has(edge.source) and @live.has(edge.target))
}

// A code as JSON, in the kind that its field has now.
fn Model.written(self, code: Code?) -> Text {
  number = code else return "null"
  if @field?.kind == "number" { "{number}" } else { json.quote("{number}") }
}

fn Model.written_values(self, code: Code?) -> Text { "\{\"{@field_name}\":{@written(code)}}" }

fn Model.doomed(self, root: Node) -> List<Node> {
  var nodes: List<Node> = [root]
  for _ in 0..max_nodes {
    for edge in @edges {
      if @on_delete(edge) == "cascade" and nodes.has(edge.target) {
        _ = nodes.push_unique(edge.source)
      }
    }
  }

  nodes
}

fn Model.edges_into(self, nodes: [Node], on_delete: Str) -> List<Edge> {
  @edges.filter(
    edge => @on_delete(edge) == on_delete and nodes.has(edge.target) and not nodes.has(edge.source)
  )
}

fn Model.is_bad_heir(self, root: Node, heir: Node?) -> Bool {
  heir is some(node) and (node == root or not @live.has(node))
}

// What a deletion would do. `added` has the links to the heir that aren't there yet.
data Outcome {
  nodes: List<Node>,
  cleared: List<Edge>,
  blockers: List<Edge>,
  heir: Node? = none,
  moved: List<Edge> = [],
  added: List<Edge> = [],
}

fn Model.outcome(self, root: Node, hand_to: Node?) -> Outcome {
  heir = hand_to else {
    nodes = @doomed(root)
    return Outcome {
      nodes,
      cleared: @edges_into(nodes, "clear"),
      blockers: @edges_into(nodes, "block"),
    }
  }

  var outcome = Outcome { nodes: [root], cleared: [], blockers: [], heir }
  for edge in @edges.filter(edge => edge.target == root and edge.source != root) {
    if edge.source != heir {
      outcome.moved.push(edge)
      inherited = Edge { ..edge, target: heir }
      if not @edges.has(inherited) { outcome.added.push(inherited) }
    } else if @on_delete(edge) == "clear" {
      outcome.cleared.push(edge)
    } else {
      outcome.blockers.push(edge)
    }
  }

  outcome
}

fn Outcome.takes(self, edge: Edge) -> Bool { @nodes.has(edge.source) or @nodes.has(edge.target) }

fn Model.after(self, outcome: Outcome) -> Model {
  Model {
    ..self,
    live: @live.filter(node => not outcome.nodes.has(node)),
    edges: @edges.filter(edge => not outcome.takes(edge)) + outcome.added,
  }
}

// A blocker isn't a problem as well, so it's counted as if it stayed.
fn Model.moves_fit(self, outcome: Outcome) -> Bool {
  after = @after(outcome)
  blocked = Model { ..after, edges: after.edges + outcome.blockers }
  Relation.all.all(relation => blocked.edges_fit(relation))
}

// The server, the id that it gave each node, and the last preview of each that a client has kept.
data Served { client: TestClient, ids: List<Text>, kept: Map<Node, Kept> = Map() }

// This has ids and not nodes, since a purged node comes back as another record.
data Damage {
  deleted: List<Text>,
  cleared: List<Step>,
  heir: Text?,
  moved: List<Step>,
  added: List<Step>,
}

data Kept { fingerprint: Text, damage: Damage }

data Step is Json { source: Text, link: Text, target: Text }
data Shown is Json { id: Text, chain: List<Step>, chain_is_cut: Bool, had_heir: Bool? }

data Preview is Json {
  can_delete: Bool,
  fingerprint: Text,
  deleted: List<Shown>,
  cleared: List<Shown>,
  moved: List<Shown>,
  blockers: List<Shown>,
  problems: List<json.Tree>,
}

data Listed is Json { id: Text, values: Map<Text, json.Tree>, links: Map<Text, List<Text>> }
data Listing is Json { records: List<Listed> }

data Summary is Json {
  id: Text,
  deleted_count: Int,
  cleared_count: Int,
  moved_count: Int,
  handed_to: Text?,
}

data Trash is Json { entries: List<Summary> }

fn Served.node(self, id: Str) -> Node { @ids.find(id) else panic("the server made up an id") }

fn Served.edge(self, step: Step) -> Edge {
  relation = Relation.from_name(step.link) else panic("the server made up a link")
  Edge { source: @node(step.source), relation, target: @node(step.target) }
}

fn Served.step(self, edge: Edge) -> Step {
  Step { source: @ids[edge.source], link: edge.relation.name, target: @ids[edge.target] }
}

fn same_items<T: Equal>(a: [T], b: [T]) -> Bool {
  a.size == b.size and a.all(item => b.has(item)) and b.all(item => a.has(item))
}

fn expect_same_records(served: Served, model: Model) {
  records = json.decode<Listing>(served.client.get("/types/node/records").body).records
  expect same_items(records.map(record => served.node(record.id)), model.live)

  var edges = List<Edge>()
  for record in records {
    expect record.values.all((name, _) => name == model.field_name)
    expect (record.values.get(model.field_name).map(value => value.json()) else "null")
      == model.written(model.codes[served.node(record.id)])
    for link, targets in record.links {
      edges += targets.map(target => served.edge(Step { source: record.id, link, target }))
    }
  }

  expect same_items(edges, model.edges)
}

fn expect_same_trash(served: Served, model: Model) {
  entries = json.decode<Trash>(served.client.get("/trash").body).entries
  expect entries.reversed() == model.trash.map(bundle => Summary {
    id: bundle.id,
    deleted_count: bundle.nodes.size,
    cleared_count: bundle.edges.count(
      edge => not bundle.nodes.has(edge.source) and not bundle.moved.has(edge)
    ),
    moved_count: bundle.moved.size,
    handed_to: bundle.heir.map(node => served.ids[node]),
  })
}

// Reads a chain as a client would. One that's cut after 8 links goes on in its last target's entry.
fn whole_chain(preview: Preview, shown: Shown) -> List<Step> {
  var steps = copy shown.chain, part = copy shown
  while part.chain_is_cut {
    expect part.chain.size == 8 and steps.size <= max_nodes
    target = copy part.chain[7].target
    part = preview.deleted.first_where(other => other.id == target)
      else panic("a cut chain leads nowhere")
    expect not part.chain.is_empty()
    steps += part.chain
  }

  expect part.chain.size <= 8
  steps
}

// A chain has to follow real links from the record to the root, and cascade after its first step.
// Only an heir's link may block though it cascades.
fn expect_chains(served: Served, model: Model, preview: Preview, root: Node, heir: Node?) {
  for (list, first_on_delete) in [
    (preview.deleted, "cascade"),
    (preview.cleared, "clear"),
    (preview.blockers, "block"),
  ] {
    for shown in list {
      var at = served.node(shown.id)
      for position, step in whole_chain(preview, shown) {
        edge = served.edge(step)
        expect edge.source == at and model.edges.has(edge)
        is_heirs_cascade = edge.source == heir and model.on_delete(edge) == "cascade"
        effect: Text? = if is_heirs_cascade { "block" } else { model.on_delete(edge) }
        expect effect == if position == 0 { first_on_delete } else { "cascade" }
        at = edge.target
      }

      expect at == root
    }
  }
}

fn damage(served: Served, outcome: Outcome) -> Damage {
  Damage {
    deleted: outcome.nodes.map(node => served.ids[node]),
    cleared: outcome.cleared.map(edge => served.step(edge)),
    heir: outcome.heir.map(node => served.ids[node]),
    moved: outcome.moved.map(edge => served.step(edge)),
    added: outcome.added.map(edge => served.step(edge)),
  }
}

fn Served.query(self, heir: Node?, fingerprint: Text? = none) -> Text {
  var parts = List<Text>()
  if heir is some(node) { parts.push("hand_to={@ids[node]}") }
  if fingerprint is some(text) { parts.push("fingerprint={text}") }
  if parts.is_empty() { "" } else { "?{parts.join("&")}" }
}

fn preview(edit served: Served, model: Model, root: Node, heir: Node?) {
  reply = served.client.get("/records/{served.ids[root]}/deletion{served.query(heir)}")
  expect reply.status()
    == if not model.live.has(root) {
      404
    } else if model.is_bad_heir(root, heir) {
      422
    } else {
      200
    }

  if reply.status() != 200 { return }

  outcome = model.outcome(root, heir)
  shown = json.decode<Preview>(reply.body)
  expect same_items(shown.deleted.map(entry => served.node(entry.id)), outcome.nodes)
  expect same_items(shown.cleared.map(entry => served.edge(entry.chain[0])), outcome.cleared)
  expect same_items(shown.blockers.map(entry => served.edge(entry.chain[0])), outcome.blockers)
  expect same_items(shown.moved.map(entry => served.edge(entry.chain[0])), outcome.moved)
  for entry in shown.moved {
    edge = served.edge(entry.chain[0])
    expect served.node(entry.id) == edge.source and entry.chain.size == 1
    expect entry.had_heir == model.targets(edge.source, edge.relation).any(node => node == heir)
  }

  fits = model.after(outcome).is_valid()
  expect shown.problems.is_empty() == (heir is none or model.moves_fit(outcome))
  expect shown.can_delete == (outcome.blockers.is_empty() and (heir is none or fits))
  expect_chains(served, model, shown, root, heir)
  served.kept[root] = Kept { fingerprint: shown.fingerprint, damage: damage(served, outcome) }
}

fn Damage.is_same_as(self, other: Damage) -> Bool {
  same_items(@deleted, other.deleted)
    and same_items(@cleared, other.cleared)
    and @heir == other.heir
    and same_items(@moved, other.moved)
    and same_items(@added, other.added)
}

// Sends the fingerprint of the last preview, however old, or none if there hasn't been one.
fn delete(edit served: Served, edit model: Model, root: Node, heir: Node?) {
  kept = served.kept.swap_remove(root)
  reply = served.client.delete("/records/{served.ids[root]}{served.query(heir, kept?.fingerprint)}")
  outcome = model.outcome(root, heir)
  if not model.live.has(root) {
    expect reply.status() == 404
  } else if model.is_bad_heir(root, heir) {
    expect reply.status() == 422 and reply.text_at("error") == "invalid_heir"
  } else if not outcome.blockers.is_empty() {
    expect reply.status() == 409 and reply.text_at("error") == "blocked"
  } else if heir is not none and not model.after(outcome).is_valid() {
    expect reply.status() == 409 and reply.text_at("error") == "cannot_hand_over"
  } else if kept is some(old_preview)
      and not old_preview.damage.is_same_as(damage(served, outcome)) {
    expect reply.status() == 409 and reply.text_at("error") == "stale_preview"
  } else {
    expect reply.status() == 200
    edges = model.edges.filter(edge => outcome.takes(edge))
    model = model.after(outcome)
    model.trash.push(Bundle {
      id: reply.text_at("id"),
      nodes: outcome.nodes,
      edges,
      heir,
      moved: outcome.moved,
      added: outcome.added,
    })
  }
}

// Every other change succeeds exactly when it leaves the model valid.
fn expect_if_valid(
  reply: Reply,
  refusal: Int,
  edit model: Model,
  take next: Model,
  success: Int = 200,
) {
  expect reply.status() == if next.is_valid() { success } else { refusal }
  if next.is_valid() { model = next }
}

fn toggle(served: Served, edit model: Model, edge: Edge) {
  var next = copy model
  if next.edges.find(edge) is some(at) { _ = next.edges.remove(at) } else { next.edges.push(edge) }
  targets = next.targets(edge.source, edge.relation).map(node => served.ids[node])
  reply = set_targets(served.client, served.ids[edge.source], edge.relation.name, targets)
  expect_if_valid(reply, 422, edit model, next)
}

// One list of an edit. An edit has at most one of each kind for a link.
type ListKind = links | add_links | remove_links
data TargetList { kind: ListKind, relation: Relation, targets: List<Node> }

fn TargetList.contradicts(self, other: TargetList) -> Bool {
  @relation == other.relation
    and @kind != other.kind
    and (@kind == :links or @targets.any(node => other.targets.has(node)))
}

fn edit_links(served: Served, edit model: Model, source: Node, lists: [TargetList]) {
  var body = json.object()
  for kind in ListKind.all {
    var by_link = json.object()
    for list in lists.filter(list => list.kind == kind) {
      by_link = by_link.put(list.relation.name, list.targets.map(node => served.ids[node]))
    }

    body = body.object(kind.name, by_link)
  }

  reply = served.client.patch("/records/{served.ids[source]}", body.finish())
  if lists.any(list => lists.any(other => list.contradicts(other))) {
    expect reply.status() == 400 and reply.text_at("error") == "conflicting_edit"
  } else if not model.live.has(source) {
    expect reply.status() == 404
  } else if lists.any(list => model.rules[Int(list.relation)] is none) {
    expect reply.status() == 422 and reply.text_at("problems.0.problem") == "unknown_link"
  } else {
    var next = copy model
    for list in lists { next.apply(source, list) }
    expect_if_valid(reply, 422, edit model, next)
  }
}

fn Model.apply(edit self, source: Node, list: TargetList) {
  if list.kind == :links {
    @edges.retain(edge => edge.source != source or edge.relation != list.relation)
  }

  for target in list.targets {
    named = Edge { source, relation: list.relation, target }
    @edges.retain(edge => edge != named)
    if list.kind != :remove_links { @edges.push(named) }
  }
}

fn set_code(served: Served, edit model: Model, node: Node, code: Code?) {
  reply = set_values(served.client, served.ids[node], model.written_values(code))
  if model.field is none {
    expect reply.status() == 422
    return
  }

  var next = copy model
  next.codes[node] = code
  expect_if_valid(reply, 422, edit model, next)
}

data Reuse is Json { problem: Text, record: Text, link: Text?, other: Text?, trash_entry: Text? }

// A later handover reuses a link if it moved the same source's same link to the same heir, and
// didn't have to add it.
fn reuses(served: Served, model: Model, position: Size) -> List<Reuse> {
  removed = model.trash[position].added.filter(edge => model.edges.has(edge))
  removed.filter_map(edge => {
    newest = try model.trash[position + 1..].last_where(later => {
      later.heir == edge.target
        and later.moved.has(Edge { ..edge, target: later.nodes[0] })
        and not later.added.has(edge)
    })

    Step { source, link, target } = served.step(edge)
    Reuse {
      problem: "needed_by_handover",
      record: source,
      link,
      other: target,
      trash_entry: newest.id,
    }
  })
}

fn restore(served: Served, edit model: Model, position: Size) {
  var next = copy model
  bundle = next.trash.remove(position)
  next.live += bundle.nodes
  next.edges += bundle.edges
  next.edges.retain(edge => not bundle.added.has(edge))
  reused = reuses(served, model, position)
  reply = served.client.post("/trash/{bundle.id}/restore", "")
  if bundle.heir is some(heir) and not model.live.has(heir) {
    holder = model.trash.first_where(other => other.nodes.has(heir))
    expect reply.status() == 409 and reply.text_at("problems.0.other") == served.ids[heir]
    expect reply.text_at("problems.0.trash_entry") == holder?.id
  } else if not reused.is_empty() {
    expect reply.status() == 409 and reply.text_at("error") == "cannot_restore"
    listed = json.decode<List<Reuse>>(reply.json_at("problems"))
    expect same_items(listed.filter(item => item.problem == "needed_by_handover"), reused)
    expect (listed.size == reused.size) == next.is_valid()
  } else {
    expect_if_valid(reply, 409, edit model, next)
  }
}

// An entry stays while a link in another one leads to or from one of its records, or it holds
// another's heir.
fn purge(served: Served, edit model: Model, position: Size) {
  var next = copy model
  bundle = next.trash.remove(position)
  is_needed = next.trash.any(
    other => other.edges.any(edge => bundle.nodes.has(edge.source) or bundle.nodes.has(edge.target))
      or bundle.nodes.any(node => node == other.heir)
  )
  status = served.client.delete("/trash/{bundle.id}").status()
  expect status == if is_needed { 409 } else { 204 }
  expect position > 0 or status == 204  // The oldest can always go.
  if is_needed { return }

  for node in bundle.nodes { next.codes[node] = none }
  model = next
}

// Gives a purged node a new record, which points at `target` by each link that's required.
fn create(edit served: Served, edit model: Model, node: Node, code: Code?, target: Node) {
  var next = copy model, links = json.object()
  values = if model.field is none { `{}` } else { model.written_values(code) }
  next.live.push(node)
  next.codes[node] = if model.field is none { none } else { code }
  for relation in Relation.all {
    if model.live.has(target) and model.rules[Int(relation)]?.min_targets == 1 {
      next.edges.push(Edge { source: node, relation, target })
      links = links.put(relation.name, [served.ids[target]])
    }
  }

  reply =
    served.client.post("/types/node/records", "\{\"values\":{values},\"links\":{links.finish()}}")
  expect_if_valid(reply, 422, edit model, next, 201)
  if reply.status() == 201 { served.ids[node] = reply.text_at("id") }
}

fn define_field(served: Served, edit model: Model, field: FieldRule?) {
  fields = if field is some(rule) {
    json.object().put(model.field_name, rule)
  } else {
    json.object()
  }

  reply = put_type(served.client, "node", fields.finish())
  if field?.kind != model.field?.kind and not model.has_no_codes() {
    expect reply.status() == 409
    return
  }

  expect_if_valid(reply, 409, edit model, Model { ..model, field })
}

// Nothing but the name changes, for live nodes and deleted ones alike.
fn rename_field(served: Served, edit model: Model, from: Str, to: Str) {
  exists = model.field is not none and from == model.field_name
  expect rename(served.client, "node", from, to).status() == if exists { 200 } else { 404 }
  if exists { model.field_name = to }
}

fn define_link(served: Served, edit model: Model, relation: Relation, rule: LinkRule?) {
  path = "/links/{relation.name}"
  is_defined = model.rules[Int(relation)] is not none
  var next = copy model
  next.rules[Int(relation)] = rule
  if rule is not some(sent) {
    expect_if_valid(
      served.client.delete(path),
      409,
      edit model,
      next,
      if is_defined { 204 } else { 404 },
    )
  } else if sent.on_delete == "clear" and sent.min_targets > 0 {
    expect served.client.put(path, json.encode(sent)).status() == 400
  } else {
    reply = served.client.put(path, json.encode(sent))
    expect_if_valid(reply, 409, edit model, next, if is_defined { 200 } else { 201 })
  }
}

type Action =
  | toggle(Edge)
  | edit_links(Node, List<TargetList>)
  | set_code(Node, Code?)
  | preview(Node, Node?)
  | delete(Node, Node?)
  | restore(Size)
  | purge(Size)
  | create(Node, Code?, Node)
  | define_field(FieldRule?)
  | rename_field(Text, Text)
  | define_link(Relation, LinkRule?)
  | crash

fn act(edit served: Served, edit model: Model, action: Action) {
  match action {
    :toggle(edge) => if model.live.has(edge.source) { toggle(served, edit model, edge) }
    :edit_links(source, lists) => edit_links(served, edit model, source, lists)
    :set_code(node, code) => if model.live.has(node) { set_code(served, edit model, node, code) }
    :preview(node, heir) => preview(edit served, model, node, heir)
    :delete(node, heir) => delete(edit served, edit model, node, heir)
    :restore(choice) => if not model.trash.is_empty() {
      restore(served, edit model, choice % model.trash.size)
    }
    :purge(choice) => if not model.trash.is_empty() {
      purge(served, edit model, choice % model.trash.size)
    }
    :create(node, code, target) => if model.is_purged(node) {
      create(edit served, edit model, node, code, target)
    }
    :define_field(field) => define_field(served, edit model, field)
    :rename_field(from, to) => rename_field(served, edit model, from, to)
    :define_link(relation, rule) => define_link(served, edit model, relation, rule)
    :crash => {
      kill()
      start([])
    }
  }

  expect_same_records(served, model)
  if action is :delete(_, _) | :restore(_) | :purge(_) | :rename_field(_, _) | :crash {
    expect_same_trash(served, model)
  }
}

// ## Choosing what to do

fn pick<T: Copy>(edit rng: random.Rng, choices: [T]) -> T { choices[rng.below(choices.size)] }

fn any_link_rule(edit rng: random.Rng) -> LinkRule {
  LinkRule {
    on_delete: pick(edit rng, ["block", "cascade", "clear"]),
    min_targets: pick(edit rng, [0, 0, 1]),
    max_targets: pick<Int?>(edit rng, [none, 1, 2]),
    max_sources: pick<Int?>(edit rng, [none, 1, 2]),
  }
}

fn any_lists(edit rng: random.Rng, node_count: Size) -> List<TargetList> {
  var lists = List<TargetList>()
  for relation in Set.of([pick(edit rng, Relation.all), pick(edit rng, Relation.all)]) {
    for kind in ListKind.all {
      if rng.below(if kind == :links { 8 } else { 2 }) > 0 { continue }
      count = rng.below(3)
      targets = List.filled_by(count, _ => Node(rng.below(node_count)))
      lists.push(TargetList { kind, relation, targets })
    }
  }

  lists
}

// Chance alone would seldom have every record fit a stricter definition. So these edit the records
// first, as an administrator would.
fn require_code(model: Model) -> List<Action> {
  kind = model.field?.kind else "text"
  model.live.map(node => Action.set_code(node, node))
    + [:define_field(FieldRule { kind, required: true })]
}

fn drop_code(model: Model, field: FieldRule?) -> List<Action> {
  model.live.map(node => Action.set_code(node, none)) + [:define_field(field)]
}

fn require_link(edit rng: random.Rng, model: Model, relation: Relation) -> List<Action> {
  var actions = List<Action>()
  for source in model.live.filter(node => model.targets(node, relation).is_empty()) {
    actions.push(:toggle(Edge { source, relation, target: pick(edit rng, model.live) }))
  }

  rule = LinkRule { on_delete: pick(edit rng, ["block", "cascade"]), min_targets: 1 }
  actions + [:define_link(relation, rule)]
}

// Chance alone would seldom hand two of one record's targets to the same heir.
fn hand_two_over(edit rng: random.Rng, model: Model, source: Node, heir: Node) -> List<Action> {
  relation = pick<Relation>(edit rng, [:likes, :needs])
  targets = model.live.filter(node => node != source and node != heir).last_items(2)
  missing = targets.filter(target => not model.targets(source, relation).has(target))
  missing.map(target => Action.toggle(Edge { source, relation, target }))
    + targets.map(target => Action.delete(target, heir))
}

// Generated lists are mostly short and sparse, and missed planted bugs. So a run is a long walk,
// weighted to keep most records live and linked.
fn choose_actions(edit rng: random.Rng, model: Model) -> List<Action> {
  node_count = model.codes.size
  node = rng.below(node_count)
  relation = pick(edit rng, Relation.all)
  field = FieldRule {
    kind: pick(edit rng, ["text", "text", "number"]),
    required: rng.below(4) == 0,
    unique: rng.below(3) > 0,
  }

  code: Code? = if rng.below(3) == 0 { none } else { rng.below(node_count + 1) }
  heir = rng.below(node_count)
  match rng.below(234) {
    0..=39 => [:toggle(Edge { source: node, relation, target: rng.below(node_count) })]
    40..=54 if rng.choice(model.edges) is some(edge) => [:toggle(edge)]
    55..=64 => [:set_code(node, code)]
    65..=76 => [:preview(node, none), :delete(node, none)]
    77 => [:crash]
    78..=82 => [:define_field(field)]
    83 => require_code(model)
    84 => drop_code(model, if rng.below(2) == 0 { none } else { field })
    85..=87 => [:define_link(relation, any_link_rule(edit rng))]
    88..=93 => [:define_link(relation, relation.first_rule())]
    94..=95 => [:define_link(relation, none)]
    96 => require_link(edit rng, model, relation)
    97..=100 => [:purge(node)]
    101..=106 => List.filled_by(node_count, purged => Action.create(purged, code, node))
    107..=113 => [:preview(node, none)]
    114..=120 => [:delete(node, none)]
    121..=140 => [:edit_links(node, any_lists(edit rng, node_count))]
    141..=152 => [:preview(node, heir), :delete(node, heir)]
    153..=156 => [:delete(node, heir)]
    157..=160 => [:preview(node, heir)]
    161..=166 => {
      edge = Edge { source: rng.below(node_count), relation, target: pick(edit rng, [node, heir]) }
      [:preview(node, heir), :toggle(edge), :delete(node, heir)]
    }
    167..=176 => {
      names: List<Text> = ["code", "key", "owner"]  // The last is a link's too.
      [:rename_field(pick(edit rng, names + [model.field_name]), pick(edit rng, names))]
    }
    177..=182 => hand_two_over(edit rng, model, node, heir)
    else => [:restore(node)]
  }
}

fn walk(edit rng: random.Rng, node_count: Size, opening: [Action], turns: Size) {
  with_server(() => {
    client = log_in("admin")
    expect put_type(client, "node", `{"code":{"kind":"text","unique":true}}`).status() == 201
    for relation in Relation.all {
      expect client.put("/links/{relation.name}", json.encode(relation.first_rule())).status()
        == 201
    }

    var served = Served {
      client,
      ids: List.filled_by(node_count, _ => post_record(client, "node", `{}`).text_at("id")),
    }

    var model = Model {
      rules: Relation.all.map(relation => some(relation.first_rule())),
      live: List.filled_by(node_count, node => Node(node)),
      codes: List<Code?>.filled(node_count, none),
    }

    for action in opening { act(edit served, edit model, action) }
    for _ in 0..turns {
      for action in choose_actions(edit rng, model) { act(edit served, edit model, action) }
    }
  })
}

// With few records, circles and clashes are common.
test "the server agrees with a plain model" (seed: Int) with scenarios {
  set_time_limit(5m)
  var rng = random.new(seed)
  walk(edit rng, node_count: 5, opening: [], turns: 550)
}

// This walk starts from one long line of cascades, with a link of any kind at its far end, and
// previews the near end after each link that might be a shortcut or close a circle.
test "the server agrees with a plain model where chains are cut" (seed: Int) with scenarios {
  set_time_limit(5m)
  var rng = random.new(seed), opening = List<Action>()
  for source in 1..max_nodes {
    relation = if source < max_nodes - 1 {
      pick<Relation>(edit rng, [:owner, :part_of])
    } else {
      pick(edit rng, Relation.all)
    }

    opening.push(:toggle(Edge { source, relation, target: source - 1 }))
  }

  for _ in 0..6 {
    edge = Edge {
      source: rng.below(max_nodes),
      relation: pick(edit rng, Relation.all),
      target: rng.below(max_nodes),
    }

    opening += [:preview(0, none), :toggle(edge)]
  }

  walk(edit rng, max_nodes, opening + [:delete(0, none)], turns: 44)
}
