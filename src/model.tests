// Compares the server with a slow model that's written from SPEC.md and NOTES.md, and calls none of
// the server's code. There are few records, so that circles and clashes are common.
import json { Json }
import random
import server/scenarios { Reply, TestClient, kill, start }
import ./scenes { log_in, post_record, put_link, put_type, set_targets, set_values, with_server }

const node_count = 5

type Node = Int where 0 <= it < node_count
type Code = red | blue

table Relation | on_delete: Str | max_targets: Int | max_sources: Int {
  owner        | "cascade"      | 1                | 9
  part_of      | "cascade"      | 9                | 2
  needs        | "block"        | 9                | 9
  likes        | "clear"        | 9                | 9
  partner      | "clear"        | 1                | 1
}

data Edge { source: Node, relation: Relation, target: Node }
data Bundle { id: Text, nodes: List<Node>, edges: List<Edge> }

data Model {
  live: List<Node>,
  codes: List<Code?>,  // by node, whether or not it's live
  edges: List<Edge> = [],
  trash: List<Bundle> = [],
}

fn Model.is_valid(self) -> Bool {
  are_unique = Code.all.all(code => @live.count(node => @codes[node] == code) <= 1)
  are_unique and @edges.all(edge => {
    alike = @edges.filter(other => other.relation == edge.relation)
    @live.has(edge.source)
      and @live.has(edge.target)
      and alike.count(other => other.source == edge.source) <= edge.relation.max_targets
      and alike.count(other => other.target == edge.target) <= edge.relation.max_sources
  })
}

fn Model.doomed(self, root: Node) -> List<Node> {
  var nodes: List<Node> = [root]
  for _ in 0..node_count {
    for edge in @edges {
      if edge.relation.on_delete == "cascade" and nodes.has(edge.target) {
        _ = nodes.push_unique(edge.source)
      }
    }
  }

  nodes
}

fn Model.edges_into(self, nodes: [Node], on_delete: Str) -> List<Edge> {
  @edges.filter(
    edge => edge.relation.on_delete == on_delete
      and nodes.has(edge.target)
      and not nodes.has(edge.source)
  )
}

// The server, and the id that it gave each node.
data Served { client: TestClient, ids: List<Text> }

data Step is Json { source: Text, link: Text, target: Text }
data Shown is Json { id: Text, chain: List<Step> }

data Preview is Json {
  fingerprint: Text,
  deleted: List<Shown>,
  cleared: List<Shown>,
  blockers: List<Shown>,
}

data Listed is Json { id: Text, values: Map<Text, Text>, links: Map<Text, List<Text>> }
data Listing is Json { records: List<Listed> }

fn Served.node(self, id: Str) -> Node { @ids.find(id) else panic("the server made up an id") }

fn Served.edge(self, step: Step) -> Edge {
  relation = Relation.from_name(step.link) else panic("the server made up a link")
  Edge { source: @node(step.source), relation, target: @node(step.target) }
}

fn same_items<T: Equal>(a: [T], b: [T]) -> Bool {
  a.size == b.size and a.all(item => b.has(item)) and b.all(item => a.has(item))
}

fn expect_same_records(served: Served, model: Model) {
  records = json.decode<Listing>(served.client.get("/types/node/records").body).records
  expect same_items(records.map(record => served.node(record.id)), model.live)

  var edges = List<Edge>()
  for record in records {
    expect record.values.get("code")
      == model.codes[served.node(record.id)].map(code => "{code.name}")
    for link, targets in record.links {
      edges += targets.map(target => served.edge(Step { source: record.id, link, target }))
    }
  }

  expect same_items(edges, model.edges)
}

// A chain has to follow real links from the record to the root, and cascade after its first step.
fn expect_chain(served: Served, model: Model, shown: Shown, root: Node, first_on_delete: Str) {
  var at = served.node(shown.id)
  for position, step in shown.chain {
    edge = served.edge(step)
    expect edge.source == at and model.edges.has(edge)
    expect edge.relation.on_delete == if position == 0 { first_on_delete } else { "cascade" }
    at = edge.target
  }

  expect at == root
}

fn preview_and_delete(served: Served, edit model: Model, root: Node) {
  path = "/records/{served.ids[root]}"
  if not model.live.has(root) {
    expect served.client.get("{path}/deletion").status() == 404
      and served.client.delete(path).status() == 404
    return
  }

  nodes = model.doomed(root)
  preview = json.decode<Preview>(served.client.get("{path}/deletion").body)
  expect same_items(preview.deleted.map(shown => served.node(shown.id)), nodes)
  expect same_items(
    preview.cleared.map(shown => served.edge(shown.chain[0])),
    model.edges_into(nodes, "clear"),
  )
  expect same_items(
    preview.blockers.map(shown => served.edge(shown.chain[0])),
    model.edges_into(nodes, "block"),
  )
  for shown in preview.deleted { expect_chain(served, model, shown, root, "cascade") }
  for shown in preview.cleared { expect_chain(served, model, shown, root, "clear") }
  for shown in preview.blockers { expect_chain(served, model, shown, root, "block") }

  reply = served.client.delete("{path}?fingerprint={preview.fingerprint}")
  expect reply.status() == if preview.blockers.is_empty() { 200 } else { 409 }
  if reply.status() == 200 {
    edges = model.edges.filter(edge => nodes.has(edge.source) or nodes.has(edge.target))
    model.live.retain(node => not nodes.has(node))
    model.edges.retain(edge => not edges.has(edge))
    model.trash.push(Bundle { id: reply.text_at("id"), nodes, edges })
  }
}

// Every other change succeeds exactly when it leaves the model valid.
fn expect_if_valid(reply: Reply, refusal: Int, edit model: Model, take next: Model) {
  expect reply.status() == if next.is_valid() { 200 } else { refusal }
  if next.is_valid() { model = next }
}

type Action = toggle(Edge) | set_code(Node, Code?) | delete(Node) | restore(Node) | crash

fn act(served: Served, edit model: Model, action: Action) {
  var next = copy model
  match action {
    :toggle(edge) => if model.live.has(edge.source) {
      if next.edges.find(edge) is some(at) {
        _ = next.edges.remove(at)
      } else {
        next.edges.push(edge)
      }

      kept =
        next.edges.filter(other => other.source == edge.source and other.relation == edge.relation)
      targets = kept.map(other => served.ids[other.target])
      reply = set_targets(served.client, served.ids[edge.source], edge.relation.name, targets)
      expect_if_valid(reply, 422, edit model, next)
    }
    :set_code(node, code) => if model.live.has(node) {
      next.codes[node] = code
      value = if code is some(chosen) { json.quote(chosen.name) } else { "null" }
      reply = set_values(served.client, served.ids[node], "\{\"code\":{value}}")
      expect_if_valid(reply, 422, edit model, next)
    }
    :delete(node) => preview_and_delete(served, edit model, node)
    :restore(choice) => if not model.trash.is_empty() {
      bundle = next.trash.remove(choice % model.trash.size)
      next.live += bundle.nodes
      next.edges += bundle.edges
      expect_if_valid(served.client.post("/trash/{bundle.id}/restore", ""), 409, edit model, next)
    }
    :crash => {
      kill()
      start([])
    }
  }

  expect_same_records(served, model)
}

// Generated lists are mostly short and sparse, and missed planted bugs. So a run is a long walk,
// weighted to keep most records live and linked.
fn choose_action(edit rng: random.Rng, model: Model) -> Action {
  node = rng.below(node_count)
  match rng.below(100) {
    0..=39 => {
      relation = Relation.all[rng.below(Relation.all.size)]
      :toggle(Edge { source: node, relation, target: rng.below(node_count) })
    }
    40..=54 if rng.choice(model.edges) is some(edge) => :toggle(edge)
    55..=64 => :set_code(node, if rng.below(2) == 0 { none } else { Code.all[rng.below(2)] })
    65..=76 => :delete(node)
    77 => :crash
    else => :restore(node)
  }
}

test "the server agrees with a plain model" (seed: Int) with scenarios {
  set_time_limit(5m)
  with_server(() => {
    client = log_in("admin")
    expect put_type(client, "node", `{"code":{"kind":"text","unique":true}}`).status() == 201
    for relation in Relation.all {
      limits = "\"max_targets\":{relation.max_targets},\"max_sources\":{relation.max_sources}"
      expect put_link(client, relation.name, "node", "node", relation.on_delete, limits).status()
        == 201
    }

    served = Served {
      client,
      ids: List.filled_by(node_count, _ => post_record(client, "node", `{}`).text_at("id")),
    }

    var model = Model { live: [0, 1, 2, 3, 4], codes: [none, none, none, none, none] }
    var rng = random.new(seed)
    for _ in 0..250 { act(served, edit model, choose_action(edit rng, model)) }
  })
}
