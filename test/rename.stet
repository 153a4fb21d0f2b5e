// Renames a field of 50,000 records on the built server, with their values at the limit on a
// rename's size. It's refused for one byte more, and it's kept through a kill.
import exec
import json { Json }
import tasks
import web
import ./built { Saved, log_in, start }

data Listed is Json { id: Text, values: Map<Text, Text> }
data Page is Json { records: List<Listed>, next: Text? }

// Each value counts as 300 bytes, which makes 75 MB in all.
const record_count = 50_000
const field_count = 5
const text_size = 200

const client_count = 50

fn values_of(number: Int) -> Map<Text, Text> {
  Map.of_pairs(List.filled_by(field_count, n => ("f{n}", number.zero_pad(text_size))))
}

fn define(api: web.Client) {
  var fields = json.object()
  for n in 0..field_count {
    fields = fields.object("f{n}", json.object().put("kind", "text").put("unique", n == 0))
  }

  body = json.object().object("fields", fields).finish()
  _ = api.request("/types/invoice", web.Request { method: "PUT", body: :json(body) })
}

fn add_invoices(api: web.Client) -> List<Text> {
  batch_size = record_count / client_count
  batches = tasks.map_index(client_count, client => List.filled_by(batch_size, at => {
    body = json.object().put("values", values_of(client * batch_size + at))
    api.post_json<Saved>("/types/invoice/records", body.finish()).id
  }))

  batches.flat_map(ids => ids)
}

fn set_value(api: web.Client, id: Str, field: Str, text: Str) {
  body = json.object().object("values", json.object().put(field, text)).finish()
  _ = api.request("/records/{id}", web.Request { method: "PATCH", body: :json(body) })
}

fn check_renamed(api: web.Client, ids: [Text]) {
  numbers = Map.of_pairs(List.filled_by(ids.size, at => (copy ids[at], at)))
  var count = 0, next: Text? = ""
  while next is some(from) {
    page = api.get_json<Page>("/types/invoice/records?limit=200&from={from}")
    for record in page.records {
      var wanted = values_of(numbers[record.id])
      wanted["code"] = wanted.swap_remove("f0") else panic("each record has every field")
      if record.values != wanted { panic("a record has the wrong values") }
    }

    count += page.records.size
    next = page.next
  }

  if count != record_count { panic("the list has the wrong records") }
}

fn main() {
  var server = start()
  api = log_in()
  define(api)
  ids = add_invoices(api)
  path: Url = "/types/invoice/fields/f0/rename"
  request = web.Request { method: "POST", body: :json(`{"to":"code"}`) }
  set_value(api, ids[0], "f1", "0".repeat(text_size + 1))
  :response(refusal) = api.send(path, request) else panic("no reply")
  if refusal.status != 422 or not refusal.body.contains("too_large") {
    panic("a rename over the limit wasn't refused")
  }

  set_value(api, ids[0], "f1", "0".repeat(text_size))
  _ = api.request(path, request)
  _ = exec.stop(server, :kill, 0s)
  server = start()
  check_renamed(api, ids)
  _ = exec.stop(server, :kill, 0s)
}
