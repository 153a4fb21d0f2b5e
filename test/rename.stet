// Renames a field of 50,000 records on the built server, with their values at the limit on a
// rename's size. It's refused for one byte more, and it's kept through a kill.
import json { Json }
import web
import ./built {
  Field, add_records, expect_refusal, kill, kill_and_restart, list_records, log_in, put_type,
  set_text, start,
}

data Listed is Json { id: Text, values: Map<Text, Text> }

// Each value counts as 300 bytes, which makes 75 MB in all.
const record_count = 50_000
const field_count = 5
const text_size = 200

fn values_of(number: Int) -> Map<Text, Text> {
  Map.of_pairs(List.filled_by(field_count, n => ("f{n}", number.zero_pad(text_size))))
}

fn check_renamed(api: web.Client, ids: [Text]) {
  numbers = Map.of_pairs(List.filled_by(ids.size, at => (copy ids[at], at)))
  records = list_records(api, "invoice").map(text => json.decode<Listed>(text))
  if records.size != record_count { panic("the list has the wrong records") }
  for record in records {
    var wanted = values_of(numbers[record.id])
    wanted["code"] = wanted.swap_remove("f0") else panic("each record has every field")
    if record.values != wanted { panic("a record has the wrong values") }
  }
}

fn main() {
  var server = start()
  api = log_in()
  fields = List.filled_by(field_count, n => ("f{n}", Field { unique: n == 0 }))
  put_type(api, "invoice", Map.of_pairs(fields))
  ids = add_records(
    api,
    "invoice",
    record_count,
    n => json.object().put("values", values_of(n)).finish(),
  )

  path: Url = "/types/invoice/fields/f0/rename"
  body = `{"to":"code"}`
  set_text(api, ids[0], "f1", "0".repeat(text_size + 1))
  expect_refusal(api, "POST", path, "422 too_large", :json(body))

  set_text(api, ids[0], "f1", "0".repeat(text_size))
  _ = api.post(path, :json(body))
  kill_and_restart(edit server)
  check_renamed(api, ids)
  kill(server)
}
