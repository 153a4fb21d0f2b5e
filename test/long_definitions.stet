// Changes to the definitions of many records, each among other writes.
import ./built { add_record, put_link, put_unique_type }
import ./office { Office }

fn main() {
  firm = Office.open()
  api = firm.api
  _ = firm.add_children(add_record(api, "node"))
  firm.among_others(
    "rename",
    () => _ = api.post("/types/node/fields/a/rename", :json(`{"to":"d"}`)),
  )
  firm.among_others("type", () => put_unique_type(api, "node", "text", ["b", "c", "d", "e"]))
  firm.among_others("link", () => {
    put_link(api, "parent", `{"from":"node","to":"node","on_delete":"block","max_sources":99999}`)
  })

  firm.close()
}
