// A large deletion, its restore and its purge, each among other writes.
import ./built { add_record, delete, restore, trash }
import ./office { Office }

fn main() {
  firm = Office.open()
  api = firm.api
  root = add_record(api, "node")
  _ = firm.add_children(root)
  var entry = ""
  firm.among_others("deletion", () => entry = trash(api, "/records/{root}"))
  firm.among_others("restore", () => restore(api, entry))
  entry = trash(api, "/records/{root}")
  firm.among_others("purge", () => _ = delete(api, "/trash/{entry}"))
  firm.close()
}
