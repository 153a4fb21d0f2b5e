// A large handover, and the emptying of a wide link, each among other writes.
import ./built { add_record, add_targets, set_targets, trash }
import ./office { Office }

fn main() {
  firm = Office.open()
  api = firm.api
  (root, heir, watcher) =
    (add_record(api, "node"), add_record(api, "node"), add_record(api, "node"))
  children = firm.add_children(root)
  firm.among_others("handover", () => _ = trash(api, "/records/{root}?hand_to={heir}"))

  add_targets(api, watcher, "parent", children)
  firm.among_others("emptying", () => set_targets(api, watcher, "parent", []))
  firm.close()
}
