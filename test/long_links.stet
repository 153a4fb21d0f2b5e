// A large handover, and the emptying of a wide link, each among other writes.
import ./built { edit_targets, set_targets }
import ./office { Office }

fn main() {
  firm = Office.open()
  api = firm.api
  (root, heir, watcher) = (firm.add("node"), firm.add("node"), firm.add("node"))
  children = firm.add_children(root)
  firm.among_others("handover", () => _ = firm.trash("/records/{root}?hand_to={heir}"))

  for targets in children.chunks(7_000) {
    edit_targets(api, watcher, "add_links", "parent", targets)
  }

  firm.among_others("emptying", () => set_targets(api, watcher, "parent", []))
  firm.close()
}
