// A large deletion, its restore and its purge, each among other writes.
import ./office { Office }

fn main() {
  firm = Office.open()
  root = firm.add("node")
  _ = firm.add_children(root)
  var entry = ""
  firm.among_others("deletion", () => entry = firm.trash("/records/{root}"))
  firm.among_others("restore", () => firm.restore(entry))
  entry = firm.trash("/records/{root}")
  firm.among_others("purge", () => _ = firm.delete("/trash/{entry}"))
  firm.close()
}
