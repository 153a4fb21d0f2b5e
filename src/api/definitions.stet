// The routes by which an administrator defines types, and everyone reads them.
import json { Json }
import server/http { Request, Response, SignedIn, Staff }
import server/verbs { Verbs }
import /src/definitions
import /src/schema { Name, RecordType }
import /src/state { database }

pub fn add_routes(edit router: http.Router<Text>) {
  router.read("GET /definitions", show_definitions)

  // allow(mass-assignment): a definition is exactly what the administrator sends
  router.write("PUT /types/:name", put_type)
}

data Definitions is Json { types: Map<Text, RecordType> }

fn show_definitions(_: SignedIn<Text>, request: Request) -> Definitions {
  database.read(request, state => Definitions { types: state.types.all().to_map() })
}

fn put_type(caller: Staff<Text>, request: Request, name: Name, definition: RecordType) -> Response {
  database.write(request, caller, (state, _) => {
    is_new = not state.types.has(name)
    definitions.put_type(edit state, name, definition)
    http.json_of(if is_new { 201 } else { 200 }, definition)
  })
}
