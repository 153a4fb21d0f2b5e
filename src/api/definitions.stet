// The routes by which an administrator defines types and links, and everyone reads them.
import json { Json }
import server/http { Request, Response, SignedIn, Staff }
import server/verbs { Verbs }
import /src/definitions
import /src/renaming { Rename }
import /src/schema { LinkType, Name, RecordType, check_name }
import /src/state { database }
import ./turns

pub fn add_routes(edit router: http.Router<Text>) {
  router.read("GET /definitions", show_definitions)

  // allow(mass-assignment): a definition is exactly what the administrator sends
  router.write("PUT /types/:name", put_type)

  // allow(mass-assignment): a definition is exactly what the administrator sends
  router.write("PUT /links/:name", put_link_type)
  router.write("POST /types/:name/fields/:field/rename", rename_field)
  router.write("DELETE /types/:name", remove_type)
  router.write("DELETE /links/:name", remove_link_type)
}

data Definitions is Json { types: Map<Text, RecordType>, links: Map<Text, LinkType> }

fn show_definitions(_: SignedIn<Text>, request: Request) -> Definitions {
  database.read(request, state => Definitions {
    types: state.types.all().to_map(),
    links: state.link_types.all().to_map(),
  })
}

// A PUT takes its name as a `Str`, since a path that doesn't fit a `Name` gets 404.
fn put_type(caller: Staff<Text>, request: Request, name: Str, definition: RecordType) -> Response {
  check_name(name)
  turns.write(request, caller, :defining_type(name), (state, _) => {
    is_new = not state.types.has(name)
    definitions.put_type(edit state, name, definition)
    http.json_of(if is_new { 201 } else { 200 }, definition)
  })
}

fn put_link_type(
  caller: Staff<Text>,
  request: Request,
  name: Str,
  definition: LinkType,
) -> Response {
  check_name(name)
  turns.write(request, caller, :defining_link(name, definition.from), (state, _) => {
    is_new = not state.link_types.has(name)
    definitions.put_link_type(edit state, name, definition)
    http.json_of(if is_new { 201 } else { 200 }, definition)
  })
}

data NewName is Json { to: Name }

// Inputs are read in this order, so a bad `to` is refused ahead of a bad name in the path.
fn rename_field(
  caller: Staff<Text>,
  request: Request,
  new: NewName,
  name: Name,
  field: Name,
) -> Response {
  turns.write(request, caller, :renaming(name, field), (state, _) => {
    rename = Rename { type_name: name, from: field, to: new.to }
    http.json_of(200, renaming.rename_field(edit state, rename))
  })
}

fn remove_type(caller: Staff<Text>, request: Request, name: Name) -> Response {
  turns.write(request, caller, :few_rows, (state, _) => {
    definitions.remove_type(edit state, name)
    http.empty(204)
  })
}

fn remove_link_type(caller: Staff<Text>, request: Request, name: Name) -> Response {
  turns.write(request, caller, :few_rows, (state, _) => {
    definitions.remove_link_type(edit state, name)
    http.empty(204)
  })
}
