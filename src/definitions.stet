// Defining, replacing and removing types and links. None of these edits a record: a definition that
// the records don't fit is refused. Renaming a field does edit them, and is in renaming.stet.
// A failure leaves edits behind, which the store's change discards.
import error
import ./fit
import ./problems { refuse_if_any }
import ./schema { LinkType, RecordType }
import ./state { State }
import ./staying_valid { stays_valid }
import ./validity { is_valid }

pub fn put_type(edit state: State, name: Str, definition: RecordType) {
  claim identical(state, State { ..old state, types: state.types })
  claim if succeeds { state.keeps_rules(old state) }

  // Live records can be edited to fit a new definition, but those in the trash can't.
  if state.types.get(name) is some(current) {
    for field_name, field in current.fields {
      is_kept = definition.fields.get(field_name)?.kind == field.kind
      if not is_kept and state.trash_uses_field(name, field_name) {
        fail error.conflict(
          "Records in the trash have values that would no longer fit.",
          code: "in_use",
        )
      }
    }
  }

  state.types.put(name, definition)
  refuse_if_any(fit.type_problems(state, name, definition), :records_do_not_fit)
  proof if is_valid(old state) { stays_valid(old state, state) }
}

pub fn put_link_type(edit state: State, name: Str, definition: LinkType) {
  claim identical(state, State { ..old state, link_types: state.link_types })
  claim if succeeds { state.keeps_rules(old state) }

  if not (state.types.has(definition.from) and state.types.has(definition.to)) {
    fail error.new(422, "Define both types before the link between them.", code: "unknown_type")
  }

  if state.link_types.get(name) is some(current)
      and (current.from != definition.from or current.to != definition.to) {
    fail error.conflict("A link's types can't be changed.", code: "fixed_types")
  }

  state.link_types.put(name, definition)
  refuse_if_any(fit.link_type_problems(state, name, definition), :records_do_not_fit)
}

pub fn remove_type(edit state: State, name: Str) {
  claim identical(state, State { ..old state, types: state.types })
  claim if succeeds { state.keeps_rules(old state) }

  if not state.types.has(name) { fail error.not_found() }
  if state.uses_type(name) {
    fail error.conflict(
      "A link, a live record or a record in the trash uses this type.",
      code: "in_use",
    )
  }

  state.types.remove(name)
}

pub fn remove_link_type(edit state: State, name: Str) {
  claim identical(state, State { ..old state, link_types: state.link_types })
  claim if succeeds { state.keeps_rules(old state) }

  if not state.link_types.has(name) { fail error.not_found() }
  if state.uses_link_type(name) {
    fail error.conflict("A live record or an entry in the trash uses this link.", code: "in_use")
  }

  state.link_types.remove(name)
}
