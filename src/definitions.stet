// Changing definitions. No change ever edits a record: one that the records don't fit is refused.
// A failure leaves edits behind, which the store's change discards.
import error
import ./fit
import ./problems { refuse_if_any }
import ./schema { LinkType, RecordType }
import ./state { State }

pub fn put_type(edit state: State, name: Str, definition: RecordType) {
  state.types.put(name, definition)
  refuse_if_any(fit.type_problems(state, name, definition), :records_do_not_fit)
}

pub fn put_link_type(edit state: State, name: Str, definition: LinkType) {
  if not (state.types.has(definition.from) and state.types.has(definition.to)) {
    fail error.new(422, "Define both types before the link between them.", code: "unknown_type")
  }

  if state.link_types.get(name) is some(current)
      and (current.from != definition.from or current.to != definition.to) {
    fail error.conflict("A link's types can't be changed.", code: "fixed_types")
  }

  state.link_types.put(name, definition)
  refuse_if_any(fit.link_type_problems(state, name, definition), :records_do_not_fit)
}
