// Changing definitions. No change ever edits a record: one that the records don't fit is refused.
// A failure leaves edits behind, which the store's change discards.
import ./fit
import ./problems { refuse_if_any }
import ./schema { RecordType }
import ./state { State }

pub fn put_type(edit state: State, name: Str, definition: RecordType) {
  state.types.put(name, definition)
  refuse_if_any(fit.type_problems(state, name, definition), :records_do_not_fit)
}
