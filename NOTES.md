# Notes

## Open questions
None.

## Rules that must always hold
1. No live record points at a missing one, even when links form circles.
2. If nothing has changed in between, a deletion or a handover does exactly what its preview showed.
   A handover deletes only the chosen record, and every other record but the heir that pointed at it
   then points at the heir, by the same link. Or else nothing changes.
3. A plain deletion takes only what a chain of cascading links leads to, and never gets past a
   blocking link. No deletion empties a link that isn't set to clear.
4. A restore brings back the whole group and its cleared and moved links exactly, or changes nothing,
   whichever version put them in the trash. Straight after a handover it's never refused, and leaves
   every record and link as it was before.
5. A restore takes from the heir only the links that its handover added, and never one that a later
   handover in the trash reused, which means that it found the link there.
6. Live records always fit their definitions: no unique value is held twice, and no link has more or
   fewer records than it allows.
7. Nothing that was deleted is lost until an administrator purges it: no record, value or link, and
   no other record or definition that its restore needs.
8. An edit by `add_links` or `remove_links` changes no target that it doesn't name, and is saved
   whole or not at all.
9. A rename is saved whole, or changes nothing. Afterward each record has the same id, values and
   links as before, and only that field's name differs.
10. Only an administrator changes definitions or purges the trash, and a stranger sees nothing.
11. A removed administrator can do nothing, and one administrator always remains.
12. A request that's refused for stray input changes nothing.
13. Once work that's within the limits has begun, nobody else's write or login makes it fail.

## Other rules

### Members
- Everyone who's signed in sees and edits every record, has no quota, and may restore anyone's
  deletion.
- Administrators whom an earlier version added count as added first, in the order of the machine's clock
  at the time. Later ones are numbered, so the clock doesn't matter.

### Definitions
- A name is up to 64 lower-case letters, digits and underscores, and begins with a letter. No two
  links share a name, even on different types, and a link's two types never change.
- A bad name in the path of a `PUT` gets 400 `bad_request`, with the rule for names. A fault in the
  body is reported first. In any other path, a bad name gets 404.
- A link that's cleared can't have `min_targets`, since clearing it could break that. To get required
  links in a circle, link the records first and then set `min_targets`.
- A definition is refused unless every live record fits it. A type, a link or a field can't be
  removed, nor a field's kind changed, while the trash uses it.
- A rename's 400 depends on the body alone, so it comes before the 404 for a type or a field that
  doesn't exist or has a bad name. Then come `name_taken` and `too_large`.
- A restore brings each value back under the name that its field has that day, even if another field
  has since been given the old one.

### Records
- A link's targets are a set, shown oldest first. A record may point at itself.
- Unique values are compared among the live records of one type. Texts have to match exactly, case
  included, and numbers by amount. Empty fields never clash, but "" is a value like any other.
- `conflicting_edit` depends on the body alone, so it comes before 404 and 422. An empty list still
  names its link.
- When a new record is refused, its problems name the id that it would have had.
- A record's label is the first 80 bytes of its first text field that has a value.

### Deleting
- A plain deletion of any one target of a cascading link deletes the source, even if it has others.
- A blocking link from inside the group doesn't block, so a circle can be deleted together.
- A deletion without a fingerprint acts on the records as they are then. A fingerprint covers which
  records go and which links are cleared or moved, and not their values.
- A handover's `too_many_sources` is listed for each link that it would add to the heir. A preview
  lists its problems even when there's a blocker too, and the blocker isn't one of them.

### The trash
- The trash keeps an entry until it's purged.
- A cleared link comes back with its restore, even if its target was named in `remove_links` meanwhile.
- A restore has to fit that day's definitions, such as a field that has since become required, and
  each cleared or moved link has to have room. The administrator can loosen a definition to let it
  through.
- A restore is refused while a record at the other end of one of its links is in the trash, and the
  refusal names the entry to restore first. It waits for an heir in the same way, even if no link
  moved. That problem is listed alone, with the deleted record in `record` and no `link`.
- A restore lists its `needed_by_handover` problems first, and then any others that it has.
- `deleted_by_name` stays after its member is removed. An entry that was saved before names were kept
  shows the name while its member exists, and otherwise null.

### Requests
- A page of large records may have fewer than `limit`, so go on until `next` is null. A `from` that
  isn't one of that list's gives the first page.
- Writes that waited together aren't always done in the order that they came.
- A query that can't be read gets 400, as when `hand_to` is sent twice or isn't UTF-8.
- A path or a method that has no route gets 404 or 405, and never `stray_input`. On a write that takes
  no body, one that's over the limit gets 413.
