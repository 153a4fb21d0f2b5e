# Notes

## Open questions
- **Does a blocking link count when its source is being deleted too?** Here it doesn't, so a circle
  of records can be deleted together, and the answer doesn't depend on the order of the search.
- **Should a restore go ahead when a cleared link can't come back,** because its source is now in
  the trash or points at someone else? The spec says "or changes nothing", so here it's refused.
- **How long does the trash keep things?** The spec doesn't say. Here it's until an administrator
  purges them.
- **Should every deletion need a fingerprint?** Here it's optional. One that's misspelled in the
  query, or sent in a body or `If-Match`, is refused. But a client that leaves it out, or puts it in
  a header of its own, deletes without the check.
- **Should an edit be able to add or remove one target?** Here it replaces a link's whole list.
  So a list that was read before a restore drops the restored link again. And
  a link that restores have taken past the 7,400 or so targets that fit in a request can be edited
  only by cutting it down to that many.
- **Should editors see who made a deletion?** Here `deleted_by` is a member's id, which only an
  administrator can look up, and nobody once that member is removed.
- **Should an editor have a quota?** Here they're trusted. One can fill the memory, or hold up other
  writes for seconds at a time with a huge group or a record with a huge number of links.

## Rules that must always hold
1. No live record points at a missing one, even when links form circles.
2. If nothing has changed in between, a deletion affects exactly the records in its preview.
3. A deletion takes only what a chain of cascading links leads to, empties only links that are set
   to clear, and never gets past a blocking link.
4. A restore brings back the whole group and its cleared links, or changes nothing.
5. Live records always fit their definitions: no unique value is held twice, and no link has more or
   fewer records than it allows.
6. Nothing that was deleted is lost until an administrator purges it: no record, value or link, and
   no other record or definition that its restore needs.
7. Only an administrator changes definitions or purges the trash, and a stranger sees nothing.
8. A request that's refused for stray input changes nothing.

## Other rules
- Everyone who's signed in sees and edits every record, and may restore anyone's deletion.
- A name is up to 64 lower-case letters, digits and underscores, and begins with a letter. No two
  links share a name, even on different types, and a link's two types never change.
- A link's targets are a set, shown oldest first. A record may point at itself.
- Deleting any one target of a cascading link deletes the source, even if it has other targets.
- A link that's cleared can't have `min_targets`, since clearing it could break that.
- To get required links in a circle, link the records first and then set `min_targets`.
- Unique values are compared among the live records of one type. Texts have to match exactly, case
  included, and numbers by amount. Empty fields never clash, but "" is a value like any other.
- A new definition never edits a record. It's refused unless every live record fits it.
- A type, a link or a field can't be removed, nor a field's kind changed, while the trash uses it.
- A restore has to fit that day's definitions, such as a field that has since become required. The
  administrator can loosen one to let it through.
- A restore is refused while a record at the other end of one of its links is in the trash. The
  refusal names the entry to restore first.
- An entry can't be purged while an older one needs its records, so purge the oldest first.
- A deletion without a fingerprint acts on the records as they are then. A fingerprint covers which
  records go and which links are cleared, and not their values.
- When a new record is refused, its problems name the id that it would have had.
- A page of large records may have fewer than `limit`, so go on until `next` is null. A `from` that
  isn't one of that list's gives the first page.
- A record's label is the first 80 bytes of its first text field that has a value.
- A path or a method that has no route gets 404 or 405, whatever is sent with it. A body over the
  limit on a request gets 413, even on a write that takes none.
