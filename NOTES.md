# Notes

## Open questions
- **Does a blocking link count when its source is being deleted too?** Here it doesn't, so a circle
  of records can be deleted together, and the answer doesn't depend on the order of the search.
- **Should a restore go ahead when a cleared link can't come back,** because its source is now in
  the trash or points at someone else? The spec says "or changes nothing", so here it's refused.
- **How long does the trash keep things?** The spec doesn't say. Here it's until an administrator
  purges them.

## Rules that must always hold
1. No live record points at a missing one, even when links form circles.
2. If nothing has changed in between, a deletion affects exactly the records in its preview.
3. A deletion takes only what a chain of cascading links leads to, empties only links that are set
   to clear, and never gets past a blocking link.
4. A restore brings back the whole group and its cleared links, or changes nothing.
5. Live records always fit their definitions: no unique value is held twice, and no link has more or
   fewer records than it allows.
6. Nothing that was deleted is lost until an administrator purges it.
7. Only an administrator changes definitions or purges the trash, and a stranger sees nothing.
