# Reviews

## 2027-01-07, of 7497ddc

No lost data, panic or serious wrong answer was found. There's one small mismatch with NOTES.md, and
four documented gaps for the owner.

### What was tried

All of it was on the built server.

- 28,722 random creations, edits, deletions, handovers, restores, purges, renames and changes of
  definition, with kills among them, against a new model that has two types, three fields each and
  four links. Every acceptance, refusal, preview and list agreed.
- The edges of numbers, dates, texts and names; repeated and misspelled JSON keys; odd queries; and
  one list's cursor on another.
- A stranger, a removed editor, a changed password, repeated idempotency keys, 12 callers at once, a
  kill at six moments around a rename, a journal cut short, a second server on the same data, and
  full memory.
- The largest deletions, handovers, restores and renames, with 64-letter names, 100 unique fields, a
  97 MB preview, 1.5 million links and 100,000 entries in the trash. The slowest took 22 seconds.

### Bug

1. **Minor: a rename with a bad `to` can get 404 in place of 400.** With a type `customer`, send
   `POST /types/customer/fields/Fax/rename` with `{"to": "Phone"}`. It should get 400, since NOTES.md
   says that a rename's 400 "depends on the body alone, so it comes before the 404 for a type or a
   field that doesn't exist". It got 404 `not_found`, as did `/types/Customer/fields/name/rename`.
   With `fax` in the path it got 400. Nothing is changed either way.

### For the owner to decide

Each of these is what README.md or NOTES.md says, and each could hurt a user. Worst first.

1. **Restoring a handover can remove a link that's still wanted, with no warning.** A project's team
   is Ann and Bo. Hand Ann over to Di, and then Bo to Di. Restore Ann: the team is Ann alone, so nobody
   has Bo's place, and once Bo's entry is purged nothing shows that. In the same way, if an editor
   takes Di off the team after a handover and later puts her back on purpose, the restore removes her,
   and that link isn't in the trash. Should the restore keep such a link, or list what it removes?
2. **The trash can stop a small type's rename.** Delete four customers, each with 19,000 invoices that
   cascade. Renaming customer's `name` then gets 422 `too_large`, though only four customers have it
   and none is live. The reply says "Too many records, live or in the trash, have this field", and
   doesn't name the entries. The way through is to restore one of them, or to purge it for good.
3. **Restoring one record can mean restoring another that nobody wants back.** Delete Ann, which
   clears Acme's `manager`, and later delete Acme. Ann's restore gets 409 `cannot_restore` until Acme's
   whole group is restored, and Acme's entry can't be purged while Ann's is there. Should a restore be
   able to go without a cleared link?
4. **A deletion with no fingerprint may take more than was previewed.** Preview a customer, add an
   invoice that cascades from it, and delete it without `?fingerprint=`. The invoice goes too. It can
   be restored, but only the reply's `deleted_count` hints at it. Should the fingerprint be required?

## 2027-01-07, second review, of 5ccd17e

There's one bug: a large restore or rename fails if anyone else writes while it runs. No lost data or
panic was found.

### What was tried

All of it was on the built server, on four cores.

- Other callers' reads, writes and logins during long deletions, restores and renames.
- Data from four earlier versions (2500b10, a672fa5, a0add54 and 1faa5cf), each alone and all in turn,
  after a stop and after a kill. Every entry was restored exactly, after a rename.
- A stop or a kill during a restore, and its retry under the same key; a journal that can't grow, has
  a flipped bit, is reached by a symbolic link or is replaced while in use; and ten large deletions and
  restores in a row, for leaks.
- Thirty odd queries on a deletion, conditional headers, odd account names and passwords, removing an
  editor who's busy writing, and reordering fields before a kill.
- A circle of 25,000 required links, records of 1 MB in lists and at the end of 16,000 links, a new
  field on 300,000 records, and a link with 400,000 targets.

### Bug

1. **A large restore or rename that's within the limits gets 503 if someone else writes meanwhile.**
   - **A restore.** Define a type with 100 unique number fields, giving it and them 64-letter names, and
     a link from it that cascades from a customer. Make 2,490 such records of one customer, where
     record k has k in every field, and delete the customer, which gets 200. Send the restore, and 0.2
     seconds later a `PATCH` of an unrelated customer. The `PATCH` got 200 after 10 seconds. The restore
     ran for 20 to 24 seconds, and got 503 `unavailable`, "it can't be done now". That happened in six
     tries of six. Alone, it got 200 in 16 to 24 seconds.
   - **A rename.** Make 100,000 records with seven short unique texts, and rename a field, with the same
     `PATCH`. It got 503 after 17 seconds in three tries of three, and also when the other request was
     just a login. Alone, it got 200 in 18 seconds. 120,000 records of five unique numbers failed too.
   - **The right answer is 200,** with the other write done afterward. README.md says that the largest
     restore "takes 5 to 20 seconds, while other writes wait", and allows renames that take about 50.
     In fact, those that kept another write waiting for 10 seconds all failed. So in a busy office such
     a group can be deleted, but not restored until everyone stops, and the reply doesn't say so.
   - **Its reach.** The failed request changed nothing, and the others' writes were kept through a kill.
     Readers didn't cause it. Shorter work passed, such as a restore of 25,000 records with nine unique
     values (4 to 8 seconds) and the ticket's rename of 50,000 (2 to 5), but a slower machine would have
     less room. Emptying a link of 100,000 targets takes 15 to 20 seconds, and failed in the same way,
     as did one of 400,000, after 99 seconds.

### For the owner to decide

Each was seen, and none breaks a written rule. Worst first.

1. **Restoring one invoice can mean undoing a whole handover.** Delete one of Acme's invoices, and then
   hand Acme over to Bolt. The invoice's restore gets 409 until Acme is restored, which takes all the
   other invoices back from Bolt. If one of those has since gone to a third customer, on a link with
   `max_targets` 1, that restore gets 409 too. Should a link in the trash be able to follow the heir?
2. **An old administrator can't be shut out.** A restart with a new `ADMIN_PASSWORD` leaves the old
   password working, and the new one gets 401. A new `ADMIN_NAME` adds a second administrator, who gets
   403 `outranked` on removing the first. What should happen when an administrator leaves?
3. **A purge "for good" doesn't erase at once.** After a purge and a restart, the record's text was
   still in the data folder. Repeating its creation under the same `idempotency-key` got 201 with its
   id and values, though it no longer exists. The library keeps both for up to a day.
4. **`If-None-Match: *` and `If-Unmodified-Since` are ignored,** though `If-Match` is refused. A
   `PUT /links/:name` that was sent to create only got 200, and turned a blocking link into a cascading
   one. Should those be stray input too?
5. **`required` and `unique` are weak on text.** One required, unique name took "", " ", "Acme", "acme",
   "Acme " and both Unicode spellings of "Café". So a restore wouldn't notice such a twin either.
6. **A bad name for a new type or link gets 404.** `PUT /types/Customer` and `PUT /links/billed-to` get
   "name: it wasn't found", and not the rule for names.
