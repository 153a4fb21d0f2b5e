# Reviews

## 2027-01-07, of 7497ddc

No lost data, panic or serious wrong answer was found. There's one small mismatch with NOTES.md, and
four documented gaps for the owner.

### What was tried

All of it was on the built server.

- 28,722 random creations, edits, deletions, handovers, restores, purges, renames and changes of
  definition, with kills among them, against a new model that has two types, three fields each and
  four links. Every acceptance, refusal, preview and list agreed.
- The edges of numbers, dates, texts and names; repeated and misspelled JSON keys; odd queries; and
  one list's cursor on another.
- A stranger, a removed editor, a changed password, repeated idempotency keys, 12 callers at once, a
  kill at six moments around a rename, a journal cut short, a second server on the same data, and
  full memory.
- The largest deletions, handovers, restores and renames, with 64-letter names, 100 unique fields, a
  97 MB preview, 1.5 million links and 100,000 entries in the trash. The slowest took 22 seconds.

### Bug

1. **Minor: a rename with a bad `to` can get 404 in place of 400.** With a type `customer`, send
   `POST /types/customer/fields/Fax/rename` with `{"to": "Phone"}`. It should get 400, since NOTES.md
   says that a rename's 400 "depends on the body alone, so it comes before the 404 for a type or a
   field that doesn't exist". It got 404 `not_found`, as did `/types/Customer/fields/name/rename`.
   With `fax` in the path it got 400. Nothing is changed either way.

### For the owner to decide

Each of these is what README.md or NOTES.md says, and each could hurt a user. Worst first.

1. **Restoring a handover can remove a link that's still wanted, with no warning.** A project's team
   is Ann and Bo. Hand Ann over to Di, and then Bo to Di. Restore Ann: the team is Ann alone, so nobody
   has Bo's place, and once Bo's entry is purged nothing shows that. In the same way, if an editor
   takes Di off the team after a handover and later puts her back on purpose, the restore removes her,
   and that link isn't in the trash. Should the restore keep such a link, or list what it removes?
2. **The trash can stop a small type's rename.** Delete four customers, each with 19,000 invoices that
   cascade. Renaming customer's `name` then gets 422 `too_large`, though only four customers have it
   and none is live. The reply says "Too many records, live or in the trash, have this field", and
   doesn't name the entries. The way through is to restore one of them, or to purge it for good.
3. **Restoring one record can mean restoring another that nobody wants back.** Delete Ann, which
   clears Acme's `manager`, and later delete Acme. Ann's restore gets 409 `cannot_restore` until Acme's
   whole group is restored, and Acme's entry can't be purged while Ann's is there. Should a restore be
   able to go without a cleared link?
4. **A deletion with no fingerprint may take more than was previewed.** Preview a customer, add an
   invoice that cascades from it, and delete it without `?fingerprint=`. The invoice goes too. It can
   be restored, but only the reply's `deleted_count` hints at it. Should the fingerprint be required?
