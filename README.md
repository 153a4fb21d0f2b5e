# Linked records with undo

This is an HTTP service in which a small company keeps records that refer to each other, such as
customers, projects and invoices. It's built to make deleting safe. An editor can see all that a
deletion would affect and why, send it to the trash, and later restore it exactly.

An administrator defines the *types* of record, with their fields, and the *links* between them. A
link points from one record, its *source*, at another, its *target*. When a project names its
customer, the project is the source and the customer is the target. Each link says what happens when
its target is deleted:

- `block` refuses the deletion.
- `cascade` deletes the source too.
- `clear` keeps the source, and takes the link off it.

The record that an editor chooses, with all that cascades from it, is a *group*. A group goes to the
trash as one *entry*, and comes back whole or not at all. A record that isn't deleted is *live*. An
editor can also make a *handover*, which deletes just the chosen record, and has the links that
pointed at it point at another record, its *heir*. Any other deletion is *plain*.

## Running it

Build the server and start it. The first start adds the administrator.

    stet build
    ADMIN_NAME=admin ADMIN_PASSWORD='a long password' tmp/main

It listens on `HOST` and `PORT` (127.0.0.1:8080), and keeps its data in the folder `DATA` (data/).

Run this in another shell. It defines customers and projects, and adds the customer Acme with its
project Roof. Then it previews Acme's deletion, carries it out and undoes it.

```sh
field() { python3 -c "import json, sys; print(json.load(sys.stdin)['$1'])"; }
token=$(curl -s 127.0.0.1:8080/login --json '{"name": "admin", "password": "a long password"}' | field token)
api() { curl -s -X "$1" "127.0.0.1:8080$2" -H "Authorization: Bearer $token" ${3:+--json} ${3:+"$3"}; echo; }

api PUT /types/customer '{"fields": {"name": {"kind": "text", "required": true, "unique": true}}}'
api PUT /types/project '{"fields": {"title": {"kind": "text"}, "budget": {"kind": "number"}}}'
api PUT /links/client '{"from": "project", "to": "customer", "on_delete": "cascade", "max_targets": 1}'

acme=$(api POST /types/customer/records '{"values": {"name": "Acme"}}' | field id)
api POST /types/project/records '{"values": {"title": "Roof"}, "links": {"client": ["'$acme'"]}}'

api GET /records/$acme/deletion    # Acme and Roof, and why
fingerprint=$(api GET /records/$acme/deletion | field fingerprint)
entry=$(api DELETE "/records/$acme?fingerprint=$fingerprint" | field id)
api POST /trash/$entry/restore
```

The preview says that Roof would go too, because its link `client` points at Acme. Here it's laid
out on several lines, with the ids and the fingerprint cut short:

```json
{
  "can_delete": true,
  "fingerprint": "9c1e…",
  "deleted": [
    {"id": "…a1", "type": "customer", "label": "Acme", "chain": [], "chain_is_cut": false},
    {"id": "…b2", "type": "project", "label": "Roof",
     "chain": [{"source": "…b2", "link": "client", "target": "…a1"}], "chain_is_cut": false}
  ],
  "cleared": [], "moved": [], "blockers": [], "problems": []
}
```

The *fingerprint* stands for what the preview showed. A deletion that's sent with it is refused if
it would now do something else.

## What you can rely on

The service is written in Stet, whose compiler proves these things about its code:

- No live record points at a missing one, even when links form circles, and live records always fit
  their definitions.
- A deletion does just what a preview at that moment would show.
- Nothing that's deleted is lost until an administrator purges it from the trash.
- A restore brings back the whole group and its links, or changes nothing.
- Only an administrator adds, removes or changes a type, a field or a link's definition.

The proofs are about the data in memory. That a change is saved whole through a crash is only
tested. So are reading requests and writing replies, logging in, fingerprints, the limits on size,
and what happens when many people work at once. [The proofs in full](#the-proofs-in-full) has the
exact terms.

To run the proofs and then the tests, which takes about 20 minutes:

    stet prove --thorough
    stet test --thorough --scripts

## Routes

| Route | Who | What it does |
|-|-|-|
| `POST /login`, `GET /healthz` | anyone | Logging in takes `name` and `password`, and returns a bearer `token` |
| `POST /logout`, `POST /password` | editor | A new password takes `old_password` and `password` |
| `GET`, `POST /members`, `DELETE /members/:id` | admin | Lists members, adds an editor (`name`, `password`), or removes an editor or an earlier administrator |
| `GET /definitions` | editor | Every type and link |
| `PUT`, `DELETE /types/:name` | admin | Defines, replaces or removes a type |
| `PUT`, `DELETE /links/:name` | admin | The same for a link |
| `POST /types/:name/fields/:field/rename` | admin | Gives a field the name in `to`, and returns the type's definition |
| `GET`, `POST /types/:name/records` | editor | Lists records, oldest first, or creates one from `values` and `links` |
| `GET`, `PATCH /records/:id` | editor | An edit changes what it names in `values`, `links`, `add_links` and `remove_links` |
| `GET /records/:id/incoming` | editor | The links that point at a record |
| `GET /records/:id/deletion` | editor | The preview. With `?hand_to=`, that of a handover |
| `DELETE /records/:id` | editor | Sends the group to the trash. With `?fingerprint=`, only if that preview still holds. With `?hand_to=`, it's a handover |
| `GET /trash`, `GET /trash/:id` | editor | The deletions, newest first, or one with its records and reasons |
| `POST /trash/:id/restore` | editor | Brings back the group and its cleared and moved links, or says why it can't |
| `DELETE /trash/:id` | admin | Purges an entry, so that it can never be restored |

The administrator is an editor too. A list of records, links or deletions takes `limit`, and `from`,
which is the last page's `next`. A write that repeats an `idempotency-key` header is done only once.

## Types and links

A field has a `kind` (`text`, `number`, `boolean` or `date`), and may be `required` or `unique`.

A link's definition names the type of its sources in `from`, and the type of its targets in `to`,
which may be the same. Its `on_delete` is `block`, `cascade` or `clear`. `min_targets` and
`max_targets` limit how many targets each source has, and `max_sources` limits how many sources each
target has.

A rename takes `{"to": "new_name"}`. The field keeps its kind, its rules and its place, and each
record of that type has its value under the new name. That includes those in the trash, which come
back with it. The old name is then free. A name that another field of the type has gets 409
`name_taken`, and the field's own name gets 200 and changes nothing.

## Editing records

An edit empties a field whose value is `null`. A list of ids in `links` replaces that link's
targets. `add_links` and `remove_links` have the same shape, and change just the ids that they name,
as in `{"add_links": {"team": ["…"]}}`. Adding a target that's there, or removing one that isn't,
does nothing. Only the end result is judged, so one edit can swap the only target of a required
link. Naming a link both in `links` and in one of the others, or both adding and removing one id on
one link, gets 400 `conflicting_edit`. No edit touches the trash.

## Previews

A preview has `can_delete`, a `fingerprint`, and the lists `deleted`, `cleared`, `moved`, `blockers`
and `problems`. Each item of the first four has a record's `id`, `type` and `label`, and the `chain`
of links from it to the record that was chosen. After 8 links `chain_is_cut` is true, and the chain
goes on in its last target's item. `moved` and `problems` are empty unless it's a handover.

## Handovers

A handover is a deletion with `?hand_to=ID`, which names the heir: another live record of the same
type. Only the chosen record goes to the trash, with its values and its own links. Each link to it
from a third record moves to the heir, whatever its `on_delete`, and `had_heir` says whether that
source had the heir there already. A link from the heir is cleared if it's set to clear, and
otherwise blocks. The end result has to fit the definitions. The refusals, in order, are 404, 422
`invalid_heir`, 422 `too_large`, 409 `blocked`, 409 `cannot_hand_over` and 409 `stale_preview`. A
preview gets only the first three, and lists in `problems` what `cannot_hand_over` would.

Its restore puts the moved links back, and removes those that the handover added to the heir, who
keeps every other. While the heir is in the trash, the restore is refused, and the heir's entry
can't be purged. Purging a handover leaves the heir's links as they are.

Where a source had the heir already, the handover *reuses* that link and doesn't add it. A restore
gets 409 `cannot_restore` if it would remove a link that a later handover, still in the trash,
reused. Each such link is a problem `needed_by_handover`, with its source in `record`, the `link`,
the heir in `other`, and the newest such entry in `trash_entry`. The way through is to restore that
entry first, or else to purge it or to take the heir off that link. Nothing else protects a link. If
it's already gone, or the later entries were purged, the restore goes ahead. A link that an editor
removed and made again goes with the restore too, unless a later handover reused it.

## The trash

An entry in the trash says who made the deletion, by the member's id in `deleted_by` and their name
in `deleted_by_name`. It has a `deleted_count`, a `cleared_count` and a `moved_count`, and the
heir's id in `handed_to`, which is null for a plain deletion. `GET /trash/:id` also lists the
`moved` links, each with its old target and `had_heir`.

An entry can't be purged while an older one needs its records, for a link or as its heir, so purge
the oldest first.

A purge doesn't erase at once. The record's values stay for up to a day in the data folder, and in
the reply to a request that repeats an `idempotency-key`, such as the one that created the record.

## Refusals

A refusal has an `error` and a `message`. One about records also lists up to 100 `problems`, such as
`{"problem": "value_taken", "record": "…", "field": "name", "other": "…"}`. src/problems.stet has
them all.

*Stray input* gets 400 `stray_input`, and changes nothing. That's a name in the query that the route
doesn't take, a body on a write that takes none, or `If-Match`, `If-None-Match` or
`If-Unmodified-Since` on any write, whatever its value. It comes after 401 and 403, and before 404.
Only the health check, logging in and logging out ignore it.

## Limits and times

The times here were measured on one machine, and yours may be slower. On a busy one, a restore has
taken 36 seconds.

A type has up to 100 fields, a text 10,000 bytes and a request 256 KiB. A number is exact, with up
to 4 decimal places and a size of up to about 900 trillion. One deletion may affect 50,000 records
and links, and 25 MB of values, each of which counts as 100 bytes plus its text. Restoring that much
takes 5 to 20 seconds, while other writes wait. A moved link counts once. The largest handover takes
about 8 seconds, as does its restore, and its preview takes 4. All the data has to fit in half of
the memory, and the largest group needs about 500 MB more.

One rename may rewrite 150,000 records and links, and 75 MB of values, counted in the same way. A
larger one gets 422 `too_large`. It rewrites each live record that has a value in the field, with
all of its values but not its links. It also rewrites the whole of each entry in the trash that has
such a record, links and other types included, so purging those makes room. A rename of 50,000
records with five short values takes 3 to 7 seconds, while other writes wait. The slowest that we
found, at both limits and with every field unique, takes about 50 seconds and 500 MB.

A large write runs alone. Other writes, logins and logouts wait for it, and are done afterward,
while reads go on. Each can wait 2 minutes, and then has 2 more for its own work. One that can't get
its turn in that time gets 503 `unavailable`, and changes nothing. A write is large if it may touch
over 500 records and links, or 250 KB of values. Smaller ones are saved together.

## Replacing an administrator

Restart the server with a new `ADMIN_NAME` and `ADMIN_PASSWORD`, which adds another. Log in as them,
find the old one in `GET /members`, and remove them by `DELETE /members/:id`. Their password and
tokens stop working at once. Editors whom they added stay, so look through those too. An
administrator may remove one who was added before them, and gets 403 `outranked` for themselves or a
later one. `ADMIN_PASSWORD` counts only when its name is new, which means that no member has it and
no earlier start has used it. So a restart never changes a password, for which there's `POST
/password`, nor brings back an administrator who was removed.

## The proofs in full

The proofs leave out four things:

- **Saving.** They trust the store library's tables and indexes. That a change is saved whole, and that
  a refused one saves nothing, is only tested.
- **Other ways to fail.** "Refused" below means refused by this service's rules. Any write can also
  fail for lack of memory, disk or time, or by a panic. So a server that's nearly full may accept a
  deletion, and answer its restore with 507 until there's room.
- **HTTP.** Reading a request and its values, handing it to the proved function and writing the reply
  are only tested. The rule on stray input is the one exception.
- **Fingerprints and sizes.** That a fingerprint changes when the damage does, and what counts as too
  large, are only tested.

**After any request to any route,** including one that's added later, on data that began empty:

- **No live record points at a missing one,** circles included.
- **Live records fit their definitions.** No unique value is held twice, each value is of its
  field's kind, no required field is empty, and each link joins the right types and has no more or
  fewer records than it allows.
- **No deletion gets past a link.** A record outlives one that it points at only if that link is set
  to clear, or a handover has made it point at the heir by the same link.
- **Nothing that's deleted is lost.** A deleted record is in the trash with the values that it had,
  and so is each link to or from it. Until an entry is restored whole or purged, only renaming a field
  changes it.
- **What a restore needs still exists.** An entry's heir, and the record at the other end of each of
  its links, is live or in the trash. Its types, fields and links are still defined, and each field
  has the same kind and each link the same two types. A restore may still have to wait for another
  entry's restore, a unique value, room on a link or a looser definition. That entries never wait for
  each other in a circle isn't proved.
- **A restore never removes a link that a later handover in the trash reused.** "Later" goes by
  the entries' ids. That the store gives those out in order is only tested.
- **Only an administrator changes definitions or purges the trash.** The proof leaves out a change to
  just the order of a type's fields.
- **A request that's refused for stray input never reaches its route,** so it changes nothing.

**Of each operation:**

- **Creating or editing a record saves the values and targets that were sent,** if it's accepted, and
  leaves every other value, link and record alone.
- **`add_links` and `remove_links` change no target that they don't name,** nor the trash. An edit
  that contradicts itself is refused.
- **A plain deletion's preview is exact,** circles included. It lists the chosen record and all that
  cascades from it, and nothing else. Its cleared links and its blockers are just the clearing and
  blocking links that enter the group from outside.
- **So is a handover's.** It lists only the chosen record as deleted. Each link to that record from the
  heir is cleared or blocks, and each from a third record is moved, with the right `had_heir`. If
  nothing blocks it, it lists a problem exactly when the end result wouldn't fit the definitions.
- **Each chain in a preview follows real links.** It reaches the chosen record, or is marked as cut
  after 8 links, at another record of the group.
- **A deletion does just what a preview at that moment would show,** and leaves the definitions and the
  rest of the trash alone. It's refused, and changes nothing, exactly when the record isn't live, the
  heir isn't valid, there's a blocker or a problem, the fingerprint differs or the group is too large.
- **A handover deletes only the chosen record,** and every other record but the heir that pointed at
  it then points at the heir, by the same link. No link changes but those, and the ones to and from
  the chosen record.
- **A restore puts back all of its records and links, or changes nothing.** It removes the links that
  its handover added to the heir, even one that an editor has since made again. It touches nothing
  else. It's refused only if there's no such entry, its heir isn't live, a later handover reused one of
  the links that it would remove, or putting it back would leave a record or a link that doesn't fit.
- **A deletion or a handover can be undone straight away.** If nothing has changed since, its restore
  isn't refused, and leaves every record and link as it was before. The proof takes it that a new
  entry's id comes after all the others.
- **A purge drops its own entry and nothing else.** It's refused exactly when there's no such entry,
  or another entry needs one of its records, as its heir or for a link.
- **Changing a definition by `PUT`, or removing one, edits no record, link or entry.**
- **A rename changes just that field's name.** The field keeps its kind, its rules and its place. Each
  record, live or in the trash, keeps its id, its values and its links, and one that had a value in the
  field has it under the new name and nothing under the old. A rename is refused, and changes nothing,
  exactly when there's no such type or field, another field has the name, or it's too large. One to the
  field's own name is accepted, and changes nothing.

## What's checked on every change

Each change is checked for a link with a missing end, a record or a link that doesn't fit, a loss from
the trash, and an editor's purge or change to a definition, though the proofs above say that there
won't be one. The functions in src/fit.stet that judge a record or a link are proved to find a
problem exactly when there is one. The rest of these checks is only tested.

## What's only tested

- That an edit or a new definition is accepted whenever it should be, and that a definition is
  saved as it was sent.
- That a fingerprint goes stale exactly when the damage, the heir or a `had_heir` changes, that the
  oldest entry can always be purged, and what the lists show. src/model.tests compares the server with
  a plain model over long random walks, which have one type with one field.
- Which input is stray, such as a misspelled fingerprint. src/api/stray_input.tests tries every route.
- The deleter's name, including on an entry that was saved without one.
- How a group's or a rename's size is counted, labels, the order of refusals, and which problems a refusal or a
  preview lists.
- Races, crashes, disk faults, that strangers are kept out and editors can't manage accounts, and that
  no request causes a panic.
- That long work succeeds whoever else writes or logs in, and how long those wait. test/long_*.stet
  send every kind of write beside each kind of long work, and slow/long_work.stet, which is run by
  hand, has the largest. src/work.tests checks which writes count as small.
- That a removed administrator is shut out, and that one always remains (src/api/accounts.tests).
- The largest group, which test/run.stet deletes and restores on the built server, and wide links:
  test/wide_link.stet takes one target off 10,002, and empties 63,000. That a restore's cost for each
  record doesn't grow with other links, types or records (src/trash.tests). The largest
  handover is in slow/handover.stet, which is run by hand.
- A rename of 50,000 records that are at the limit on values, which test/rename.stet makes on the built
  server.

## Reading the code

Start with src/state.stet, which has the tables and the rules that every change has to pass. Then read
src/deletion.stet, src/handover.stet and src/trash.stet. The routes are in src/api/, and
src/validity.stet says what it means for records to fit. NOTES.md lists the rules that must always
hold, and AGENTS.md says where a change goes.
