# Linked records with undo

An HTTP service for custom record types whose links block, cascade or clear on deletion. Editors
preview a deletion, see the chain of reasons for each affected record, send the whole group to the
trash, and restore it exactly.

## Running it

    stet build
    ADMIN_NAME=admin ADMIN_PASSWORD='a long password' tmp/main

It listens on `HOST` and `PORT` (127.0.0.1:8080), and keeps its data in the folder `DATA` (data/).
The administrator is added at the first start. Then, in another shell:

```sh
field() { python3 -c "import json, sys; print(json.load(sys.stdin)['$1'])"; }
token=$(curl -s 127.0.0.1:8080/login --json '{"name": "admin", "password": "a long password"}' | field token)
api() { curl -s -X "$1" "127.0.0.1:8080$2" -H "Authorization: Bearer $token" ${3:+--json} ${3:+"$3"}; echo; }

api PUT /types/customer '{"fields": {"name": {"kind": "text", "required": true, "unique": true}}}'
api PUT /types/project '{"fields": {"title": {"kind": "text"}, "budget": {"kind": "number"}}}'
api PUT /links/client '{"from": "project", "to": "customer", "on_delete": "cascade", "max_targets": 1}'

acme=$(api POST /types/customer/records '{"values": {"name": "Acme"}}' | field id)
api POST /types/project/records '{"values": {"title": "Roof"}, "links": {"client": ["'$acme'"]}}'

api GET /records/$acme/deletion    # Acme and Roof, and why
fingerprint=$(api GET /records/$acme/deletion | field fingerprint)
entry=$(api DELETE "/records/$acme?fingerprint=$fingerprint" | field id)
api POST /trash/$entry/restore
```

## Routes

| Route | Who | What it does |
|-|-|-|
| `POST /login`, `GET /healthz` | anyone | Logging in takes `name` and `password`, and returns a bearer `token` |
| `POST /logout`, `POST /password` | editor | A new password takes `old_password` and `password` |
| `GET`, `POST /members`, `DELETE /members/:id` | admin | Lists members, and adds (`name`, `password`) or removes an editor |
| `GET /definitions` | editor | Every type and link |
| `PUT`, `DELETE /types/:name` | admin | Defines, replaces or removes a type |
| `PUT`, `DELETE /links/:name` | admin | The same for a link |
| `GET`, `POST /types/:name/records` | editor | Lists records, oldest first, or creates one from `values` and `links` |
| `GET`, `PATCH /records/:id` | editor | An edit changes what it names: `null` empties a field, and a list of ids replaces a link's targets |
| `GET /records/:id/incoming` | editor | The links that point at a record |
| `GET /records/:id/deletion` | editor | The preview |
| `DELETE /records/:id` | editor | Sends the group to the trash. With `?fingerprint=`, only if that preview still holds. Any other query, a body or `If-Match` gets 400 |
| `GET /trash`, `GET /trash/:id` | editor | The deletions, newest first, or one with its records and reasons |
| `POST /trash/:id/restore` | editor | Brings back the group and its cleared links, or says why it can't |
| `DELETE /trash/:id` | admin | Purges it for good |

The administrator is an editor too. A list of records, links or deletions takes `limit`, and `from`,
which is the last page's `next`. A write that repeats an `idempotency-key` header is done only once.

**A field** has a `kind` (`text`, `number`, `boolean` or `date`), and may be `required` or `unique`.

**A link** points `from` sources of one type `to` targets of another, or of the same. `min_targets`
and `max_targets` limit each source, and `max_sources` limits each target. When a target is deleted,
`on_delete` says whether its sources `block` that, are deleted too (`cascade`) or lose the link
(`clear`).

**A preview** has `can_delete`, a `fingerprint`, and the lists `deleted`, `cleared` and `blockers`.
Each entry has a record's `id`, `type` and `label`, and the `chain` of links from it to the record
that was chosen. After 8 links `chain_is_cut` is true, and the chain goes on in its last target's
entry.

**A refusal** has an `error` and a `message`. One about records also lists up to 100 `problems`, such
as `{"problem": "value_taken", "record": "…", "field": "name", "other": "…"}`. src/problems.stet has
them all.

**Limits.** A type has up to 100 fields, a text 10,000 bytes and a request 256 KiB. A number is exact,
with up to 4 decimal places and a size of up to about 900 trillion. One deletion may affect 50,000
records and links, and 25 MB of values, each of which counts as 100 bytes plus its text. Restoring
that much takes about 4 seconds, while other writes wait. All the data has to fit in memory.

## What's proved

These take the store library's word for what its tables do.

- **No live record points at a missing one,** after any request to any route, circles included.
- **A deletion's plan is exact.** It has the chosen record and all that cascades from it, each with a
  real chain of reasons, and nothing else. Its cleared links and its blockers are just the clearing
  and blocking links that enter the group from outside.
- **A deletion that goes ahead does just what its plan says,** has no blockers, matches the
  fingerprint if it was given one, and keeps all that it removed in the trash. One that's refused
  changes nothing.
- **A restore puts back all of its records and links and touches no others, or changes nothing.**
  One that succeeds straight after its deletion leaves every record and link as it was before.

## What's checked on every change

A change is refused, whichever route makes it, if it would hold a unique value twice, break a field's
or a link's definition, or delete a record without keeping its values and links in the trash. So is
one in which an editor changes a definition, and one that edits an entry in the trash, or drops one
other than by a whole restore or an administrator's purge. The checks themselves are only tested.

## What's only tested

- That the preview's JSON shows the plan, that different damage has a different fingerprint, that the
  search ends, and that a deletion or a restore is allowed whenever it should be. src/model.tests
  compares the server with a plain model over long random walks.
- Races, crashes, disk faults, who may call each route, and that neither a purge nor a removed
  definition strands what's in the trash.
- The largest group, which test/run.stet deletes and restores on the built server.

To read the code, start with src/state.stet, src/deletion.stet and src/trash.stet. The routes are in
src/api/.
