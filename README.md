# Simulation restart file thinner

An HTTP service that stores simulation checkpoints and thins them to a budget. When a group's lead
sets a run's budget, it proposes the files to retain, so that the longest recomputation of any
discarded step is as short as it can be. Nothing is deleted until a lead accepts, lets the run thin
itself as its job uploads, or discards a bad file.

## Running it

    stet build
    ADMIN_NAME=root ADMIN_PASSWORD='a long password' tmp/main

`HOST` and `PORT` (127.0.0.1 and 8080) say where it listens, and `DATA` (data) where it saves.
`GROUP_QUOTA_BYTES` limits what each group may store. Each checkpoint also takes up to about 1 KB of
memory, so give the server room for all of them (`STET_MEMORY`).

**Give each group two leads.** Accounts and groups can't be recovered: a password can't be changed or
reset, and an admin can't give a group a new lead. So a group whose only lead is gone can't change its
members, its budgets or auto-thin.

Removing a member ends their open uploads and downloads within five seconds, and frees the quota and
disk that those uploads took. **Leads: a member who's added back can use their old keys again.** Only
they can revoke those, so if one has leaked, have them do that first.

This walks through it, from another shell:

```sh
api=http://127.0.0.1:8080
field() { python3 -c "import json, sys; print(json.load(sys.stdin)['$1'])"; }

# Ann signs up, and the admin makes her the lead of a new group.
ann=$(curl -s $api/join --json '{"name": "ann", "password": "her own password"}' | field token)
root=$(curl -s $api/login --json '{"name": "root", "password": "a long password"}' | field token)
curl -s $api/groups --oauth2-bearer $root --json '{"name": "aero", "lead": "ann"}'

# A job uploads seven checkpoints of 1,000 bytes, a minute of computing apart.
curl -s $api/groups/aero/runs --oauth2-bearer $ann --json '{"name": "wing"}'
run=$api/groups/aero/runs/wing
head -c 1000 /dev/urandom > restart.bin
for i in 0 1 2 3 4 5 6; do
  curl -s "$run/checkpoints/$((i * 100))?compute_seconds=$((i * 60))" --oauth2-bearer $ann -T restart.bin
done

# With room for three, it proposes steps 0, 300 and 600, and Ann accepts.
id=$(curl -s $run/proposal --oauth2-bearer $ann --json '{"budget_bytes": 3000}' | field id)
curl -s $run/proposal --oauth2-bearer $ann
curl -s $run/proposal/$id/accept --oauth2-bearer $ann -X POST

# Step 500 is now 120 seconds on from checkpoint 300.
curl -s $run/steps/500 --oauth2-bearer $ann
curl -s $run/checkpoints/300 --oauth2-bearer $ann -o resume.bin

# Ann lets the run thin itself, so step 700 displaces step 600.
curl -s $run/auto-thin --oauth2-bearer $ann -X PUT --json '{"max_recompute_seconds": 180}'
curl -s "$run/checkpoints/700?compute_seconds=420" --oauth2-bearer $ann -T restart.bin
```

## Spare room

A thinning finds the smallest choice of files that has the shortest longest recomputation. It then
tops that up with files that still fit, spread over the run. If that choice leaves out n files of one
size, and there's room for k of them, at least one, then at most n/k of those n, rounded up, are
discarded in a row. **That bound is only for one size.** With mixed sizes, each part of the run gets
back roughly the same share of its bytes, with no bound on the gaps.

## A run that thins itself

An upload that doesn't fit its run's budget gets 409 `over_budget`, unless a lead has turned on
auto-thin. Then the service chooses as a proposal would if the new checkpoint were pinned, and stores
it and discards the others together. It answers 409 `over_budget` if the files that must stay don't
fit, and 409 `over_recompute_limit` if a discarded step would take longer to recompute than the lead
allowed. An upload that fits discards nothing, and nor does one that's refused or cut off. The limit
binds only uploads that need room, so a lead may accept a proposal that goes over it.

An upload's reply has `discarded`, the steps that it displaced, and `worst_recompute_seconds`, which
is null if there were none. Each of those checkpoints then has the upload's step in `discarded_for`.

**Leads: with auto-thin on, a job's key can cause discards,** as can any member, and they can't be
undone. The limit goes by the computing times that uploads report, and nothing checks what a file
holds. So a faulty job or a leaked key can displace good files with useless ones. Pin those that you
can't afford to lose.

## Discarding a bad checkpoint

A lead can throw out a corrupt file with `DELETE RUN/checkpoints/:step`, which needs no budget or
proposal and can't be undone. It frees the file's bytes, and closes the run's open proposal.
Engineers are then sent to the checkpoint before it. The step still counts toward the longest
recomputation, and a good copy can be uploaded with the same computing time.

A download of the bad file is cut off about a second later, even if a good copy has been stored. One
that the server has finished sending by then can't be called back, so tell anyone who may have it.

That step then refuses the bad file's bytes for good, from anyone, with 409 `discarded_file`.
That comes after `already_stored` and `time_differs`, and ahead of `over_budget` and
`over_recompute_limit`. Other steps and runs may hold those bytes, and a file that was only thinned
may come back unchanged. **Discards from before the release that added `discarded_file` aren't
remembered.**

A run's first, last, pinned and branching checkpoints stay even if they're corrupt, and get 409
`must_stay`. To discard a pinned one, unpin it. To discard the last, first upload a later step,
resuming from a good checkpoint if need be. The first likewise needs an earlier step, and a branch
point can never go.

**Leads: auto-thin's limit doesn't bind your discard, but it still binds uploads.** If you leave a
step that takes longer than the limit to recompute, later uploads that need room may get 409
`over_recompute_limit`, until you restore the step or raise the limit.

## Routes

`RUN` stands for `/groups/:group/runs/:run`. Callers send a bearer token. A compute job can use a
key instead, which works only on the routes marked "or key". A key acts as the member who made it, so
it loses a group when they do.

| Route | Who | What it does |
|-|-|-|
| `POST /join`, `POST /login` | anyone | Takes `{name, password}`, and returns a `token` |
| `POST /logout` | signed in | Ends the session |
| `POST /keys`, `GET /keys`, `DELETE /keys/:id` | signed in | Makes a `key` from `{label, password}`, lists keys, or revokes one |
| `POST /groups` | admin | Creates a group from `{name, lead}` |
| `GET /groups/:group/members` | member | Lists the members |
| `PUT`, `DELETE /groups/:group/members/:name` | lead | Sets `{role}` to `lead` or `engineer`, or removes a member |
| `POST /groups/:group/runs` | member | Creates a run from `{name}`. Add `"origin": {run, step}` to branch |
| `GET /groups/:group/runs`, `GET RUN` | member | Shows each run's origin, budget, stored bytes and `max_recompute_seconds`, which is null if auto-thin is off |
| `PUT`, `DELETE RUN/auto-thin` | lead | Turns auto-thin on with `{max_recompute_seconds}`, or off. Turning it on gets 409 if the run has no budget |
| `PUT RUN/checkpoints/:step?compute_seconds=N` | member or key | Stores the body as a checkpoint, and says what it displaced |
| `GET RUN/checkpoints/:step` | member or key | Downloads it, or answers 410 if it was discarded |
| `PATCH RUN/checkpoints/:step` | member | Sets `{is_pinned}` |
| `DELETE RUN/checkpoints/:step` | lead | Discards its file, and returns it as it's now listed. Answers 404 if it was never uploaded to this run, 410 if it's already discarded, or 409 if it must stay |
| `GET RUN/checkpoints` | member | Lists them. A discarded one has null `bytes` |
| `GET RUN/steps/:step` | member or key | Returns the `checkpoint` to resume from, `recompute_steps`, `recompute_seconds` and `is_exact` |
| `POST RUN/proposal` | lead | Takes `{budget_bytes}`, and returns an `id`, `retain`, `discard`, `retained_bytes` and `worst_recompute_seconds`, or 422 if it's too small |
| `GET RUN/proposal` | member | Shows the open proposal |
| `POST RUN/proposal/:id/accept` | lead | Sets the budget and deletes the files, or answers 409 if the proposal isn't open |

Lists of runs and checkpoints take `?limit=` (up to 1,000) and `?from=`, which is the last page's
`next`. An error is `{error, message}`. Send an `idempotency-key` header to retry a write safely.
A repeat gets the first reply, or else 409 `already_done`. To resume a download, send `Range` along
with its `etag` in `If-Range`.

## How sure it is

The numbers are those of the rules in NOTES.md. The proofs take the store's library at its word, and
say nothing of a request that panics, which saves nothing. They share three more gaps:
- The longest recomputation counts only steps that were once uploaded. A step between two of them
  can cost far more than a proposal shows, or than auto-thin's limit.
- They trust sign-in to name the caller, and count a key as the member who made it. That a lead's key
  can't do what only a lead may is only tested.
- That each route acts on the run, step, budget, limit or pin that it was sent is only tested.

**Proved for every route,** including any that's added later, on a server that started out empty
(src/validity.stet, and `State.rules` in src/state.stet):
- A run's first, last, pinned and branching checkpoints are never discarded (1).
- A run's total is the size of its files, and no route takes it over the run's budget (2).
- An open proposal is never out of date: the next list holds for the run as it is now (3).
- Only a lead sets a budget, and only as the open proposal says. A proposal closes when one of its
  run's checkpoints changes (4).
- A file is discarded only by a lead, or along with storing an upload that didn't fit a run with
  auto-thin on. Such an upload leaves the longest recomputation within the limit, though a lead may
  later go over it. Only a lead changes that setting (4).
- A lead discards either files that the open proposal lists, or a single file. Discarding a single
  file changes no other checkpoint, nor the run's budget or limit (4).
- Only a group's members change its runs, checkpoints or proposals. Only its leads set its roles
  once an admin has created it, and it always has a lead (7).
- A checkpoint keeps its computing time, and its file is never overwritten. But once a step is
  discarded, it can be uploaded again with different contents.
- A file that's marked as bad is never stored at that step again. Only a lead marks one, as it's
  discarded, and the mark is never removed (8). Files are told apart by their SHA-256.

**Proved of the proposal that a lead sees** (3, src/choice_rules.stet):
- Each stored file is in just one of `retain` and `discard`, and the first, last, pinned and
  branching checkpoints are retained.
- `retained_bytes` is the size of the retained files. They fit the budget, and no discarded file
  would have fitted too.
- `worst_recompute_seconds` is exact, and no other choice within the budget has a shorter one.
- The search refuses a budget only if no choice fits it. The size in that refusal is only tested.
- Accepting an open proposal by its id discards just its files, and leaves the run with its budget
  and its `retained_bytes`. No other id is accepted.

**Proved of an upload** (3 and 4, src/room.stet, and `store` in src/checkpoints.stet):
- One that fits passes the check for room, and discards nothing.
- With auto-thin on, that check refuses it only if no choice that keeps it meets both the budget and
  the limit. Which refusal it gets, and the figures in it, are only tested.
- It keeps its own file, and discards just the steps in `discarded`. Each of those gets the upload's
  step as its `discarded_for`.
- If it discards any, its choice and `worst_recompute_seconds` meet the rules for a proposal above,
  at the run's budget and with the upload counted as pinned.

**Proved of a lead's discard** (4, `discard_as_bad` in src/changes.stet):
- Just the named file goes, and it's marked as bad (8). The step keeps its computing time, and the
  run its budget and limit.
- It refuses a step only if that has no file, or is first, last, pinned or branched from. It then
  changes nothing. Whether that refusal is 404, 409 or 410 is only tested.

**Proved of the answer for a step,** from the stored rows (5, src/step_rules.stet):
- It names the nearest stored checkpoint at or before the step, among the run's own and its
  ancestors' up to where it left them. The run, size and path are that checkpoint's. It finds none
  only if there's none that early.
- A step that was once uploaded costs what it took the first time, and no other cost is called exact.
- An estimate is read off the line that NOTES.md describes, and rounded up. If there is such a line,
  it's null only if it's too large.

**Proved of what a group keeps private** (7, src/access.stet and src/privacy.stet). The tables are
private, so a route can't read a run without first passing the check for its group.
- That check admits just the group's members, or just its leads. Anyone outside gets the same
  refusal, whatever is stored and whether or not the group exists.
- What it then lets a route look up doesn't depend on other groups, and the lists and counts have
  only this group's rows.
- A download or an upload keeps repeating a check while it's sent. That this stops someone who has
  left the group, and lets members go on, is only tested.

These proofs don't cover how long a reply takes, or the saved reply that a retry gets under its
idempotency key. That a page's cursor and the check of an upload's computing time ignore other groups
is only tested. A new function in src/access.stet needs a claim of its own.

**Checked as it runs, and not proved:** that computing time never goes back. Each write is refused
if it would, and a proposal or an answer for a step first checks that the run is in order. Every
write is also checked against `State.rules`, even where that's proved, except for auto-thin's limit.

**Only tested:**
- That valid uploads, pins and branches are accepted, and that lists leave nothing out. Generated
  requests are compared with a plain model.
- That a pin stays on until a member takes it off, and auto-thin until a lead does. That a new run
  starts with auto-thin off, and an upload isn't left pinned.
- That an upload is judged both before its body and after it, that one that's cut off or refused
  discards nothing, and that the quota counts what's left after its discards.
- That an acknowledged discard outlasts a crash, and its step then gets 410 (8). That it frees the
  quota and the disk, that a key can't ask for one, and that other refusals of one change nothing.
- That a bad file's mark outlasts a crash (8), that a thinned file gets none, and which refusal an
  upload of a bad file gets.
- That a download of a bad file is cut off, and one of a thinned file isn't.
- That a removed member's upload gives back its quota and disk within five seconds (7).
- How spare room is spread, including the bound for files of one size.
- That the largest run fits the server's limits on one thinning.
- That no reader or crash finds an upload's thinning half done.
- That files come back intact after crashes and disk faults (6), races between callers, and keys.
- That whole replies to an outsider, headers included, are the same whether or not a group has a run.

slow/longest_run.sh tries a 6 GB file, and two runs of 100,000 checkpoints with the longest names. On
a 4-core machine, a proposal for such a run took up to 0.3 s, and so did each upload that displaced a
few files. Discarding nearly all of it, by a proposal or by one upload, took 4 to 10 s. Other writes
wait for all of those. The group's uploads then waited as long again while the files were deleted.
The server used 450 MB of memory at most. The largest file that has been tried by hand is 40 GiB.
A lead's discards of 200 files from such a run took about 0.1 s in all.
