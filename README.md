# Simulation restart file thinner

Airflow simulations save huge checkpoints, which are files that they can resume from. This HTTP
service stores them, and thins each run's files to a storage budget. It retains the files that make
the longest recomputation of any discarded step as short as it can be. An engineer can ask for any
step, and gets the nearest earlier checkpoint with the cost of catching up.

Runs belong to a group, whose members are leads and engineers. Nothing is deleted until a lead accepts
a proposal for a budget, lets a run thin itself as its job uploads, or discards a bad file. A run's
first and last checkpoints always stay, and so do those that are pinned or that a run branches from.

## Running it

    stet build
    ADMIN_NAME=root ADMIN_PASSWORD='a long password' tmp/main

`HOST` and `PORT` (127.0.0.1 and 8080) say where it listens, and `DATA` (data) where it saves.
`GROUP_QUOTA_BYTES` limits what each group may store. Each checkpoint also takes up to about 1 KB of
memory, so give the server room for all of them (`STET_MEMORY`).

## Thinning a first run

Run these commands in another shell. First, Ann signs up, and the admin makes her the lead of a group.
She then uploads seven checkpoints of 1,000 bytes, a minute of computing apart, as a job would.

```sh
api=http://127.0.0.1:8080
field() { python3 -c "import json, sys; print(json.load(sys.stdin)['$1'])"; }

ann=$(curl -s $api/join --json '{"name": "ann", "password": "her own password"}' | field token)
root=$(curl -s $api/login --json '{"name": "root", "password": "a long password"}' | field token)
curl -s $api/groups --oauth2-bearer $root --json '{"name": "aero", "lead": "ann"}'

curl -s $api/groups/aero/runs --oauth2-bearer $ann --json '{"name": "wing"}'
run=$api/groups/aero/runs/wing
head -c 1000 /dev/zero > restart.bin
for i in 0 1 2 3 4 5 6; do
  curl -s "$run/checkpoints/$((i * 100))?compute_seconds=$((i * 60))" --oauth2-bearer $ann -T restart.bin
done
```

Ann asks for a budget of 3,000 bytes. The service proposes to retain three files, which leaves no step
more than 120 seconds from one of them. Your proposal's `id` will differ.

```sh
curl -s $run/proposal --oauth2-bearer $ann --json '{"budget_bytes": 3000}' | tee proposal.json
```
```json
{"id": "066483bcb40e1051b11ead44c51e3439", "budget_bytes": 3000, "retained_bytes": 3000,
 "worst_recompute_seconds": 120, "retain": [0, 300, 600], "discard": [100, 200, 400, 500]}
```

She accepts it, which sets the budget and deletes the other four files.

```sh
curl -s $run/proposal/$(field id < proposal.json)/accept --oauth2-bearer $ann -X POST
```
```json
{"name": "wing", "origin": null, "budget_bytes": 3000, "stored_bytes": 3000,
 "max_recompute_seconds": null}
```

Someone who now needs step 500 is told to resume from step 300, and can download that.

```sh
curl -s $run/steps/500 --oauth2-bearer $ann
curl -s $run/checkpoints/300 --oauth2-bearer $ann -o resume.bin
```
```json
{"checkpoint": {"run": "wing", "step": 300, "bytes": 1000,
                "path": "/groups/aero/runs/wing/checkpoints/300"},
 "recompute_steps": 200, "recompute_seconds": 120, "is_exact": true}
```

The budget is full, so Ann turns on auto-thin, which lets the run thin itself. The upload of step 700
then displaces step 600.

```sh
curl -s $run/auto-thin --oauth2-bearer $ann -X PUT --json '{"max_recompute_seconds": 180}' > /dev/null
curl -s "$run/checkpoints/700?compute_seconds=420" --oauth2-bearer $ann -T restart.bin
```
```json
{"step": 700, "compute_seconds": 420, "bytes": 1000,
 "sha256": "541b3e9daa09b20bf85fa273e5cbd3e80185aa4ec298e765db87742b70138a53",
 "is_pinned": false, "is_branch_point": false, "discarded_for": null,
 "discarded": [600], "worst_recompute_seconds": 180}
```

## Members and keys

**Give each group two leads.** Accounts and groups can't be recovered: a password can't be changed or
reset, and an admin can't give a group a new lead. So a group whose only lead is gone can't change its
members, its budgets or auto-thin.

A member can make a key for a compute job, which can only upload, download and ask for a step. A key
acts as the member who made it, so it loses a group when they do.

Removing a member ends their open uploads and downloads within five seconds, and frees the quota and
disk that those uploads took. **Leads: a member who's added back can use their old keys again.** Only
they can revoke those, so if one has leaked, have them do that first.

## Spare room

A thinning finds the smallest choice of files that has the shortest longest recomputation. It then
tops that up with files that still fit, spread over the run. If that choice leaves out n files of one
size, and there's room for k of them, at least one, then at most n/k of those n, rounded up, are
discarded in a row. **That bound is only for one size.** With mixed sizes, each part of the run gets
back roughly the same share of its bytes, with no bound on the gaps.

## A run that thins itself

An upload that doesn't fit its run's budget gets 409 `over_budget`, unless a lead has turned on
auto-thin. Then the service chooses as a proposal would if the new checkpoint were pinned, and stores
it and discards the others together. It answers 409 `over_budget` if the files that must stay don't
fit, and 409 `over_recompute_limit` if a discarded step would take longer to recompute than the lead
allowed. An upload that fits discards nothing, and nor does one that's refused or cut off. The limit
binds only uploads that need room, so a lead may accept a proposal that goes over it.

An upload's reply has `discarded`, the steps that it displaced, and `worst_recompute_seconds`, which
is null if there were none. Each of those checkpoints then has the upload's step in `discarded_for`.
The group's quota counts what's left after those discards.

**Leads: with auto-thin on, a job's key can cause discards,** as can any member, and they can't be
undone. The limit goes by the computing times that uploads report, and nothing checks what a file
holds. So a faulty job or a leaked key can displace good files with useless ones. Pin those that you
can't afford to lose.

## Discarding a bad checkpoint

A lead can throw out a corrupt file with `DELETE RUN/checkpoints/:step`, which needs no budget or
proposal and can't be undone. It frees the file's bytes, and closes the run's open proposal.
Engineers are then sent to the checkpoint before it. The step still counts toward the longest
recomputation, and a good copy can be uploaded with the same computing time.

A download of the bad file is cut off about a second later, even if a good copy has been stored. One
that the server has finished sending by then can't be called back, so tell anyone who may have it.

That step then refuses the bad file's bytes for good, from anyone, with 409 `discarded_file`.
That comes after `already_stored` and `time_differs`, and ahead of `over_budget` and
`over_recompute_limit`. Other steps and runs may hold those bytes, and a file that was only thinned
may come back unchanged. **Discards from before the release that added `discarded_file` aren't
remembered.**

A run's first, last, pinned and branching checkpoints stay even if they're corrupt, and get 409
`must_stay`. To discard a pinned one, unpin it. To discard the last, first upload a later step,
resuming from a good checkpoint if need be. The first likewise needs an earlier step, and a branch
point can never go.

**Leads: auto-thin's limit doesn't bind your discard, but it still binds uploads.** If you leave a
step that takes longer than the limit to recompute, later uploads that need room may get 409
`over_recompute_limit`, until you restore the step or raise the limit.

## Routes

`RUN` stands for `/groups/:group/runs/:run`. Callers send a bearer token. A compute job can use a
key instead, which works only on the routes marked "or key".

| Route | Who | What it does |
|-|-|-|
| `POST /join`, `POST /login` | anyone | Takes `{name, password}`, and returns a `token` |
| `POST /logout` | signed in | Ends the session |
| `POST /keys`, `GET /keys`, `DELETE /keys/:id` | signed in | Makes a `key` from `{label, password}`, lists keys, or revokes one |
| `POST /groups` | admin | Creates a group from `{name, lead}` |
| `GET /groups/:group/members` | member | Lists the members |
| `PUT`, `DELETE /groups/:group/members/:name` | lead | Sets `{role}` to `lead` or `engineer`, or removes a member |
| `POST /groups/:group/runs` | member | Creates a run from `{name}`. Add `"origin": {run, step}` to branch |
| `GET /groups/:group/runs`, `GET RUN` | member | Shows each run's origin, budget, stored bytes and `max_recompute_seconds`, which is null if auto-thin is off |
| `PUT`, `DELETE RUN/auto-thin` | lead | Turns auto-thin on with `{max_recompute_seconds}`, or off. Turning it on gets 409 if the run has no budget |
| `PUT RUN/checkpoints/:step?compute_seconds=N` | member or key | Stores the body as a checkpoint, and says what it displaced |
| `GET RUN/checkpoints/:step` | member or key | Downloads it, or answers 410 if it was discarded |
| `PATCH RUN/checkpoints/:step` | member | Sets `{is_pinned}` |
| `DELETE RUN/checkpoints/:step` | lead | Discards its file, and returns it as it's now listed. Answers 404 if it was never uploaded to this run, 410 if it's already discarded, or 409 if it must stay |
| `GET RUN/checkpoints` | member | Lists them. A discarded one has null `bytes` |
| `GET RUN/steps/:step` | member or key | Returns the `checkpoint` to resume from, `recompute_steps`, `recompute_seconds` and `is_exact` |
| `POST RUN/proposal` | lead | Takes `{budget_bytes}`, and returns an `id`, `retain`, `discard`, `retained_bytes` and `worst_recompute_seconds`, or 422 if it's too small |
| `GET RUN/proposal` | member | Shows the open proposal |
| `POST RUN/proposal/:id/accept` | lead | Sets the budget and deletes the files, or answers 409 if the proposal isn't open |

Lists of runs and checkpoints take `?limit=` (up to 1,000) and `?from=`, which is the last page's
`next`. An error is `{error, message}`. Send an `idempotency-key` header to retry a write safely.
A repeat gets the first reply, or else 409 `already_done`. To resume a download, send `Range` along
with its `etag` in `If-Range`.

## How sure it is

What's **proved** holds for every input, and what's **tested** has been tried only on some. Each
heading below is one of the rules in NOTES.md. The proofs about stored data cover every route,
including any that's added later, on a server that started out empty. The rules about what
a write may change are also checked on every write, except for auto-thin's limit.

All of the proofs share these gaps:
- The longest recomputation counts only steps that were once uploaded, including discarded ones. A
  step between two of them can cost far more than a proposal shows, or than auto-thin's limit.
- They trust the store's library, and say nothing of a request that panics, which saves nothing.
- They trust sign-in to name the caller, and count a key as its maker. Keys are only tested, including
  that a lead's key can't do what only a lead may.
- Only tests show that each route acts on the run, step, budget, limit or pin that it was sent, that
  valid uploads, pins and branches are accepted, and that lists leave nothing out. They compare
  generated requests with a plain model. Crashes and races between callers are also only tested.

### First, last, pinned and branching checkpoints stay
**Proved:** They're never discarded, and a budget is refused only if no choice that keeps them fits.

**Only tested:** The refusal says how many bytes they need. A pin stays on until a member takes it off,
and an upload isn't left pinned.

### A run stays within its budget
**Proved:** A run's total is the size of its files, and no route takes it over the budget.

**Only tested:** No reader or crash finds an upload's thinning half done. The quota counts what's left
after it. The largest run fits the server's limits on one thinning.

### A thinning makes the best choice
**Proved:** An open proposal is right for the run as it is now. Each stored file is in just one of
`retain` and `discard`. The retained files add up to `retained_bytes` and fit the budget, and no
discarded one would fit too. `worst_recompute_seconds` is exact, and no choice within the budget has a
shorter one. The same holds of an upload's choice, with its own file counted as pinned.

An upload that fits is never refused by the budget, and discards nothing. With auto-thin on, the check
for room refuses one only if no choice that keeps it meets both the budget and the limit.

**Only tested:** Spare room is spread as described above, including the bound for one size. An upload
is judged both before and after its body, and gets the right refusal with the right figures.

### A file is deleted in only three ways
**Proved:** There's no way but these, and only a lead sets a budget or auto-thin.
- A lead accepts the open proposal by its id. That discards just its files, and leaves the run with its
  budget and `retained_bytes`. A budget is set only as proposed, and a proposal closes when one of its
  run's checkpoints changes.
- An upload doesn't fit a run that has auto-thin on. It keeps its own file, and discards just the steps
  in `discarded`, which get its step as their `discarded_for`. It leaves the longest recomputation
  within the limit, though a lead may later go over that.
- A lead names one file. No other checkpoint changes, nor the budget or the limit. The step is refused
  only if it has no file or must stay, and then nothing changes.

**Only tested:** Auto-thin starts off, and stays on until a lead turns it off. An upload that's cut off
or refused discards nothing. A lead's discard frees the quota and the disk. A refused one gets the
right status, and changes nothing if it's refused for any other reason, such as a full disk.

### A step leads to the nearest checkpoint
**Proved:** The answer gives the run, size and path of the nearest stored checkpoint at or before the
step, if there is one. That may be an ancestor's, up to where the run branched off. A step that was
once uploaded costs what it took the first time, and no other cost is called exact. An estimate is
read off the line that NOTES.md describes, and rounded up. If there's such a line, the estimate is
null only if it's too large.

**Checked on every call, and not proved:** Computing time never goes back. A write is refused if it
would, and a proposal or an answer for a step first checks that the run is in order.

### A checkpoint comes back byte for byte
**Proved:** A checkpoint keeps its computing time, and its file is never overwritten. But once a step
is discarded, it can be uploaded again with different contents.

**Only tested:** Files come back intact, even after crashes and disk faults.

### Nobody outside a group sees or changes its runs
**Proved:** Only members change a group's runs, checkpoints or proposals. Once an admin has created a
group, only its leads set roles, and it always has a lead. A route can't read a run without passing a
check that admits just the group's members, or just its leads. An outsider gets the same refusal
whatever is stored, and whether or not the group exists. What a member looks up doesn't depend on
other groups, and lists and counts have only their group's rows. An upload or a download keeps repeating
a check while it's sent.

**Only tested:** The repeated check stops someone who has left, and lets members go on. A removed
member's upload gives back its quota and disk within five seconds. A page's cursor and the check of
computing time ignore other groups. Whole replies to an outsider, headers included, are the same
whether or not a group has a run.

**Not covered:** These proofs say nothing of how long a reply takes, or of the saved reply that a retry
gets under its idempotency key.

### A bad file never comes back
**Proved:** A lead's discard marks the file as bad by its SHA-256. Only a lead marks a file, as it's
discarded, and the mark is never removed. A marked file is never stored at that step again.

**Only tested:** The discard and its mark outlast a crash, and the step then gets 410. An upload of a
bad file gets the right refusal, and its download is cut off. A thinned file gets no mark, and its
download goes on.

## How fast it is

slow/longest_run.sh tries a 6 GB file, and two runs of 100,000 checkpoints with the longest names. On
a 4-core machine, a proposal for such a run took up to 0.3 s, and so did each upload that displaced a
few files. Discarding nearly all of it, by a proposal or by one upload, took 4 to 10 s. Other writes
wait for all of those. The group's uploads then waited as long again while the files were deleted.
The server used 450 MB of memory at most. The largest file that has been tried by hand is 40 GiB.
A lead's discards of 200 files from such a run took about 0.1 s in all.

## Changing it

AGENTS.md says where things are in the code. To check a change, run `stet prove --thorough`, and then
`stet test --thorough --scripts`.
