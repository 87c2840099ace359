# Simulation restart file thinner

An HTTP service that stores simulation checkpoints and thins them to a budget. When a group's lead
sets a run's budget, it proposes the files to retain, so that the longest recomputation of any
discarded step is as short as it can be. Nothing is deleted until a lead accepts.

## Running it

    stet build
    ADMIN_NAME=root ADMIN_PASSWORD='a long password' tmp/main

`HOST` and `PORT` (127.0.0.1 and 8080) say where it listens, and `DATA` (data) where it saves.
`GROUP_QUOTA_BYTES` limits what each group may store. This walks through it, from another shell:

```sh
api=http://127.0.0.1:8080
field() { python3 -c "import json, sys; print(json.load(sys.stdin)['$1'])"; }

# Ann signs up, and the admin makes her the lead of a new group.
ann=$(curl -s $api/join --json '{"name": "ann", "password": "her own password"}' | field token)
root=$(curl -s $api/login --json '{"name": "root", "password": "a long password"}' | field token)
curl -s $api/groups --oauth2-bearer $root --json '{"name": "aero", "lead": "ann"}'

# A job uploads seven checkpoints of 1,000 bytes, a minute of computing apart.
curl -s $api/groups/aero/runs --oauth2-bearer $ann --json '{"name": "wing"}'
run=$api/groups/aero/runs/wing
head -c 1000 /dev/urandom > restart.bin
for i in 0 1 2 3 4 5 6; do
  curl -s "$run/checkpoints/$((i * 100))?compute_seconds=$((i * 60))" --oauth2-bearer $ann -T restart.bin
done

# With room for three, it proposes steps 0, 300 and 600, and Ann accepts.
id=$(curl -s $run/proposal --oauth2-bearer $ann --json '{"budget_bytes": 3000}' | field id)
curl -s $run/proposal --oauth2-bearer $ann
curl -s $run/proposal/$id/accept --oauth2-bearer $ann -X POST

# Step 500 is now 120 seconds on from checkpoint 300.
curl -s $run/steps/500 --oauth2-bearer $ann
curl -s $run/checkpoints/300 --oauth2-bearer $ann -o resume.bin
```

## Routes

`RUN` stands for `/groups/:group/runs/:run`. Callers send a bearer token. A compute job can use a
key instead, which works only on the routes marked "or key".

| Route | Who | What it does |
|-|-|-|
| `POST /join`, `POST /login` | anyone | Takes `{name, password}`, and returns a `token` |
| `POST /logout` | signed in | Ends the session |
| `POST /keys`, `GET /keys`, `DELETE /keys/:id` | signed in | Makes a `key` from `{label, password}`, lists keys, or revokes one |
| `POST /groups` | admin | Creates a group from `{name, lead}` |
| `GET /groups/:group/members` | member | Lists the members |
| `PUT`, `DELETE /groups/:group/members/:name` | lead | Sets `{role}` to `lead` or `engineer`, or removes a member |
| `POST /groups/:group/runs` | member | Creates a run from `{name}`. Add `"origin": {run, step}` to branch |
| `GET /groups/:group/runs`, `GET RUN` | member | Shows each run's origin, budget and stored bytes |
| `PUT RUN/checkpoints/:step?compute_seconds=N` | member or key | Stores the body as a checkpoint |
| `GET RUN/checkpoints/:step` | member or key | Downloads it, or answers 410 if it was discarded |
| `PATCH RUN/checkpoints/:step` | member | Sets `{is_pinned}` |
| `GET RUN/checkpoints` | member | Lists them. A discarded one has null `bytes` |
| `GET RUN/steps/:step` | member or key | Returns the `checkpoint` to resume from, `recompute_steps`, `recompute_seconds` and `is_exact` |
| `POST RUN/proposal` | lead | Takes `{budget_bytes}`, and returns an `id`, `retain`, `discard`, `retained_bytes` and `worst_recompute_seconds`, or 422 if it's too small |
| `GET RUN/proposal` | member | Shows the open proposal |
| `POST RUN/proposal/:id/accept` | lead | Sets the budget and deletes the files, or answers 409 if the proposal isn't open |

Lists of runs and checkpoints take `?limit=` (up to 1,000) and `?from=`, which is the last page's
`next`. An error is `{error, message}`. Send an `idempotency-key` header to retry a write safely.

## How sure it is

**Proved,** for any budget and any list of a run's checkpoints (that it's in order is checked on
every call):
- The chosen files fit the budget, and include the first, last, pinned and branching checkpoints.
  None of those is ever on a proposal's `discard` list.
- A budget is refused only if no such choice fits it.
- No other such choice has a shorter longest recomputation, and the figure worked out is exact.
- No file is left out of the choice that would still have fitted.
- A step resumes from the nearest stored checkpoint in the list that's at or before it. If the step
  was once uploaded, its cost is what it took the first time, and no other cost is called exact.

Reading that list from the store, following a branch to its ancestors and copying the answers into
a proposal or a reply are otherwise only tested. The checks for a group's member and lead are proved
to admit just those people, but that every route uses the right one is only tested.

**Checked on every write,** which saves nothing if it breaks one of these:
- A run's files add up to no more than its budget.
- First, last, pinned and branching checkpoints have their files.
- Only a lead discards a file or sets a budget, and only as the open proposal says. A proposal closes
  when one of its run's checkpoints changes.
- Only a group's members change its runs, and computing time never goes back.

**Only tested:** estimates for steps that were never uploaded, that files come back intact after
crashes and disk faults, races between callers, keys, and that groups can't see each other's data.

slow/longest_run.sh tries a 6 GB file and a run of 100,000 checkpoints. On a 4-core machine, that
run's proposal took 0.2 s, and discarding most of it held up other writes for 6 s. The server used
150 MB of memory. Larger files haven't been tried.
