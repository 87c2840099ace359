# Reviews

## 2027-01-07, at db28338 (a lead's discard)

I found one bug. I saw no lost file, wrong answer or panic.

### Bug: someone who was removed from a group can go on blocking all of its uploads
**Input.** Start the server with `GROUP_QUOTA_BYTES=100000000`. Ann leads a group that has one run,
with 10-byte files at steps 0, 10, 20, 30 and 40, the last at 400 seconds. Bo is an engineer in it.
1. Bo, or his job's key, begins `PUT RUN/checkpoints/45?compute_seconds=400` with
   `content-length: 100000000`, and sends one byte every 10 s.
2. Ann removes him with `DELETE /groups/:group/members/bo`, and gets 204. His new requests get 404.
3. Ann uploads 10 bytes to `RUN/checkpoints/50?compute_seconds=450`.

**Right answer.** 201, at once or within seconds of the removal. The group stores 50 bytes of its
100 MB, and neither memory nor disk is full. Bo's file can't be stored now that he's outside the
group, and an outsider should have no hold on its runs (rule 7). Removing him is all that a lead can
do about his job or his leaked key.

**What it did.** 503 `unavailable`, "it can't be done now", on all 18 tries over the three minutes
that I kept Bo's connection open. The same upload got 201 as soon as he closed it. Until then, no job
of the group can save a checkpoint. I saw this only with a quota set: one upload can't declare the
default of 10^15 bytes.

### For the owner to decide
README.md or NOTES.md names each of these gaps. I tried them, and each could hurt a user. The run is
the ticket's usual one, with steps 0 to 40 at 0, 100, 130, 300 and 400 seconds.
1. **Some corrupt files can't be discarded** (NOTES.md's open question). Steps 0 and 40 get 409
   `must_stay`, though the ticket makes no exception. So does step 20, for good, once any engineer
   branches from it, which may be how they find out that it's corrupt. A good copy gets
   `already_stored`, and engineers are still sent to the bad one. The last file is the one that a
   crashed job resumes from. If the budget is full and auto-thin is off, README.md's way round, to
   upload a later step first, gets `over_budget` until a lead changes the budget.
2. **A discard doesn't undo a wrong time or step.** Upload step 50 at 450000 seconds in place of 450,
   or step 5000 in place of 50, and step 60 at 500 seconds gets `out_of_order`. With the wrong time,
   it still does after a lead discards step 50, and the good copy gets `time_differs`. The job has to
   move to a branch.
3. **Auto-thin's limit doesn't protect good files from junk, even at 0.** With a budget of 50 and a
   limit of 0, a key uploaded junk as steps 9, 19 and 29, at 100, 130 and 300 seconds. That displaced
   steps 10, 20 and 30. A pin stops a key, but not a member: an engineer took off the lead's pin on
   step 20, and his next upload displaced it.
4. **A download that began before a discard ends as if all were well.** I read 1 KB of a 200 MiB file,
   a lead discarded it, and the rest still came, with no sign that it was thrown out (rule 8).

You've already settled these three, and they behave as NOTES.md says:
- Only uploaded steps count toward the limit. Take steps 0 and 10 at 0 and 40 seconds, a budget of 20
  and a limit of 40. Step 20 at 1000 seconds displaces step 10, and step 19 then costs 904 seconds.
- With `STET_MEMORY=128M`, one group's 107,000 checkpoints got another group's proposal a 507. A
  lead's discard still worked.
- Another group's lead added and removed Ann, and her retry of an upload got 409 `already_done`.

### What I tried, on the built server, with no fault found
- The ticket's cases, strangers, keys, odd steps, numbers, names and headers, a used idempotency key
  with another file, and a resumed download after its file was discarded or replaced.
- 18,000 random actions on 150 families of branching runs, against a search of every choice.
- 31,000 uploads and discards that raced with downloads, through 15 kills of the server.
- Stored files that were altered, cut short, lengthened or removed. Each download got 503 or was cut
  off, so none looked whole. An upload that was cut off or killed partway stored nothing.
- A lowered quota, a chain of 20,000 branches, and slow/longest_run.sh.

I didn't try a disk that's really full, or a file over 6 GB.
