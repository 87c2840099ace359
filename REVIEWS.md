# Reviews

## 2027-01-07, at db28338 (a lead's discard)

I found one bug. I saw no lost file, wrong answer or panic.

### Bug: someone who was removed from a group can go on blocking all of its uploads
**Input.** Start the server with `GROUP_QUOTA_BYTES=100000000`. Ann leads a group that has one run,
with 10-byte files at steps 0, 10, 20, 30 and 40, the last at 400 seconds. Bo is an engineer in it.
1. Bo, or his job's key, begins `PUT RUN/checkpoints/45?compute_seconds=400` with
   `content-length: 100000000`, and sends one byte every 10 s.
2. Ann removes him with `DELETE /groups/:group/members/bo`, and gets 204. His new requests get 404.
3. Ann uploads 10 bytes to `RUN/checkpoints/50?compute_seconds=450`.

**Right answer.** 201, at once or within seconds of the removal. The group stores 50 bytes of its
100 MB, and neither memory nor disk is full. Bo's file can't be stored now that he's outside the
group, and an outsider should have no hold on its runs (rule 7). Removing him is all that a lead can
do about his job or his leaked key.

**What it did.** 503 `unavailable`, "it can't be done now", on all 18 tries over the three minutes
that I kept Bo's connection open. The same upload got 201 as soon as he closed it. Until then, no job
of the group can save a checkpoint. I saw this only with a quota set: one upload can't declare the
default of 10^15 bytes.

### For the owner to decide
README.md or NOTES.md names each of these gaps. I tried them, and each could hurt a user. The run is
the ticket's usual one, with steps 0 to 40 at 0, 100, 130, 300 and 400 seconds.
1. **Some corrupt files can't be discarded** (NOTES.md's open question). Steps 0 and 40 get 409
   `must_stay`, though the ticket makes no exception. So does step 20, for good, once any engineer
   branches from it, which may be how they find out that it's corrupt. A good copy gets
   `already_stored`, and engineers are still sent to the bad one. The last file is the one that a
   crashed job resumes from. If the budget is full and auto-thin is off, README.md's way round, to
   upload a later step first, gets `over_budget` until a lead changes the budget.
2. **A discard doesn't undo a wrong time or step.** Upload step 50 at 450000 seconds in place of 450,
   or step 5000 in place of 50, and step 60 at 500 seconds gets `out_of_order`. With the wrong time,
   it still does after a lead discards step 50, and the good copy gets `time_differs`. The job has to
   move to a branch.
3. **Auto-thin's limit doesn't protect good files from junk, even at 0.** With a budget of 50 and a
   limit of 0, a key uploaded junk as steps 9, 19 and 29, at 100, 130 and 300 seconds. That displaced
   steps 10, 20 and 30. A pin stops a key, but not a member: an engineer took off the lead's pin on
   step 20, and his next upload displaced it.
4. **A download that began before a discard ends as if all were well.** I read 1 KB of a 200 MiB file,
   a lead discarded it, and the rest still came, with no sign that it was thrown out (rule 8).

You've already settled these three, and they behave as NOTES.md says:
- Only uploaded steps count toward the limit. Take steps 0 and 10 at 0 and 40 seconds, a budget of 20
  and a limit of 40. Step 20 at 1000 seconds displaces step 10, and step 19 then costs 904 seconds.
- With `STET_MEMORY=128M`, one group's 107,000 checkpoints got another group's proposal a 507. A
  lead's discard still worked.
- Another group's lead added and removed Ann, and her retry of an upload got 409 `already_done`.

### What I tried, on the built server, with no fault found
- The ticket's cases, strangers, keys, odd steps, numbers, names and headers, a used idempotency key
  with another file, and a resumed download after its file was discarded or replaced.
- 18,000 random actions on 150 families of branching runs, against a search of every choice.
- 31,000 uploads and discards that raced with downloads, through 15 kills of the server.
- Stored files that were altered, cut short, lengthened or removed. Each download got 503 or was cut
  off, so none looked whole. An upload that was cut off or killed partway stored nothing.
- A lowered quota, a chain of 20,000 branches, and slow/longest_run.sh.

I didn't try a disk that's really full, or a file over 6 GB.

## 2027-01-07, at 557bf5f (a second look at the same code)

I looked where the review above didn't, and found one more bug. Its bug is still open too.

### Bug: spare room goes to the start of a run, and isn't spread over it
**Input.** Files have 10 bytes.
- (a) Upload steps 0 to 100, 60 seconds apart, and propose a budget of 610.
- (b) Upload step 0 at 0 seconds, step 1 at 36000, and steps 2 to 601, each 60 seconds after the one
  before. Accept a budget of 3020, which retains step 0 and the odd steps. A lead discards step 1.
  Accept a budget of 1520, and ask for step 600.

**Right answer.** NOTES.md says that where choices tie, the smallest is topped up with files "spread
over the run". In (a) the smallest is the even steps, so ten odd steps from all along the run should
join them. In (b) it's steps 0, 3 and 601, with room for 149 more. Retaining 7, 11, 15 and so on to
599 fits, has the same worst, and leaves no step after 3 costing over 180 seconds.

**What it did.** In (a) it added steps 1, 3, 5 and so on to 19, all in the first fifth of the run. In
(b) it retained every file up to step 301, and deleted every one from 303 to 599. Step 600 then
resumes from 301, at a cost of 17,940 seconds. The longest recomputation is still the least possible,
so rule 3 holds, and the proposal does list what will go.

### For the owner to decide
The run is the ticket's usual one.
1. **A file that a lead discarded can come straight back** (rule 8). NOTES.md says that a new file's
   bytes aren't compared with the old one's, and that an upload is judged when it finishes. I began two
   uploads of one corrupt file as step 25, as a job and its retry might. The first got 201, a lead
   discarded it, and the second then got 201. Engineers were sent to the corrupt bytes again. Sending
   the old file afresh does the same, as a script that uploads a whole folder would. If both uploads
   have one idempotency key, the file stays discarded.
2. **A job that's uploading can keep a lead from setting its budget.** Each upload closes the proposal,
   even one that discards nothing and still has room, so accepting gets `not_open`. Auto-thin can't be
   turned on until there's a budget. The lead has to read and accept between two uploads.
3. **A removed member's open upload also goes on taking disk, with no quota set.** Whoever fixes the
   first review's bug should try this too. Bo's key began a chunked upload to a run with a budget of 60
   bytes, and a lead removed him. It wrote 2 GB to the server's disk over the next 41 s, until I ended
   it. Only then did it get 404, and free the space. Every group shares that disk.
4. **Removing a member doesn't end their keys.** Bo's old key worked again once he was added back. Only
   he can list or revoke it, so a lead can't be rid of a leaked key without his help, and keep him.

### What I tried, on the built server, with no fault found
- Data from the release before auto-thin, with an open proposal, and going back to that release, which
  refuses to start. A second server on the same data, and the files' folder missing or behind a link.
- The store's own files cut short, altered or removed. It either lost nothing or refused to start,
  except that a journal cut short after a kill starts from what's left, with a line in the log.
- Partial, multipart, compressed and badly framed uploads, HTTP/1.0, HEAD, ranges and conditions.
- A 12 GiB file: its upload, a retry, a kill, a whole and a resumed download, and its discard.
- A write that fails partway, by a limit on file size, and 400 uploads at once with 256 descriptors.
- On a run of 99,000 checkpoints, 500 requests for a step at once (24 got 503), 300 uploads at once that
  each thinned it, and a stop or a kill during or just after an upload that displaced nearly every file.
- 100,000 runs in a group, listed in pages, and 2,000 uploads to a run that thins itself to 20 files.

I didn't count these as bugs: a made-up cursor such as `?from=20` gets the first page and no error, a
wrong `Content-Digest` on an upload is ignored, and `curl -C -` can't resume a download, since it
sends no `If-Range`. I didn't try a disk that's really full, or backups.
