# Notes

## Open questions
- **Which steps count towards the longest recomputation?** SPEC.md says "any discarded step", so
  thinning counts the steps whose checkpoints were discarded, now or by an earlier thinning. A step
  that never had a checkpoint can be requested, and may cost more, but it doesn't steer the choice.
- **What happens to an upload that would take a run over its budget?** It's refused, and nothing is
  deleted to make room, since SPEC.md has the service only propose. To make room in a live run, a
  lead raises its budget, or thins it to a lower one and then raises that.
- **Does a branch's computing time start from zero?** No. Its steps and its time both go on from
  the checkpoint that it branched from, and an upload that reports less is refused.

## Rules that must always hold
1. My run's first and last checkpoints, those that we pinned and those that a run branches from are
   never discarded. A budget too small for them is refused, and no other is.
2. A run never keeps more than its budget.
3. No other choice of files within the budget has a shorter longest recomputation.
4. No file is deleted unless a lead of my group accepted a proposal that listed it, and the run's
   checkpoints haven't changed since it was proposed. No file that would still fit is discarded.
5. When I ask for a step, I get the nearest checkpoint at or before it that's still stored, and the
   cost of catching up from there.
6. A checkpoint whose upload was acknowledged comes back byte for byte, even after a crash.
7. Nobody outside my group sees or changes our runs.
