// Starts the real server on a simulated network, disk and clock, for the scenes in src/scenes/. The
// one scene that's here needs main.stet's private settings.
import server/scenarios
import ./scenes/helpers { create_group, create_run, log_in, set_budget, set_limit, upload }

const admin_settings = ["ADMIN_NAME=root", "ADMIN_PASSWORD=root password"]

pub fn with_server(scene: fn()) { scenarios.run(main, settings: admin_settings, scene) }

// Like `with_server`, but each group may store only this many bytes.
pub fn with_quota(bytes: Int, scene: fn()) {
  quota = "GROUP_QUOTA_BYTES={bytes}"
  scenarios.run(main, settings: admin_settings + [quota[..]], scene)
}

const scaled_count = 100

// A thinning is one change, however long the run. This scales the store's limit on a change down to
// a run of `scaled_count`, and then halves it to leave a margin.
fn serve_scaled_down() -> u8 {
  share = store_limits.max_change_bytes * scaled_count / uploads.max_checkpoints_per_run
  serve(saved_state.Options { ..store_limits, max_change_bytes: share / 2 }) catch _ { return 1 }
  0
}

test "the store has room for the largest thinning" with scenarios {
  scenarios.run(serve_scaled_down, settings: admin_settings, () => {
    (lead, name) = (log_in("root"), "a".repeat(100))
    expect create_group(lead, name, "root").status() == 201
    expect create_run(lead, name, name).status() == 201
    run = "/groups/{name}/runs/{name}"
    for i in 0..scaled_count + 2 {
      large = history.max_number - i
      expect upload(lead, run, large, large, "a").status() == 201
    }

    if each(true, false) {
      set_budget(lead, run, 2)
    } else {
      set_budget(lead, run, scaled_count + 2)
      expect set_limit(lead, run, history.max_number).status() == 200
      (job, first) = (lead.with_header("idempotency-key", "first"), history.max_number / 2)
      expect upload(job, run, first, 0, "a".repeat(scaled_count + 1)).int_at("discarded.size")
        == scaled_count + 1
    }
  })
}
