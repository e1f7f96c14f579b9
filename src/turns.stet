// Gives a run its turn at some of the site's files. A run that dies loses its locks with its work
// half done, so holding the locks isn't enough: that work has to be finished first.
import io
import ./installing { Plan }
import ./lock_files { Busy, Held }
import ./locks { Needs }
import ./site { Site }

// An interrupted bundle is in the way, and this run couldn't finish it.
pub data Blocked { cause: io.Error }

pub fn Blocked.message(self) -> Text { "can't finish an interrupted bundle: {@cause.unquoted()}" }

// Returns the locks, once no unfinished plan involves what they guard.
pub fn wait_for(site: Site, needs: Needs, deadline: MonotonicTime) -> Held {
  claim if succeeds { identical(result.needs, needs) }
  claim if succeeds {
    last installing.pending_plans returned pending
      and every plan in pending { not plan.needs.conflicts_with(needs) }
  }

  // That list was read after the locks were taken, so no such plan can have been committed since.
  claim if succeeds {
    after lock_files.acquire(_, _, _) returned _ { installing.pending_plans returned _ }
  }

  loop {
    finish_unrelated_plans(site, needs)
    held = lock_files.acquire(site.folder, needs, deadline)
    installing.settle_plans(site)

    // A live run would still hold its locks, so a plan that conflicts with ours has no run.
    pending = installing.pending_plans(site)
    abandoned = pending.first_where(plan => plan.needs.conflicts_with(needs)) else return held
    _ = take held
    take_over(site, abandoned, deadline)
  }
}

// Finishes the plans that aren't in our way, so that they don't stay half done. They mustn't hold
// us up, so this neither waits for them nor fails with them.
fn finish_unrelated_plans(site: Site, ours: Needs) {
  for plan in installing.pending_plans(site) {
    if plan.needs.conflicts_with(ours) { continue }
    take_over(site, plan, Clock.monotonic()) catch failure {
      match failure {
        Busy(_) => {}
        Blocked(blocked) => io.print_error("publish: {blocked.message()}")
        installing.DamagedPlan(damaged) => fail damaged
      }
    }
  }
}

fn take_over(site: Site, plan: Plan, deadline: MonotonicTime) {
  {
    held = lock_files.acquire(site.folder, plan.needs, deadline)
    if not installing.pending_plans(site).has(plan) { return }
    installing.settle_plans(site)
    installing.refit_drafts(site, plan, held)
    installing.finish(site, plan, held)
  } catch io.Error(cause) {
    fail Blocked { cause }
  }

  counts = "{plan.published.size} published, {plan.withdrawn.size} withdrawn"
  io.print_error("publish: finished an interrupted bundle ({counts})")
}
