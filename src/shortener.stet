// Shortens the current description on another thread. That takes a moment for a real language, but
// can take hours for a large table of arbitrary features, and the keys have to keep working.
import cores
import tasks
import ./description { Description }

// Woken whenever the draft changes.
pub const changed = tasks.Notify.new()

pub port SharedDraft {
  // Makes these marks the ones to work on, and returns the best description of them so far.
  exchange(current: Description?) -> Description?
    claim result?.marked == current?.marked and result?.inventory == current?.inventory

  unfinished() readonly -> Description?
  is_wanted(description: Description) readonly -> Bool
  offer(take improved: Description)
}

// Holds the best description of the marks that the screen last had.
pub shared type Draft { best: Description? = none }

pub fn Draft.new() -> Draft { Draft {} }

pub Draft is SharedDraft {
  fn exchange(edit self, current: Description?) -> Description? {
    if @best?.marked != current?.marked or @best?.inventory != current?.inventory {
      @best = current
      changed.wake_all()
    }

    @best
  }

  fn unfinished(self) -> Description? {
    if @best is some(best) and not best.is_shortest { best } else { none }
  }

  fn is_wanted(self, description: Description) -> Bool { @best?.marked == description.marked }

  fn offer(edit self, take improved: Description) {
    if @is_wanted(improved) {
      @best = improved
      changed.wake_all()
    }
  }
}

// Runs until it's canceled. A search is dropped as soon as the marks change.
pub fn run() {
  while changed.wait_for_item(() => SharedDraft.unfinished()) is :ok(current) {
    (found, _) = tasks.race(
      () => cores.compute(() => improved(current)),
      () => changed.wait_until(() => not SharedDraft.is_wanted(current)),
    )

    if tasks.is_canceled() { return }
    if found is some(better) { SharedDraft.offer(better) }
  }
}

fn improved(take description: Description) -> Description {
  description.improve()
  description
}
