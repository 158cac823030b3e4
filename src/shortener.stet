// Shortens the current description on another thread. That takes a moment for a real language, but
// can take hours for a large table of arbitrary features, and the keys have to keep working.
import cores
import tasks
import ./description { Description }

// Woken whenever the draft changes.
pub const changed = tasks.Notify.new()

// Holds the best description of the marks that the screen last had.
pub type Draft { best: Description? = none }

pub shared port SharedDraft = Draft { exchange, unfinished, is_wanted, offer }

pub fn Draft.new() -> Draft { Draft {} }

// Makes these marks the ones to work on, and returns the best description of them so far.
pub fn Draft.exchange(edit self, current: Description?) -> Description? {
  claim result?.marked == current?.marked

  if @best?.marked != current?.marked {
    @best = current
    changed.wake_all()
  }

  @best
}

fn Draft.unfinished(self) -> Description? {
  if @best is some(best) and not best.is_shortest { best } else { none }
}

fn Draft.is_wanted(self, description: Description) -> Bool { @best?.marked == description.marked }

fn Draft.offer(edit self, take improved: Description) {
  if @is_wanted(improved) {
    @best = improved
    changed.wake_all()
  }
}

// Runs until it's canceled. A search is dropped as soon as the marks change.
pub fn run() {
  while changed.wait_for_item(() => SharedDraft.unfinished()) is :ok(current) {
    (found, _) = tasks.race(
      () => cores.compute(() => improved(current)),
      () => changed.wait_until(() => not SharedDraft.is_wanted(current)),
    )

    if tasks.is_canceled() { return }
    if found is some(better) { SharedDraft.offer(better) }
  }
}

fn improved(take description: Description) -> Description {
  description.improve()
  description
}
