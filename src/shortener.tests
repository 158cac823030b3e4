import ./sound_file

// The first description of h has three features, and the shortest has two.
const sample = "h\na wide top\nb wide top\nc top x\nd wide low\ne wide low\nf low y"

type SampleSound = Int where 0 <= it < 7
type Pause = Int where 0 <= it <= 2

with SharedDraft = Draft.new()

fn first_description(sound: SampleSound) -> Description {
  Description.new(Frozen.of(sound_file.parse(sample)), [sound])
}

test "a result for earlier marks is dropped" {
  _ = SharedDraft.exchange(first_description(0))
  _ = SharedDraft.exchange(first_description(1))
  SharedDraft.offer(improved(first_description(0)))
  expect SharedDraft.unfinished()?.marked == [1]
  expect SharedDraft.exchange(none) is none and SharedDraft.unfinished() is none
}

test "the marks may change at any point in a search" (steps: List<(SampleSound, Pause)>) {
  simulate(() => {
    _ = tasks.race(
      () => {
        for (sound, pause) in steps.first_items(8) {
          expect SharedDraft.exchange(first_description(sound))?.marked == [sound]
          _ = tasks.sleep(1ms * pause)
        }

        _ = SharedDraft.exchange(first_description(0))
        expect changed.wait_until(1m, () => SharedDraft.unfinished() is none)
      },
      () => run(),
    )
  })

  expect SharedDraft.exchange(first_description(0)) is some(best)
    and best.is_shortest
    and best.marked == [0]
    and best.choices.size == 2
}
