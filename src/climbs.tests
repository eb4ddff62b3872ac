import random
import ./samples { frame_at, patch, scattered_frames, scattered_patches, terrain_of }

test "the climb is the least that's enough, and may be 0 or the limit" {
  // The patch's far side is 30 m ahead, which is in the frame from 120 m up.
  (altitude, limit, expected) = each(
    (120, 100, some(0)),
    (119, 100, some(1)),
    (100, 20, some(20)),
    (100, 19, none),
    (119, 0, none),
  )
  frames = [frame_at(5, 0, altitude)]
  expect least(terrain_of([[0]]), [patch(0, 20, 0)], frames, 1, limit) == expected
}

test "a frame doesn't count until its camera is above the ground" {
  expect least(terrain_of([[0, 103]]), [patch(0, 0, 0)], [frame_at(15, 5, 100)], 1, 100) == 4
}

test "no climb goes above 1,000 km" {
  expect highest([frame_at(0, 0, 100), frame_at(0, 0, 999_993)], 100) == 7
  expect highest([frame_at(0, 0, 1_000_000)], 100) == 0
  expect highest([frame_at(0, 0, 100)], 100) == 100
}

test "agrees with trying every climb in turn" (seed: u64) {
  var rng = random.new(seed)
  terrain = terrain_of(List.filled_by(30, _ => List.filled_by(30, _ => rng.below(400))))
  patches = scattered_patches(edit rng).filter(each => each.height < 100 * meter)
  frames = scattered_frames(edit rng)
  (needed, limit) = (1 + rng.below(3), rng.below(300))

  expected = List.filled_by(limit + 1, climb => climb).find_where(climb => {
    usable = frames.map(frame => raised(frame, climb)).filter(frame => is_clear(frame, terrain))
    patches.all(each => usable.count(frame => each.is_in(frame)) >= needed)
  })

  expect least(terrain, patches, frames, needed, limit) == expected
}
