import random
import ./samples { frame_at, patch, scattered_frames, scattered_patches }

test "a patch lacks what the frames that contain it don't make up" {
  (plain, ridge, peak) = (patch(20, 0, 0), patch(20, 0, 30), patch(30, 0, 50))
  frames = [frame_at(0, 5, 100), frame_at(60, 5, 100)]
  expect find_thin([plain, ridge, peak], frames, 2)
    == [Thin { patch: ridge, lacks: 1 }, Thin { patch: peak, lacks: 2 }]
  expect find_thin([], frames, 2) == []
}

test "patches that can't be split are still counted" {
  expect find_thin(List.filled(40, patch(0, 0, 0)), [], 1).size == 40
}

test "agrees with trying every frame on every patch" (seed: u64) {
  var rng = random.new(seed)
  (patches, frames) = (scattered_patches(edit rng), scattered_frames(edit rng))
  needed = 1 + rng.below(12)
  expected = patches
    .map(each => Thin { patch: each, lacks: needed - frames.count(frame => each.is_in(frame)) })
    .filter(thin => thin.lacks > 0)

  expect in_order(find_thin(patches, frames, needed)) == in_order(expected)
}

fn in_order(cells: [Thin]) -> List<Thin> {
  cells.sorted_by(thin => (thin.patch.area.west, thin.patch.area.south, thin.patch.height))
}
