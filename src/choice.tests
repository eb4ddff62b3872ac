import random
import ./frame { Frame }
import ./places { Step }
import ./plan { Photo }
import ./samples { frame_at, patch, scattered_frames, scattered_patches }

fn place(after: Size, step: Step, frame: Frame) -> Place {
  Place { after, step, photo: Photo { name: "{after}{step.letter}", line: 0, frame } }
}

// Flying east at 100 m, a frame reaches 25 m each way.
fn place_at(after: Size, step: Step, east: Int) -> Place {
  place(after, step, frame_at(east, 5, 100, heading: 90))
}

fn names(wests: [Int], lacks: Int, places: [Place]) -> Text {
  thin = wests.map(west => Thin { patch: patch(west, 0, 0), lacks })
  choose(thin, places).map(each => each.photo.name).join(" ")
}

test "the most cells come first, then halfway, and then the plan's order" {
  places = [place_at(0, :quarter, 5), place_at(0, :three_quarters, 25), place_at(1, :half, 45)]
  expect names([0, 20, 40], 1, places) == "0c"
  expect names([20], 1, places) == "1b"
  expect names([20], 2, places) == "0a 1b"
  expect names([10], 1, places) == "0a"
  expect names([], 1, places) == ""
}

test "cells that have been covered no longer count for a place" {
  // The second has three cells at first, and the third only two.
  places = [place_at(0, :half, 25), place_at(1, :half, 55), place_at(2, :half, 85)]
  expect names([0, 10, 30, 40, 70, 90], 1, places) == "0b 2b"
}

test "agrees with counting again for every choice" (seed: u64) {
  var rng = random.new(seed)
  thin = scattered_patches(edit rng).map(each => Thin { patch: each, lacks: 1 + rng.below(3) })

  // Each frame is used twice, to make ties.
  frames = scattered_frames(edit rng).repeat(2)
  places = List.filled_by(frames.size, i => place(i, Step.all[rng.below(3)], frames[i]))

  var unused = copy places, left = copy thin
  while unused.find_min_by(each => (-gain(each, left), each.step != :half, each.after)) is some(at)
      and gain(unused[at], left) > 0 {
    frame = unused.remove(at).photo.frame
    for edit cell in left { cell.lacks -= Int(cell.patch.is_in(frame)) }
    left.retain(cell => cell.lacks > 0)
  }

  expect choose(thin, places) == places.filter(each => not unused.has(each))
}

fn gain(candidate: Place, thin: [Thin]) -> Int {
  thin.count(cell => cell.patch.is_in(candidate.photo.frame))
}
