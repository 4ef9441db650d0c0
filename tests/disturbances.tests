// What acts on the cells besides the box, on the scale that README.md sets up.

import ./quay { stay }
import ./trials { Trial, cod }

test "a platform that was held up just before a box adds that to its uncertainty" {
  (held_grams, grams, uncertainty_grams) = each((-45, 25_045, 60), (0, 25_000, 15))
  var trial = Trial.new([stay(held_grams, 300, 499), stay(25_000, 500, 799)])
  trial.run_to(2999)
  expect trial.box_frames() == [585] and trial.miss_frames() == []
  expect trial.scale.logbook.boxes == [cod(grams, uncertainty_grams)]
}
