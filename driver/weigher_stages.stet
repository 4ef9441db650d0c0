// The three stages of `Weigher.push`, which are `read`, `settle` and `follow_load`. Each proves its
// own share of that function's claims, since to prove them all at once takes a longer search than
// `stet add` makes.

part of weigher

// Takes a frame into the window, and sets the status that holds unless the platform has settled.
fn Weigher.read(edit self, frame: Frame) {
  claim identical(self, Weigher {
    ..old self,
    status: @status,
    sensor: @sensor,
    window: @window,
    zero: @zero,
  })

  claim @zero.is_older_by(old @zero, 1) and @sensor.calibration == old @sensor.calibration
  claim @status is :moving | :saturated | :frozen | :unreadable
  claim @has_read(old self, frame)
  claim if @status is not :moving { @window.fresh == 0 }

  @zero.count_frames(1)
  sample = @sensor.push(frame)

  // A restart leaves `is_ready` alone. A slam neither makes a recorded box new, nor loses one
  // that's landing.
  if sample is :mass(mass) { @window.push(mass) } else { @window.restart() }
  @status = match sample {
    :mass(_) | :filling => :moving
    :saturated => :saturated
    :frozen => :frozen
    :unreadable => :unreadable
  }
}

// Acts on the verdict on a window that has settled.
fn Weigher.settle(edit self) -> Weighing? {
  proved require @has_settled()

  spec before = old self

  claim identical(self, Weigher {
    ..before,
    status: @status,
    is_ready: @is_ready,
    zero: @zero,
    leftover: @leftover,
  })

  claim (result is not none)
    == (before.is_ready and before.net() >= before.limits.min_box_grams * 1000)
  claim if result is some(box) { @is_weight(box) }
  claim @status is :empty | :occupied | :underweight and @has_judged(before, result is not none)
  claim if @shows_bare_platform(before.zero.level) {
    @zero.has_tracked(before.zero, @window)
  } else {
    @zero == before.zero
  }

  claim @remembers_boxes(before, result is not none)

  mass = @window.mean()
  load = @zero.load_at(mass, @tare_grams)
  verdict = judge(load, @is_ready, @window, @zero, @tare_grams)
  @status = status_under(load)
  @is_ready = verdict.leaves_ready
  if @status is :empty { @leftover.note_empty(mass - @zero.level, @limits) }
  if verdict.informs_zero { @zero.track(@window) }
  if verdict is not :new_box { return none }
  @leftover.note_box(@tare_grams)
  @weighing()
}

table status_under(load: Load) -> Status {
  :nothing or :empty_tub   => :empty
  :less_than_a_box or :box => :occupied
  :underweight             => :underweight
}

fn Weigher.weighing(self) -> Weighing {
  proved require @net() >= 0

  claim @is_weight(result)

  mass = @window.mean()
  Weighing {
    grams: nearest_gram(@zero.net(mass, @tare_grams)),
    uncertainty_grams: @uncertainty(mass - @zero.level).ceil_div(1000),
    tare_grams: @tare_grams,
  }
}

// Tells the watch what was made of the latest frame.
fn Weigher.follow_load(edit self, frame: Frame, is_recorded: Bool) {
  proved require @sensor.has_mass() == (@window.fresh > 0)
  proved require if @sensor.calibration.is_saturated(frame) { @window.fresh == 0 }
  proved require if @has_settled_box() { @status is :occupied }
  proved require if @status is :empty | :occupied { @has_settled() }

  claim identical(self, Weigher { ..old self, watch: @watch, missed: @missed })
  claim @has_followed_load(old self, frame, is_recorded)

  sight = Sight {
    heft: @heft_of(frame),
    remains: @remains(),
    is_interrupted: @status is :saturated | :frozen | :unreadable,
    is_ready: @is_ready,
    is_settled_empty: @status is :empty,
    is_recorded,
    grams: @settled_box_grams(),
  }

  @missed = @watch.push(sight, @limits)
}

fn nearest_gram(milligrams: Int) -> Int { (milligrams + 500) / 1000 }

// Only a miss needs this, so it isn't worked out again at each frame under a recorded box.
fn Weigher.settled_box_grams(self) -> Size? {
  if @status is not :occupied or @watch.load is :recorded { return none }
  mass = @window.mean()
  if @zero.load_at(mass, @tare_grams) is not :box { return none }
  nearest_gram(@zero.net(mass, @tare_grams))
}

fn Weigher.heft_of(self, frame: Frame) -> Heft {
  // A hidden box can take the cell to its rail too, and then there's no mass to know it by.
  is_at_rail = frame.fish >= @sensor.calibration.fish.high_rail
  if is_at_rail and @watch.hidden.passed_for_lifted is none { return :heavy }
  mass = @window.latest() else return :neither
  if @zero.net(mass, @tare_grams) >= @limits.min_box_grams * 1000 { return :heavy }
  if @limits.is_light(mass - @zero.level, @tare_grams) { :light } else { :neither }
}

fn Weigher.remains(self) -> Remains {
  mass = @window.latest() else return :unseen
  @leftover.remains_in(mass - @zero.level, @limits)
}

// In milligrams. The calibration's share is of the whole load, since the cell carries the tub too.
fn Weigher.uncertainty(self, gross: Int) -> Int {
  require 0 <= gross <= 2 * max_milligrams

  calibration = (gross * @limits.calibration_ppm).ceil_div(1_000_000)
  rounding = 500
  @zero.unrest_of(@window) + @zero.uncertainty() + calibration + rounding
}
