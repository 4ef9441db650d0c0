// Holds back the quicker converter's stream, so that both readings of a pair are of the same
// moment.
//
// The delays seldom differ by a whole number of frames, so the quicker stream is interpolated. That
// takes a cubic, since a straight line would flatten an engine's vibration in one stream and not in
// the other, and then it wouldn't divide out. The cubic needs a reading on each side of the two
// that it's between, so the slower stream waits one frame too.

import ./hardware { Calibration, Frame, SetupError }
import ./ideal
import ./units { Counts }

const history_size = 256
const taps = 4

// Fractions of a frame, and the cubic's weights, are in units of 1 / `one`.
const one = 1 << 16

type Fraction = Int where 0 <= it < one
type Weight = Int where -one <= it <= one
type Lag = Int where 0 <= it <= history_size - taps

// A cubic can overshoot the readings that it passes through.
pub type AlignedCounts = Int where -(1 << 26) <= it <= 1 << 26

// What the two cells felt at one moment.
pub data Pair { fish: AlignedCounts, reference: AlignedCounts }

pub type Aligner {
  fish_is_quicker: Bool,
  // The whole frames in the difference between the delays. The weights make up the rest.
  lag: Lag,
  weights: Weights,
  quick_history: [Counts; history_size] = [0; history_size],
  newest: u8 = 0,
  last_slow: Counts = 0,
  // How many frames have come since the last restart, up to as many as a pair takes.
  fresh: Size = 0,
  pub readonly calibration: ProofOnly<Calibration>,
  // All the frames since the last restart.
  pub readonly frames: ProofOnly<List<Frame>> = proof_only([]),
}
  claim @fish_is_quicker == (@calibration.fish.delay_us <= @calibration.reference.delay_us)
  claim @lag + taps - 1 == ideal.warm_up(@calibration)
  claim @weights.are_for(ideal.lead(@calibration) % one)
  claim @fresh == min(@frames.size, @lag + taps - 1)
  claim every ago in 0..min(@frames.size, history_size) {
    frame = @frames[@frames.size - 1 - ago]
    @quick_history[(@newest - ago).floor_mod(history_size)]
      == if @fish_is_quicker { frame.fish } else { frame.reference }
  }
  claim if @frames.last() is some(frame) {
    @last_slow == if @fish_is_quicker { frame.reference } else { frame.fish }
  }

// Lagrange's weights for the readings around a point. The reading that's just newer than the point
// has whatever makes them add up to one, so a constant passes through exactly.
type Weights { newer: Weight, older: Weight, oldest: Weight }

spec fn Weights.are_for(self, t: Int) -> Bool {
  @newer == ideal.weight_of_d(t)
    and @older == ideal.weight_of_b(t)
    and @oldest == ideal.weight_of_a(t)
}

fn Weights.new(t: Fraction) -> Weights {
  Weights {
    newer: -t * (one - t) * (2 * one - t) / (6 * one * one),
    older: (one + t) * t * (2 * one - t) / (2 * one * one),
    oldest: -(one + t) * t * (one - t) / (6 * one * one),
  }
}

pub fn Aligner.new(calibration: Calibration) -> Aligner {
  claim succeeds == (ideal.lead(calibration) < 253 * one)
  claim if succeeds { result.calibration == calibration and result.frames == [] }

  difference = calibration.reference.delay_us - calibration.fish.delay_us
  frames = difference.abs() * one / calibration.period_us
  lag = Lag.of(frames / one) else fail SetupError.delays_too_far_apart
  Aligner {
    fish_is_quicker: difference >= 0,
    lag,
    weights: Weights.new(frames % one),
    calibration: proof_only(calibration),
  }
}

// Returns none until enough frames have come to make a pair.
pub fn Aligner.push(edit self, frame: Frame) -> Pair? {
  spec at = old @frames.size

  claim @frames == old @frames + [frame] and @calibration == old @calibration
  claim (result is not none) == (at >= ideal.warm_up(@calibration))
  claim if result is some(pair) {
    pair.fish == ideal.fish_at(@calibration, @frames, at)
      and pair.reference == ideal.reference_at(@calibration, @frames, at)
  }

  @frames = proof_only(@frames + [frame])
  slow = @last_slow
  @newest = @newest +% 1
  @quick_history[@newest] = if @fish_is_quicker { frame.fish } else { frame.reference }
  @last_slow = if @fish_is_quicker { frame.reference } else { frame.fish }
  if @fresh < @lag + taps - 1 {
    @fresh += 1
    return none
  }

  quick = @interpolate()
  if @fish_is_quicker {
    Pair { fish: quick, reference: slow }
  } else {
    Pair { fish: slow, reference: quick }
  }
}

// Disowns the frames so far, so that no later pair is made from them.
pub fn Aligner.restart(edit self) {
  @fresh = 0
  @frames = proof_only([])
}

fn Aligner.interpolate(self) -> AlignedCounts {
  at = @newest -% u8(@lag)
  base = @quick_history[at -% 1]
  correction = @weights.newer * (@quick_history[at] - base)
    + @weights.older * (@quick_history[at -% 2] - base)
    + @weights.oldest * (@quick_history[at -% 3] - base)
  base + ((correction + one / 2) >> 16)
}
