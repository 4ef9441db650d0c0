#!/bin/sh
# The driver can't guess a fact about the hardware, so a setup that leaves any out mustn't compile.
set -eu

mkdir -p tmp
program=tmp/setup.stet
trap 'rm -f $program' EXIT

# README.md's setup for a 23-bit fish converter, with a field on each line.
setup() {
  cat <<'END'
import seascale { Calibration, Channel, Scale }

fn main() {
  calibration = Calibration {
    period_us: 10_000,
    fish: Channel {
      offset: 41_300,
      delay_us: 12_500,
      low_rail: -4_194_304,
      high_rail: 4_194_303,
    },
    reference: Channel {
      offset: -18_250,
      delay_us: 47_000,
      low_rail: -8_388_608,
      high_rail: 8_388_607,
    },
    reference_rise: 2_500_000,
    test_grams: 20_000,
    test_rise: 1_600_000,
    platform_grams: 6000,
  }

  _ = Scale.new(calibration, "COD")
}
END
}

setup > $program
stet check $program

status=0

# Takes a sed command that deletes some of the setup.
expect_refused() {
  setup | sed "$1" > $program
  if report=$(stet check $program 2>&1) || ! echo "$report" | grep -q 'error: missing-field'; then
    echo "not refused for leaving out:" $(setup | diff - $program | sed -n 's/^<//p')
    status=1
  fi
}

expect_refused '/_rail/d'
for line in $(setup | sed -n '/: [-0-9_]*,$/='); do expect_refused "${line}d"; done
exit $status
