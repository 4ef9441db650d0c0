// Saving the logbook as README.md does, and loading what was saved by earlier versions.

import bytes { Bytes }
import codec
import json { Json }
import seascale { CatchBox, Limits, Miss, Scale }
import ./quay { calibration }

data Saved is Json, Bytes { boxes: List<CatchBox> = [], misses: List<Miss> = [] }

fn scale_from(saved: Saved) -> Scale {
  Scale.new(calibration, "COD", saved: saved.boxes, saved_misses: saved.misses)
}

const boxes: List<CatchBox> = [
  CatchBox { species: "COD", grams: 25_000, uncertainty_grams: 15 },
  CatchBox { species: "HAD", grams: 18_000, uncertainty_grams: 12 },
]

// Those boxes, as they were written when a CatchBox had only its first three fields.
const old_json = `{"boxes":[{"species":"COD","grams":25000,"uncertainty_grams":15},{"species":"HAD","grams":18000,"uncertainty_grams":12}]}`
const old_hex = "81bec9a203c0159a6d4e7319a8610f43434f441950460c43484144"

test "boxes that were saved before there were corrections load, count and can be corrected" {
  old_bytes = codec.from_hex(old_hex) else panic("it's hex")
  saved = each(json.try_decode<Saved>(old_json), bytes.try_decode<Saved>(old_bytes))
    else panic("it should load")
  var scale = Scale.new(calibration, "COD", Limits {}, saved.boxes)
  expect scale.logbook.boxes == boxes and scale.logbook.misses == []
  expect scale.logbook.total("COD") == 25_000 and scale.logbook.total("HAD") == 18_000
  scale.change_species(2, "COD")
  expect scale.logbook.total("COD") == 43_000 and scale.logbook.boxes[1].first_species() == "HAD"
}

test "a logbook reads back with its corrections" {
  misses: List<Miss> = [
    Miss { species: "COD", reason: :interrupted },
    Miss { species: "HAD", reason: :not_ready, grams: 9000 },
  ]
  var scale = scale_from(Saved { boxes, misses })
  scale.void_box(1)
  scale.change_species(2, "POK")
  scale.close_miss(2)
  text = json.encode(Saved { boxes: scale.logbook.boxes, misses: scale.logbook.misses })
  expect scale_from(json.decode<Saved>(text)).logbook == scale.logbook
}

test "and with each box's tare" {
  saved = Saved { boxes: [CatchBox { ..boxes[0], tare_grams: each(0, 4500, 10_000_000) }] }
  loaded = each(
    json.try_decode<Saved>(json.encode(saved)),
    bytes.try_decode<Saved>(bytes.encode(saved)),
  ) else panic("it should load")
  expect scale_from(loaded).logbook.boxes == saved.boxes
}

// A corrected logbook, as it was written before a CatchBox had a tare.
const untared_json = `{"boxes":[{"species":"COD","grams":25000,"uncertainty_grams":15,"is_void":true},{"species":"POK","grams":18000,"uncertainty_grams":12,"is_void":false,"changed_from":"HAD"}],"misses":[{"species":"HAD","reason":"not_ready","grams":9000,"is_closed":false}]}`
const untared_hex = "822248bec9a104c0154e73baa6d6ac19282343484144c0827d00a2051d01c0159a6d4e73a1d3e019a8610f43434f4401434841441950460c43504f4b00"

test "boxes that were saved before there was a tare load with a tare of 0" {
  old_bytes = codec.from_hex(untared_hex) else panic("it's hex")
  saved = each(json.try_decode<Saved>(untared_json), bytes.try_decode<Saved>(old_bytes))
    else panic("it should load")
  expect scale_from(saved).logbook.boxes == [
    CatchBox { ..boxes[0], is_void: true, tare_grams: 0 },
    CatchBox { ..boxes[1], species: "POK", changed_from: "HAD", tare_grams: 0 },
  ]
  expect saved.misses == [Miss { species: "HAD", reason: :not_ready, grams: 9000 }]
}
