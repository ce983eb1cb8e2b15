// The fixed saves that tests share, and the one way in which they read a save.
import bytes
import codec
import json
import ./helpers { three_plateaus }
import ./plateaus { Budget, Summary }

pub type Form = as_bytes | as_json

// The summary that's saved here, or none if it's refused.
pub fn try_read_save(saved: [u8], form: Form) -> Summary? {
  match form {
    :as_bytes => bytes.try_decode<Summary>(saved)
    :as_json => json.try_decode<Summary>(try saved.utf8())
  }
}

pub fn read_save(saved: [u8], form: Form) -> Summary {
  try_read_save(saved, form) else panic("the save should be accepted")
}

pub fn read_back(summary: Summary, form: Form) -> Summary {
  match form {
    :as_bytes => read_save(bytes.encode(summary), form)
    :as_json => read_save(json.encode(summary), form)
  }
}

pub fn from_hex(hex: Str) -> List<u8> { codec.from_hex(hex) else panic("it should be hex") }

// What some version wrote for these readings. Devices may hold such bytes, so never change them to
// make a test pass.
pub data Sample { budget: Budget, readings: List<Int>, hex: Text, json: Text }

pub fn read_sample(sample: Sample, form: Form) -> Summary {
  match form {
    :as_bytes => read_save(from_hex(sample.hex), form)
    :as_json => read_save(sample.json, form)
  }
}

pub const samples_without_totals: List<Sample> = [
  Sample { budget: 3, readings: [], hex: "82ee8132996003", json: `{"budget":3,"segments":[]}` },
  Sample {
    budget: 3,
    readings: three_plateaus,
    hex: "82ee813299a304241fd025f4612084041400160718500418520913071503",
    json: `{"budget":3,"segments":[{"start":0,"end":4,"low":20,"high":22},`
      + `{"start":4,"end":7,"low":80,"high":82},{"start":7,"end":9,"low":19,"high":21}]}`,
  },
  Sample {
    budget: 3,
    readings: [20, 22, 21, 20, 80, 82, 81, -19, -21],
    hex: "82ee813299a304241fd025f4612084041400160718500418520934073203",
    json: `{"budget":3,"segments":[{"start":0,"end":4,"low":20,"high":22},`
      + `{"start":4,"end":7,"low":80,"high":82},{"start":7,"end":9,"low":-21,"high":-19}]}`,
  },
  Sample {
    budget: 300,
    readings: [Int.min_value(), Int.max_value()],
    hex: "82ee813299a204241fd025f4612084013fffffffffffffff7f003fffffffffffffff7f"
      + "021fffffffffffffff7f011fffffffffffffff7f192c01",
    json: `{"budget":300,"segments":[`
      + `{"start":0,"end":1,"low":-9223372036854775808,"high":-9223372036854775808},`
      + `{"start":1,"end":2,"low":9223372036854775807,"high":9223372036854775807}]}`,
  },
]

pub const samples_with_totals: List<Sample> = [
  Sample { budget: 3, readings: [], hex: "82ee8132996003", json: `{"budget":3,"segments":[]}` },
  Sample {
    budget: 3,
    readings: three_plateaus,
    hex: "82ee813299a305241fc224d025f46120840418531400160718f3185004185209182813071503",
    json: `{"budget":3,"segments":[{"start":0,"end":4,"low":20,"high":22,"recorded_total":"83"},`
      + `{"start":4,"end":7,"low":80,"high":82,"recorded_total":"243"},`
      + `{"start":7,"end":9,"low":19,"high":21,"recorded_total":"40"}]}`,
  },
  Sample {
    budget: 1,
    readings: [Int.min_value(), -1, 0],
    hex: "82ee813299a105241fc224d025f46120840362201fffffffffffffff7f3fffffffffffffff7f000001",
    json: `{"budget":1,"segments":[{"start":0,"end":3,"low":-9223372036854775808,"high":0,`
      + `"recorded_total":"-9223372036854775809"}]}`,
  },
]

pub const samples: List<Sample> = samples_without_totals + samples_with_totals

// Reads what the first version saved for `three_plateaus`.
pub fn old_three_plateaus(form: Form) -> Summary { read_sample(samples_without_totals[1], form) }
