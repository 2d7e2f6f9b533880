// A job that the tests share, and a way to do it that was worked out by hand.
import ./career { Books, Career }
import ./contract { Contract, Pay }
import ./craft { Burn }
import ./job { Derelict, Job }
import ./sky { Orbit }
import ./tug { Tug }

// A Hohmann transfer that leaves at minute 60 meets this derelict at minute 499.
pub fn sample_job() -> Job {
  orbit = Orbit { body: :ondra, radius: 10_000, low_angle: 225, low_time: 499 }
  Job {
    start: 0,
    deadline: 3000,
    tug: Tug {},
    fuel: 1400,
    derelicts: [Derelict { name: "Relay 7", mass: 1000, orbit }],
  }
}

pub fn sample_route() -> Map<Int, Burn> {
  Map.of_pairs([
    (60, Burn { forward: 1695 }),
    (499, Burn { forward: 1422 }),
    (619, Burn { forward: -1422 }),
    (1058, Burn { forward: -1695 }),
  ])
}

// This one falls to the planet.
pub fn crashing_plan() -> Map<Int, Burn> { Map.of_pairs([(60, Burn { forward: -5000 })]) }

// A new career that has just signed for the sample job.
pub fn sample_career() -> Career {
  var career = Career.new(Books { seed: 1 })
  pay = Pay { fee: 3000, bonus: 700 }
  career.sign(Contract.certify(sample_job(), sample_route(), pay) else panic("it can be done"))
  career
}
