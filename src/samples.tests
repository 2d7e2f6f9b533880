// Jobs that the tests share, and ways to do them that were worked out by hand.
import ./board { Kind }
import ./books { Books }
import ./career { Career }
import ./contract { Contract, Pay }
import ./craft { Burn }
import ./job { Derelict, Job }
import ./sky { Orbit }
import ./tug { Tug }

// A Hohmann transfer that leaves at minute 60 meets this derelict at minute 499.
pub fn sample_job() -> Job {
  orbit = Orbit { body: :ondra, radius: 10_000, low_angle: 225, low_time: 499 }
  Job {
    start: 0,
    deadline: 3000,
    tug: Tug {},
    fuel: 1400,
    derelicts: [Derelict { name: "Relay 7", mass: 1000, orbit }],
  }
}

pub fn sample_route() -> Map<Int, Burn> {
  Map.of_pairs([
    (60, Burn { forward: 1695 }),
    (499, Burn { forward: 1422 }),
    (619, Burn { forward: -1422 }),
    (1058, Burn { forward: -1695 }),
  ])
}

// This one falls to the planet.
pub fn crashing_plan() -> Map<Int, Burn> { Map.of_pairs([(60, Burn { forward: -5000 })]) }

// A new career that has just signed for the sample job.
pub fn sample_career() -> Career {
  var career = Career.new(Books { seed: 1 })
  pay = Pay { fee: 3000, bonus: 700 }
  career.sign(Contract.certify(sample_job(), sample_route(), pay) else panic("it can be done"))
  career
}

// That career, once it has flown this plan for so long and settled up.
pub fn settled_career(plan: Map<Int, Burn>, minutes: Size) -> Career {
  var career = sample_career()
  career.replan(plan)
  career.fly(minutes)
  career.settle()
  career
}

// A career whose board has Sexton 6, the slingshot past Pell.
pub const sexton_books = Books {
  seed: 1,
  deliveries: 6,
  tug: Tug { engine: :lancet, tank: :cistern },
}

// This one has only just earned that job, and still has its first engine.
pub const first_slingshot_books = Books { seed: 1, deliveries: 4, tug: Tug { tank: :cistern } }

// Such a career, when it has just signed for Sexton 6.
pub fn sexton_career(books: Books = sexton_books) -> Career {
  var career = Career.new(books)
  offer = career.board().offers.first_where(each => each.kind == Kind.pell_slingshot)
    else panic("it isn't offered")
  career.sign(offer.contract)
  career
}

// Straight out to Sexton 6, and straight home.
pub fn sexton_direct() -> Map<Int, Burn> {
  Map.of_pairs([
    (51, Burn { forward: 2811 }),
    (926, Burn { forward: 1986 }),
    (1114, Burn { forward: -1986 }),
    (1989, Burn { forward: -2811 }),
  ])
}

// Out to Sexton 6 by way of Pell, and straight home.
pub fn sexton_slingshot() -> Map<Int, Burn> {
  Map.of_pairs([
    (542, Burn { forward: 2181 }),
    (2018, Burn { forward: 660, outward: 1 }),
    (2221, Burn { forward: -1986, outward: 6 }),
    (3097, Burn { forward: -2809, outward: 2 }),
  ])
}
