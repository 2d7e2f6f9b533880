// Makes up jobs, has the pilot find routes for them, and offers the ones that this tug can do.
import random { Rng }
import ./contract { Contract, Credits, Pay }
import ./flight { Plan }
import ./job { Derelict, Job }
import ./pilot { NoRoute, Pilot }
import ./sky { Body, Orbit, Time, planet, yard }
import ./tug { Tug }

const max_offers = 5

// A job is made up afresh this many times, if moons keep getting in the way of its route.
const tries = 4

const credits_per_tonne = 500

// `experience` is how many deliveries it takes to be asked. `margin` is how much more fuel the
// budget has than the thirstier route needs, in percent. The pilot is thriftier than a person at
// entering a moon's sphere, so those jobs get more.
pub table Kind    | title: Str             | experience: Int | margin: Int | fee: Credits | bonus: Credits {
  high_orbit      | "Above the Yard"       | 0               | 40          | 2400         | 0
  low_orbit       | "Below the Yard"       | 0               | 30          | 2900         | 0
  stray           | "Lopsided orbit"       | 1               | 30          | 3400         | 0
  pell            | "Around Pell"          | 2               | 40          | 5500         | 0
  pair            | "Two in one trip"      | 2               | 25          | 6000         | 0
  pell_slingshot  | "Slingshot past Pell"  | 4               | 15          | 6000         | 4000
  brume           | "Around Brume"         | 4               | 30          | 9000         | 0
  brume_slingshot | "Slingshot past Brume" | 6               | 12          | 9000         | 6000
  tarn_pair       | "Two around Tarn"      | 7               | 25          | 16_000       | 0
  sweep           | "Three, out to Brume"  | 8               | 20          | 21_000       | 0
}

// A derelict, before the details are drawn. Each pair is a range: of km from the body, of percent,
// and of kg.
data Sketch {
  body: Body = planet,
  radius: (Int, Int),
  eccentricity: (Int, Int) = (0, 0),
  mass: (Int, Int),
  slingshot: Body? = none,
}

// The derelicts, in the order that the pilot visits them.
fn Kind.sketches(self) -> List<Sketch> {
  match self {
    :high_orbit => [Sketch { radius: (6800, 8400), mass: (800, 1800) }]
    :low_orbit => [Sketch { radius: (3400, 3900), mass: (1000, 2000) }]
    :stray => [Sketch { radius: (7000, 8600), eccentricity: (12, 25), mass: (1200, 2600) }]
    :pell => [Sketch { body: :pell, radius: (600, 850), mass: (1500, 3500) }]
    :pair => [
      Sketch { radius: (9200, 10_400), eccentricity: (0, 6), mass: (1000, 2200) },
      Sketch { radius: (6500, 7200), mass: (1000, 2200) },
    ]
    :pell_slingshot => [Sketch { radius: (18_000, 20_500), mass: (2000, 4000), slingshot: :pell }]
    :brume => [
      Sketch { body: :brume, radius: (1100, 2200), eccentricity: (0, 8), mass: (3000, 6000) },
    ]
    :brume_slingshot => [Sketch { radius: (41_000, 46_000), mass: (4000, 7000), slingshot: :brume }]
    :tarn_pair => [
      Sketch { body: :tarn, radius: (900, 1300), mass: (2500, 4500) },
      Sketch { body: :tarn, radius: (2000, 2600), mass: (2500, 4500) },
    ]
    :sweep => [
      Sketch { body: :brume, radius: (1000, 1400), mass: (3000, 5000) },
      Sketch { body: :brume, radius: (2200, 2800), mass: (3000, 5000) },
      Sketch { radius: (3600, 4000), mass: (2000, 4000) },
    ]
  }
}

const names: List<Text> = [
  "Anvil", "Beacon", "Cantor", "Dowser", "Ember", "Ferry", "Gannet", "Herald", "Ibis", "Juniper",
  "Kestrel", "Lantern", "Magpie", "Nomad", "Osprey", "Pilgrim", "Quill", "Rook", "Sexton", "Tinker",
]

// A job and its routes, before they've been tried with any tug. If there's a flyby, `route` makes
// it and `direct` doesn't. `minutes` is how long the slower of them takes.
data Lead {
  derelicts: List<Derelict>,
  flyby: Body?,
  route: Plan,
  direct: Plan? = none,
  minutes: Int,
}

fn draw(edit rng: Rng, range: (Int, Int)) -> Int { rng.between(range.0, range.1) }

fn Sketch.orbit(self, start: Time, edit rng: Rng) -> Orbit {
  Orbit {
    body: @body,
    radius: draw(edit rng, @radius),
    eccentricity: draw(edit rng, @eccentricity),
    low_angle: rng.below(360),
    low_time: Time.of(start + rng.below(10_000)) else fail NoRoute {},
  }
}

fn scout(kind: Kind, start: Time, edit rng: Rng) -> Lead {
  var scout = Pilot.new(start), derelicts = List<Derelict>(), flyby: Body? = none
  sketches = kind.sketches()
  for index, name in rng.sample(names, sketches.size) {
    sketch = sketches[index]
    var orbit = sketch.orbit(start, edit rng)
    if sketch.slingshot is some(moon) {
      (orbit, flyby) = (scout.slingshot(moon, F64(orbit.radius)), moon)
    } else {
      scout.go_to(orbit)
    }

    // Otherwise a moon would have pulled the derelict off this orbit long ago.
    if not orbit.is_stable() { fail NoRoute {} }
    mass = draw(edit rng, sketch.mass).round_up(100)
    derelicts.push(Derelict { name: "{name} {rng.between(2, 19)}", mass, orbit })
  }

  scout.go_to(yard)
  Lead { derelicts, flyby, route: scout.plan, minutes: scout.minutes_flown() }
}

fn Lead.with_direct_route(self, start: Time) -> Lead {
  moon = @flyby else return self
  var pilot = Pilot.new(start, avoided: moon)
  for derelict in @derelicts { pilot.cross_when_clear(derelict.orbit) }
  pilot.cross_when_clear(yard)
  Lead { ..self, direct: pilot.plan, minutes: max(@minutes, pilot.minutes_flown()) }
}

fn find_lead(kind: Kind, start: Time, edit rng: Rng) -> Lead? {
  for _ in 0..tries {
    lead = scout(kind, start, edit rng) catch NoRoute {} { continue }
    return lead.with_direct_route(start) catch NoRoute {} { return none }
  }

  none
}

// Sets the terms, from what the routes take with this tug. It's none if the tug isn't up to it.
fn Lead.offer(self, kind: Kind, start: Time, tug: Tug) -> Offer? {
  deadline = (@minutes * 3 / 2 + 12 * 60).round_up(60)
  draft = Job { start, deadline, tug, fuel: 0, derelicts: @derelicts, flyby: @flyby }
  var needed = try contract.least_fuel(draft, @route)
  if @direct is some(direct) {
    needed = max(needed, try contract.least_fuel(Job { ..draft, flyby: none }, direct))
  }

  fuel = (needed * (100 + kind.margin) / 100).round_up(10)
  fee = kind.fee + @derelicts.sum(derelict => derelict.mass) * credits_per_tonne / 1000
  certified = try Contract.certify(Job { ..draft, fuel }, @route, Pay { fee, bonus: kind.bonus })
  if @flyby is not none and not contract.is_done_without_flyby(certified.job, try @direct) {
    return none
  }

  Offer { kind, contract: certified }
}

pub type Offer { pub readonly kind: Kind, pub readonly contract: Contract }
  // A flyby is optional. This isn't claimed of every contract, since an old save's may need one.
  claim if @contract.job.flyby is not none {
    any route: Plan { contract.is_done_without_flyby(@contract.job, route) }
  }

// `out_of_reach` has the kinds of job that a better tug would be offered.
pub data Board { offers: List<Offer> = [], out_of_reach: List<Kind> = [] }

// The hardest jobs that this tug can do, easiest first. The tug doesn't affect which derelicts
// there are, so buying a part doesn't shuffle the board.
pub fn post(seed: Int, start: Time, deliveries: Int, tug: Tug) -> Board {
  claim every offer in result.offers {
    offer.contract.job.tug == tug and offer.contract.job.start == start
  }

  claim result.offers.size <= max_offers
  claim every offer in result.offers { offer.kind.experience <= deliveries }

  var board = Board {}
  for index, kind in reverse Kind.all {
    if kind.experience > deliveries or board.offers.size == max_offers { continue }
    var rng = random.stream(seed, start * Kind.all.size + index)
    lead = find_lead(kind, start, edit rng) else continue
    if lead.offer(kind, start, tug) is some(offer) {
      board.offers.insert(0, offer)
    } else {
      board.out_of_reach.insert(0, kind)
    }
  }

  board
}
