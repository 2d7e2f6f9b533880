// The tug's parts, and what a burn costs in fuel. Masses are in kg, and prices in credits.
import json { Json }

pub const hull_mass = 4000

// Far more than any tug or derelict weighs.
pub type Mass = Int where 0 <= it <= 1_000_000

// `exhaust` is the exhaust's speed, in the units of a burn's strength.
pub table Engine | title: Str | exhaust: Int | price: Int {
  kettle         | "Kettle"   | 28_000       | 0
  heron          | "Heron"    | 34_000       | 4000
  lancet         | "Lancet"   | 42_000       | 9000
  comet          | "Comet"    | 55_000       | 16_000
}

pub table Tank | title: Str  | capacity: Mass | empty_mass: Mass | price: Int {
  flask        | "Flask"     | 1400           | 0                | 0
  barrel       | "Barrel"    | 2200           | 150              | 2500
  cistern      | "Cistern"   | 3400           | 350              | 6000
  reservoir    | "Reservoir" | 5500           | 700              | 10_000
}

pub Engine is Json
pub Tank is Json

pub data Tug { engine: Engine = :kettle, tank: Tank = :flask }
pub Tug is Json

pub fn Tug.dry_mass(self) -> Mass { hull_mass + @tank.empty_mass }

pub fn Engine.next(self) -> Engine? { Engine.all.get(Int(self) + 1) }
pub fn Tank.next(self) -> Tank? { Tank.all.get(Int(self) + 1) }

// The fuel that it takes to change the speed of `mass`, which includes that fuel. This is the
// rocket equation, with a ratio of whole numbers in place of its exponential.
pub fn Engine.fuel_for(self, strength: Size, mass: Size) -> Size {
  // The least whole number of kg that's enough.
  claim (result - 1) * (2 * @exhaust + strength) < 2 * mass * strength
  claim result * (2 * @exhaust + strength) >= 2 * mass * strength
  claim if strength > 0 and mass > 0 { result > 0 }
  claim if strength == 0 { result == 0 }

  (2 * mass * strength).ceil_div(2 * @exhaust + strength)
}

// The other way around: the strongest burn that this much fuel pays for.
pub fn Engine.strength_from(self, fuel: Size, mass: Size) -> Size {
  require fuel < mass

  claim @fuel_for(result, mass) <= fuel
  claim @fuel_for(result + 1, mass) > fuel

  2 * @exhaust * fuel / (2 * mass - fuel)
}

pub proof fn towing_is_never_cheaper(engine: Engine, strength: Size, light: Size, heavy: Size) {
  require light <= heavy

  claim engine.fuel_for(strength, light) <= engine.fuel_for(strength, heavy)
}

pub proof fn a_dearer_engine_never_burns_more(
  cheap: Engine,
  dear: Engine,
  strength: Size,
  mass: Size,
) {
  require cheap.price <= dear.price

  claim dear.fuel_for(strength, mass) <= cheap.fuel_for(strength, mass)
}

test "fuel is within a percent of the rocket equation, for the burns that jobs take" {
  engine = each(Engine.all)
  strength = each(500, 2000, 8000)
  exact = 20_000.0 * (1.0 - (-F64(strength) / F64(engine.exhaust)).exp())
  expect F64(engine.fuel_for(strength, 20_000)).is_near(exact, exact / 100.0)
}

test "twice the mass takes twice the fuel" {
  expect Engine.kettle.fuel_for(4000, 6000) == 800
  expect Engine.kettle.fuel_for(4000, 12_000) == 1600
  expect Engine.kettle.strength_from(800, 6000) == 4000
}

test "each part leads to the next, up to the best" {
  expect Engine.kettle.next() == :heron and Engine.comet.next() is none
  expect Tank.flask.next() == :barrel and Tank.reservoir.next() is none
}
