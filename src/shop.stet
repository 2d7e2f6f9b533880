// The parts that are for sale.
import ./contract { Credits }
import ./tug { Tug }

pub type Part = engine | tank
pub type Refusal = has_the_best | too_dear

// The tug with the next better part, and that part's price.
pub fn upgrade(tug: Tug, part: Part) -> (Tug, Credits)? {
  claim (result is none) == match part {
    :engine => tug.engine == :comet
    :tank => tug.tank == :reservoir
  }

  claim if result is some((better, price)) {
    match part {
      :engine => Int(better.engine) == Int(tug.engine) + 1
        and better.tank == tug.tank
        and price == better.engine.price
      :tank => Int(better.tank) == Int(tug.tank) + 1
        and better.engine == tug.engine
        and price == better.tank.price
    }
  }

  match part {
    :engine => tug.engine.next().map(engine => (Tug { ..tug, engine }, engine.price))
    :tank => tug.tank.next().map(tank => (Tug { ..tug, tank }, tank.price))
  }
}
