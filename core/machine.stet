// What a list of commands does to the gantry and the board. Only claims use this.

import ./frames { Command }
import ./geometry { Point, stays_clear }

pub spec data Machine {
  head: Point?,  // None until the first travel, since the head may start anywhere.
  is_raised: Bool,
  standing: List<Point>,
  holes: List<Point>,  // Those that these commands drilled, including any that they then filled.
  has_dragged: Bool,   // A travel at drilling height came within the radius of a standing peg.
  has_struck: Bool,    // It came down on a standing peg, or a new hole or peg overlapped one.
  has_missed: Bool,    // It was told to drill or set a peg while it was raised, or somewhere else.
  has_forced: Bool,    // It was told to set a peg where there was no hole.
}

// The machine after these commands, on a board where `standing` and `drilled` were there before.
pub spec fn after_all(
  commands: [Command],
  standing: [Point],
  drilled: [Point],
  radius: Int,
) -> Machine {
  claim result.standing == standing + pegs_set_by(commands)
  claim every hole: Point { result.holes.has(hole) == commands.has(:drill(hole)) }

  last = commands.last() else return Machine {
    head: none,
    is_raised: false,
    standing,
    holes: [],
    has_dragged: false,
    has_struck: false,
    has_missed: false,
    has_forced: false,
  }

  after_one(
    after_all(commands[..commands.size - 1], standing, drilled, radius),
    last,
    drilled,
    radius,
  )
}

// The pegs that these commands say to set, in order.
pub spec fn pegs_set_by(commands: [Command]) -> [Point] {
  claim every peg: Point { result.has(peg) == commands.has(:set_peg(peg)) }

  last = commands.last() else return []
  pegs_set_by(commands[..commands.size - 1]) + if last is :set_peg(peg) { [peg] } else { [] }
}

pub proof fn pegs_of_parts(first: [Command], second: [Command]) {
  claim pegs_set_by(first + second) == pegs_set_by(first) + pegs_set_by(second)
}

spec fn after_one(machine: Machine, command: Command, drilled: [Point], radius: Int) -> Machine {
  match command {
    :begin => machine
    :raise => Machine { ..machine, is_raised: true }
    :lower => Machine { ..pressing_down(machine, radius), is_raised: false }
    :travel(to) => Machine {
      ..machine,
      head: to,
      has_dragged: machine.has_dragged or not (machine.is_raised or is_clear(machine, to, radius)),
    }
    :drill(place) => Machine {
      ..working_at(machine, place, radius),
      holes: machine.holes + [place],
    }
    :set_peg(place) => Machine {
      ..working_at(machine, place, radius),
      standing: machine.standing + [place],
      has_forced: machine.has_forced or not (machine.holes.has(place) or drilled.has(place)),
    }
  }
}

spec fn is_clear(machine: Machine, to: Point, radius: Int) -> Bool {
  machine.head is some(from)
    and every peg in machine.standing { stays_clear(from, to, peg, radius) }
}

// The place is further than `radius` from the center of each peg.
pub spec fn is_vacant(place: Point, standing: [Point], radius: Int) -> Bool {
  every peg in standing {
    (place.x - peg.x) * (place.x - peg.x) + (place.y - peg.y) * (place.y - peg.y) > radius * radius
  }
}

// The place is at least two radii from the center of each peg.
pub spec fn fits_a_peg(place: Point, standing: [Point], radius: Int) -> Bool {
  every peg in standing {
    (place.x - peg.x) * (place.x - peg.x) + (place.y - peg.y) * (place.y - peg.y)
      >= 4 * radius * radius
  }
}

spec fn pressing_down(machine: Machine, radius: Int) -> Machine {
  is_safe = machine.head is some(place) and is_vacant(place, machine.standing, radius)
  Machine { ..machine, has_struck: machine.has_struck or not is_safe }
}

spec fn working_at(machine: Machine, place: Point, radius: Int) -> Machine {
  Machine {
    ..machine,
    has_struck: machine.has_struck or not fits_a_peg(place, machine.standing, radius),
    has_missed: machine.has_missed or machine.is_raised or machine.head != place,
  }
}

// How well the drill is kept wiped. A visit is any moment when the head is lowered at the brush.
pub spec data Wiping {
  head: Point?,
  is_raised: Bool,
  holes_since_visit: Int,
  longest_run: Int,  // The most holes that were ever drilled without a visit.
}

pub spec fn wiping_after(commands: [Command], brush: Point) -> Wiping {
  claim if result.head == brush and not result.is_raised { result.holes_since_visit == 0 }
  claim 0 <= result.holes_since_visit <= result.longest_run

  last = commands.last()
    else return Wiping { head: none, is_raised: false, holes_since_visit: 0, longest_run: 0 }

  earlier = wiping_after(commands[..commands.size - 1], brush)
  head = if last is :travel(to) { some(to) } else { earlier.head }
  is_raised = last is :raise or (earlier.is_raised and last is not :lower)
  run = earlier.holes_since_visit + Int(last is :drill(_))
  Wiping {
    head,
    is_raised,
    holes_since_visit: if head == brush and not is_raised { 0 } else { run },
    longest_run: max(earlier.longest_run, run),
  }
}
