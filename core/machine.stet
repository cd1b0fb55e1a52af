// What a list of commands does to the gantry and the board. Only claims use this.

import ./frames { Command }
import ./geometry { Point, stays_clear }

pub spec data Machine {
  head: Point?,  // None until the first travel, since the head may start anywhere.
  is_raised: Bool,
  standing: List<Point>,
  has_dragged: Bool,  // A travel at drilling height came within the radius of a standing peg.
  has_missed: Bool,   // It was told to drill or set a peg while it was raised, or somewhere else.
}

// The machine after these commands, on a board where `standing` were there before.
pub spec fn after_all(commands: [Command], standing: [Point], radius: Int) -> Machine {
  last = commands.last() else return Machine {
    head: none,
    is_raised: false,
    standing,
    has_dragged: false,
    has_missed: false,
  }

  after_one(after_all(commands[..commands.size - 1], standing, radius), last, radius)
}

spec fn after_one(machine: Machine, command: Command, radius: Int) -> Machine {
  match command {
    :begin => machine
    :raise => Machine { ..machine, is_raised: true }
    :lower => Machine { ..machine, is_raised: false }
    :travel(to) => Machine {
      ..machine,
      head: to,
      has_dragged: machine.has_dragged or not (machine.is_raised or is_clear(machine, to, radius)),
    }
    :drill(place) => working_at(machine, place)
    :set_peg(place) => Machine {
      ..working_at(machine, place),
      standing: machine.standing + [place],
    }
  }
}

spec fn is_clear(machine: Machine, to: Point, radius: Int) -> Bool {
  machine.head is some(from)
    and every peg in machine.standing { stays_clear(from, to, peg, radius) }
}

spec fn working_at(machine: Machine, place: Point) -> Machine {
  Machine {
    ..machine,
    has_missed: machine.has_missed or machine.is_raised or machine.head != place,
  }
}
