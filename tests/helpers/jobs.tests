// The places and jobs that the tests share.

import ../../peg_gantry { Brush, Command, HolesPerVisit, Job, Point, Radius }

pub fn at(x: u16, y: u16) -> Point { Point { x, y } }

pub const radius: Radius = 15
pub const left = at(100, 100)
pub const middle = at(500, 100)
pub const right = at(900, 100)

pub const one_peg = Job { pegs: [left], peg_radius: radius }
pub const two_pegs = Job { pegs: [left, right], peg_radius: radius }
pub const three_pegs = Job { pegs: [left, middle, right], peg_radius: radius }

// The way from the first hole to the second is across a peg.
pub const across_a_peg = Job { ..two_pegs, standing: [middle] }

pub const four_across_a_peg = Job {
  ..across_a_peg,
  pegs: [left, right, at(1300, 100), at(1700, 100)],
}

pub type Percent = Int where 0 <= it <= 100

pub const brush_place = at(0, 500)

pub type FewHoles = Int where 1 <= it <= 4

pub fn with_brush(job: Job, holes_per_visit: HolesPerVisit, place: Point = brush_place) -> Job {
  Job { ..job, brush: Brush { place, holes_per_visit } }
}

pub fn lifting_to(place: Point) -> List<Command> { [:raise, :travel(place), :lower] }

// A column or a row of a grid on which neighboring pegs touch.
pub type Cell = u16 where it < 8

pub fn on_grid(column: Cell, row: Cell) -> Point { at(column * 2 * radius, row * 2 * radius) }

// Pegs on a grid that's so tight that many travels graze one, and some of them standing already.
pub fn crowded_job(cells: [(Cell, Cell, Bool)]) -> Job {
  var job = Job { pegs: [], peg_radius: radius }
  for (column, row, is_standing) in cells {
    peg = on_grid(column, row)
    if job.pegs.has(peg) or job.standing.has(peg) { continue }
    if is_standing { job.standing.push(peg) } else { job.pegs.push(peg) }
  }

  job
}
