// Turns a job into the commands that carry it out.

part proofs/planning

import ./frames { Command }
import ./geometry { Point, Radius, distance_squared, passes_within, pegs_overlap }
import ./machine { Machine, after_all, fits_a_peg }
import ./route

pub data Job {
  pegs: List<Point>,  // Where to set pegs, in any order.
  peg_radius: Radius,
  standing: List<Point> = [],  // The pegs that are in the board already.
  drilled: List<Point> = [],   // The places that have a hole already, which isn't drilled again.
  brush: Brush? = none,
}

// A brush that's fixed to the bed, where the head goes to wipe the dust off the drill.
pub data Brush { place: Point, holes_per_visit: HolesPerVisit }

pub type HolesPerVisit = Int where it >= 1

// `peg` is one of the job's pegs, and `other` is another of them or one that's standing.
pub data Overlap { peg: Point, other: Point }

pub Overlap is Shown {
  fn text(self) -> Text { "the peg at {@peg} would overlap the one at {@other}" }
}

// The job has to visit its brush, but the head can't come down there without striking `peg`.
pub data BlockedBrush { brush: Point, peg: Point }

pub BlockedBrush is Shown {
  fn text(self) -> Text { "the peg at {@peg} blocks the brush at {@brush}" }
}

// Returns the commands for a job, without sending them. They drill every hole that's missing, with
// any visits to the brush between those, and then set the pegs on the way back.
pub fn Job.plan(self) -> List<Command> fails Overlap | BlockedBrush {
  spec machine = after_all(result, @standing, @drilled, @peg_radius)

  // A travel at drilling height never passes within a peg's radius of a standing peg.
  claim if succeeds { not machine.has_dragged }

  // The head never comes down within a peg's radius of a standing peg, and never drills or sets a
  // peg less than two radii from one.
  claim if succeeds { not machine.has_struck }

  // Each peg that has no hole yet gets exactly one, before it's set, and no other hole is drilled.
  claim if succeeds {
    is_permutation(machine.holes, @pegs.filter(peg => not @drilled.has(peg)))
      and not machine.has_forced
  }

  // The head is left raised, so that the board can be taken out.
  claim if succeeds { machine.is_raised }

  // Each peg is set exactly once, with the head lowered at its place, and no other peg is set.
  claim if succeeds {
    is_permutation(machine.standing, @standing + @pegs) and not machine.has_missed
  }

  // It restarts the gantry's numbering first, and at no other time.
  claim if succeeds { result.first() == :begin and not result[1..].has(:begin) }

  // A job is refused exactly when a new peg would overlap another peg.
  claim succeeds == has_room(self)

  check_room(self)

  stops = route.nearest_first(@pegs)
  proof room_in_any_order(self, stops.reversed())

  drilled = Set.of(@drilled)
  holes = stops.filter(stop => not drilled.has(stop))
  check_brush(self, holes.size)

  var planner = Planner.new(@standing, @drilled, @peg_radius)
  for done, hole in holes {
    if @brush is some(brush) and done > 0 and done % brush.holes_per_visit == 0 {
      planner.go_to(brush.place)
    }

    planner.drill(hole)
  }

  for peg in stops.reversed() { planner.set_peg(peg) }

  planner.commands + [:raise]
}

// The commands so far, and how they leave the gantry. Once the head has a place, it's lowered
// there.
type Planner {
  commands: List<Command>,
  head: Point?,
  standing: List<Point>,
  radius: Radius,
  standing_at_first: ProofOnly<List<Point>>,
  drilled_at_first: ProofOnly<List<Point>>,
  holes: ProofOnly<List<Point>>,
}
  claim after_all(@commands, @standing_at_first, @drilled_at_first, @radius) == Machine {
    head: @head,
    is_raised: false,
    standing: @standing,
    holes: @holes,
    has_dragged: false,
    has_struck: false,
    has_missed: false,
    has_forced: false,
  }
  claim @commands.first() == :begin and not @commands[1..].has(:begin)

fn Planner.new(standing: [Point], drilled: [Point], radius: Radius) -> Planner {
  Planner {
    commands: [:begin],
    head: none,
    standing,
    radius,
    standing_at_first: proof_only(standing),
    drilled_at_first: proof_only(drilled),
    holes: proof_only([]),
  }
}

fn Planner.drill(edit self, place: Point) {
  proved require fits_a_peg(place, @standing, @radius)

  @go_to(place)
  @commands.push(:drill(place))
  @holes = proof_only(@holes + [place])
}

fn Planner.set_peg(edit self, place: Point) {
  proved require fits_a_peg(place, @standing, @radius)
  proved require @holes.has(place) or @drilled_at_first.has(place)

  @go_to(place)
  @commands.push(:set_peg(place))
  @standing.push(place)
}

fn Planner.go_to(edit self, to: Point) {
  proved require fits_a_peg(to, @standing, @radius)
  claim @head == to

  if @head == to { return }

  if @can_stay_low(to) {
    @commands.push(:travel(to))
  } else {
    @commands.push(:raise)
    @commands.push(:travel(to))
    @commands.push(:lower)
  }

  @head = to
}

fn Planner.can_stay_low(self, to: Point) -> Bool {
  from = @head else return false

  // The search starts at the newest peg, since that's the one that the head is most often over.
  @standing.find_last_where(peg => passes_within(from, to, peg, @radius)) is none
}

pub spec fn has_room(job: Job) -> Bool {
  every i, peg in job.pegs {
    every other in job.standing + job.pegs[..i] { not pegs_overlap(peg, other, job.peg_radius) }
  }
}

pub fn check_room(job: Job) fails Overlap {
  claim succeeds == has_room(job)

  var placed = copy job.standing
  for peg in job.pegs {
    if placed.first_where(other => pegs_overlap(peg, other, job.peg_radius)) is some(other) {
      fail Overlap { peg, other }
    }

    placed.push(peg)
  }
}

// The job's own pegs can't block the brush, since they're set after the last visit.
fn check_brush(job: Job, hole_count: Size) fails BlockedBrush {
  brush = job.brush else return
  if hole_count <= brush.holes_per_visit { return }

  radius = Int(job.peg_radius)
  for peg in job.standing {
    if distance_squared(brush.place, peg) <= radius * radius {
      fail BlockedBrush { brush: brush.place, peg }
    }
  }
}
