// Turns a job into the commands that carry it out.

part proofs/planning

import ./frames { Command }
import ./geometry { Point, Radius, distance_squared, passes_within, pegs_overlap }
import ./machine { Machine, after_all, fits_a_peg, is_vacant, wiping_after }
import ./route

pub data Job {
  pegs: List<Point>,  // Where to set pegs, in any order.
  peg_radius: Radius,
  standing: List<Point> = [],  // The pegs that are in the board already.
  drilled: List<Point> = [],   // The places that have a hole already, which isn't drilled again.
  brush: Brush? = none,
}

// A brush that's fixed to the bed, where the head goes to wipe the dust off the drill.
pub data Brush { place: Point, holes_per_visit: HolesPerVisit }

pub type HolesPerVisit = Int where it >= 1

// `peg` is one of the job's pegs, and `other` is another of them or one that's standing.
pub data Overlap { peg: Point, other: Point }

pub Overlap is Shown {
  fn text(self) -> Text { "the peg at {@peg} would overlap the one at {@other}" }
}

// The job has to visit its brush, but the head can't come down there without striking `peg`.
pub data BlockedBrush { brush: Point, peg: Point }

pub BlockedBrush is Shown {
  fn text(self) -> Text { "the peg at {@peg} blocks the brush at {@brush}" }
}

// Returns the commands for a job, without sending them. They drill every hole that's missing, with
// any visits to the brush between those, and then set the pegs on the way back.
pub fn Job.plan(self) -> List<Command> fails Overlap | BlockedBrush {
  spec machine = after_all(result, @standing, @drilled, @peg_radius)

  // A travel at drilling height never passes within a peg's radius of a standing peg.
  claim if succeeds { not machine.has_dragged }

  // The head never comes down within a peg's radius of a standing peg, and never drills or sets a
  // peg less than two radii from one.
  claim if succeeds { not machine.has_struck }

  // Each peg that has no hole yet gets exactly one, before it's set, and no other hole is drilled.
  claim if succeeds {
    is_permutation(machine.holes, @pegs.filter(peg => not @drilled.has(peg)))
      and not machine.has_forced
  }

  // The head is left raised, so that the board can be taken out.
  claim if succeeds { machine.is_raised }

  // Each peg is set exactly once, with the head lowered at its place, and no other peg is set.
  claim if succeeds {
    is_permutation(machine.standing, @standing + @pegs) and not machine.has_missed
  }

  // It restarts the gantry's numbering first, and at no other time.
  claim if succeeds { result.first() == :begin and not result[1..].has(:begin) }

  // It never drills more holes than the brush allows without lowering the head there.
  claim if succeeds and @brush is some(brush) {
    wiping_after(result, brush.place).longest_run <= brush.holes_per_visit
  }

  // The holes and pegs come in an order that the brush has no part in.
  claim if succeeds {
    machine.holes == route.nearest_first(@pegs).filter(peg => not @drilled.has(peg))
      and machine.standing == @standing + route.nearest_first(@pegs).reversed()
  }

  // A job is refused exactly when a new peg would overlap another peg, or it needs a visit to a
  // brush that's blocked.
  claim fails Overlap { .. } == not has_room(self)
  claim succeeds == (has_room(self) and not is_brush_blocked(self))

  check_room(self)

  stops = route.nearest_first(@pegs)
  proof room_in_any_order(self, stops.reversed())

  drilled = Set.of(@drilled)
  holes = stops.filter(stop => not drilled.has(stop))
  check_brush(self, holes.size)

  var planner = Planner.new(@standing, @drilled, @peg_radius)
  planner.drill_all(holes, @brush)

  for peg in stops.reversed() {
    invariant if @brush is some(brush) {
      wiping_after(planner.commands, brush.place).longest_run <= brush.holes_per_visit
    }

    planner.set_peg(peg)
  }

  planner.commands + [:raise]
}

// The commands so far, and how they leave the gantry. Once the head has a place, it's lowered
// there.
type Planner {
  commands: List<Command>,
  head: Point?,
  standing: List<Point>,
  radius: Radius,
  standing_at_first: ProofOnly<List<Point>>,
  drilled_at_first: ProofOnly<List<Point>>,
  holes: ProofOnly<List<Point>>,
}
  claim after_all(@commands, @standing_at_first, @drilled_at_first, @radius) == Machine {
    head: @head,
    is_raised: false,
    standing: @standing,
    holes: @holes,
    has_dragged: false,
    has_struck: false,
    has_missed: false,
    has_forced: false,
  }
  claim @commands.first() == :begin and not @commands[1..].has(:begin)
  claim every brush: Point {
    wiping_after(@commands, brush).head == @head and not wiping_after(@commands, brush).is_raised
  }

fn Planner.new(standing: [Point], drilled: [Point], radius: Radius) -> Planner {
  Planner {
    commands: [:begin],
    head: none,
    standing,
    radius,
    standing_at_first: proof_only(standing),
    drilled_at_first: proof_only(drilled),
    holes: proof_only([]),
  }
}

// A visit waits for the hole that needs it, so none follows the last.
fn Planner.drill_all(edit self, holes: [Point], job_brush: Brush?) {
  proved require @commands == [:begin]
  proved require every hole in holes { fits_a_peg(hole, @standing, @radius) }
  proved require if job_brush is some(brush) and holes.size > brush.holes_per_visit {
    is_vacant(brush.place, @standing, @radius)
  }

  claim @holes == old @holes + holes
  claim if job_brush is some(brush) {
    wiping_after(@commands, brush.place).longest_run <= brush.holes_per_visit
  }

  var since_visit = 0
  for hole in holes {
    invariant if job_brush is some(brush) {
      wiping = wiping_after(@commands, brush.place)
      wiping.holes_since_visit <= since_visit <= brush.holes_per_visit
        and wiping.longest_run <= brush.holes_per_visit
    }

    if job_brush is some(brush) and since_visit == brush.holes_per_visit {
      @go_to(brush.place)
      since_visit = 0
    }

    @drill(hole)
    since_visit += 1
  }
}

fn Planner.drill(edit self, place: Point) {
  proved require fits_a_peg(place, @standing, @radius)

  @go_to(place)
  @commands.push(:drill(place))
  @holes = proof_only(@holes + [place])
}

fn Planner.set_peg(edit self, place: Point) {
  proved require fits_a_peg(place, @standing, @radius)
  proved require @holes.has(place) or @drilled_at_first.has(place)

  @go_to(place)
  @commands.push(:set_peg(place))
  @standing.push(place)
}

fn Planner.go_to(edit self, to: Point) {
  proved require is_vacant(to, @standing, @radius)
  claim @head == to
  claim every brush: Point {
    (earlier, now) = (wiping_after(old @commands, brush), wiping_after(@commands, brush))
    now.holes_since_visit <= earlier.holes_since_visit and now.longest_run == earlier.longest_run
  }

  if @head == to { return }

  if @can_stay_low(to) {
    @commands.push(:travel(to))
  } else {
    @commands.push(:raise)
    @commands.push(:travel(to))
    @commands.push(:lower)
  }

  @head = to
}

fn Planner.can_stay_low(self, to: Point) -> Bool {
  from = @head else return false

  // The search starts at the newest peg, since that's the one that the head is most often over.
  @standing.find_last_where(peg => passes_within(from, to, peg, @radius)) is none
}

pub spec fn has_room(job: Job) -> Bool {
  every i, peg in job.pegs {
    every other in job.standing + job.pegs[..i] { not pegs_overlap(peg, other, job.peg_radius) }
  }
}

pub fn check_room(job: Job) fails Overlap {
  claim succeeds == has_room(job)

  var placed = copy job.standing
  for peg in job.pegs {
    if placed.first_where(other => pegs_overlap(peg, other, job.peg_radius)) is some(other) {
      fail Overlap { peg, other }
    }

    placed.push(peg)
  }
}

pub spec fn is_brush_blocked(job: Job) -> Bool {
  job.brush is some(brush)
    and job.pegs.count(peg => not job.drilled.has(peg)) > brush.holes_per_visit
    and not is_vacant(brush.place, job.standing, job.peg_radius)
}

// The job's own pegs can't block the brush, since they're set after the last visit.
fn check_brush(job: Job, hole_count: Size) fails BlockedBrush {
  proved require hole_count == job.pegs.count(peg => not job.drilled.has(peg))
  claim fails == is_brush_blocked(job)

  brush = job.brush else return
  if hole_count <= brush.holes_per_visit { return }

  radius = Int(job.peg_radius)
  for peg in job.standing {
    if distance_squared(brush.place, peg) <= radius * radius {
      fail BlockedBrush { brush: brush.place, peg }
    }
  }
}
