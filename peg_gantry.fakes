// A gantry for tests, which speaks the protocol and keeps a record of what it did to the board.

// Like a real one, it does what it's told even if that hits a peg, so check `struck`.
pub type FakeGantry {
  pub readonly standing: List<Point>,  // A peg that was set twice is here twice.
  pub readonly holes: List<Point> = [],
  // The pegs that the lowered head came within the radius of.
  pub readonly struck: List<Point> = [],
  pub readonly carried_out: List<Command> = [],
  pub readonly head: Point = Point { x: 0, y: 0 },
  pub readonly is_raised: Bool = false,
  peg_radius: Radius,
  far_corner: Point = Point { x: u16.max_value(), y: u16.max_value() },
  reader: FrameReader = FrameReader.new(),
  last_reply: Frame? = none,
  unread: List<u8> = [],
}

pub fn FakeGantry.new(peg_radius: Radius, standing: [Point] = []) -> FakeGantry {
  FakeGantry { peg_radius, standing }
}

// It refuses to travel beyond this corner.
pub fn FakeGantry.reaching(take self, far_corner: Point) -> FakeGantry {
  FakeGantry { ..self, far_corner }
}

pub FakeGantry is Gantry {
  fn write(edit self, bytes: [u8]) -> Gantry.write {
    @reader.push(bytes)
    while @reader.next() is some(frame) {
      if frame.kind is :request {
        reply = @reply_to(frame)
        @unread.append(reply.encode())
      }
    }

    :sent
  }

  fn read(edit self) -> Gantry.read {
    if @unread.is_empty() { return :timed_out }
    :received(replace(edit @unread, []))
  }
}

fn FakeGantry.reply_to(edit self, request: Frame) -> Frame {
  if request.command is not :begin {
    out_of_sequence = Frame { ..request, kind: :refused(:out_of_sequence) }
    previous = @last_reply else return out_of_sequence
    if request.sequence == previous.sequence and request.command == previous.command {
      return previous
    }

    if request.sequence != Int(previous.sequence) + 1 { return out_of_sequence }
  }

  var reply = Frame { ..request, kind: :acknowledged }
  if @refusal(request.command) is some(refusal) {
    reply.kind = :refused(refusal)
  } else {
    @carry_out(request.command)
  }

  @last_reply = reply
  reply
}

fn FakeGantry.refusal(self, command: Command) -> Refusal? {
  match command {
    :travel(to) if to.x > @far_corner.x or to.y > @far_corner.y => :out_of_reach
    :drill(place) | :set_peg(place) if @is_raised or @head != place => :out_of_position
    else => none
  }
}

fn FakeGantry.carry_out(edit self, command: Command) {
  @carried_out.push(command)
  match command {
    :begin => {}
    :raise => @is_raised = true
    :lower => {
      @is_raised = false
      @sweep_to(@head)
    }
    :travel(to) => {
      if not @is_raised { @sweep_to(to) }
      @head = to
    }
    :drill(place) => @holes.push(place)
    :set_peg(place) => @standing.push(place)
  }
}

fn FakeGantry.sweep_to(edit self, to: Point) {
  @struck.append(@standing.filter(peg => geometry.passes_within(@head, to, peg, @peg_radius)))
}
