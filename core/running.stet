// Runs a job's plan, with its record's entries between the commands.

part of peg_gantry

// Where a job stopped, as counts of its commands, and why.
type Halt { acknowledged: Size, tried: Int, cause: Cause }
  claim @acknowledged <= @tried <= @acknowledged + 1
  claim @cause is not :not_recorded or @tried == @acknowledged

// The command at this position was tried, and wasn't acknowledged.
fn Halt.at_command(at: Size, cause: Cause) -> Halt {
  proved require cause is not :not_recorded

  Halt { acknowledged: at, tried: at + 1, cause }
}

// A keeper stops a job between two commands.
fn Halt.by_keeper(acknowledged: Size) -> Halt {
  Halt { acknowledged, tried: acknowledged, cause: :not_recorded }
}

// Sends a job's commands, and keeps its record. `store` adds an event to that, and returns whether
// it did.
fn run_job(job: Job, commands: [Command], patience: Patience, store: fn(Event) -> Bool) fails Halt {
  // The commands go out in order, each only after all the earlier ones were acknowledged.
  claim before Sender.send(sender, command) {
    sender.next_number == Sender.send.calls.size
      and commands.get(sender.next_number) == command
      and Sender.send never failed
  }

  claim before Sender.send(sender, _) { sender.patience == patience }
  claim succeeds == (Sender.send never failed and keep never returned false)
  claim if succeeds { Sender.send.calls.size == commands.size }
  claim if fails Halt { acknowledged, tried, .. } {
    tried <= commands.size
      and tried == Sender.send.calls.size
      and (tried > acknowledged) == Sender.send failed _
  }

  claim if succeeds {
    every command: Command {
      Sender.send(command: command) returned _ == commands.has(command)
    }
  }

  claim fails Halt { cause: :not_recorded, .. } == keep returned false
  claim if fails Halt { cause, .. } { cause is :not_recorded or Sender.send failed cause }

  claim if fails Halt { acknowledged, tried, .. } {
    every command: Command {
      Sender.send(command: command) returned _ == commands[..acknowledged].has(command)
        and Sender.send(command: command) failed _ == commands[acknowledged..tried].has(command)
        and Sender.send(command: command) called == commands[..tried].has(command)
    }
  }

  claim never uses Gantry except [Sender.send]

  // The record starts with this job, before anything is sent, and ends once all was acknowledged.
  claim before keep(event, _) { (event is :job(_)) == keep never called }
  claim before Sender.send(_, _) { was_kept(:job(job)) }
  claim if succeeds { was_kept(:finished) }

  // A keeper that fails stops the job.
  claim before Sender.send(_, _) { keep never returned false }

  // A peg that may be standing is always in the record.
  claim before Sender.send(_, command) { command is not :set_peg(peg) or was_kept(:setting(peg)) }

  // The record is never behind when a command goes out, or when they've all been acknowledged.
  claim before Sender.send(_, _) { is_record_up_to_date() }
  claim if succeeds { is_record_up_to_date() }

  // It never lists work that the gantry hasn't acknowledged.
  claim before keep(event, _) {
    match event {
      :drilled(hole) => Sender.send(command: :drill(hole)) returned _
      :set(peg) => Sender.send(command: :set_peg(peg)) returned _
      :setting(peg) => commands.get(Sender.send.calls.size) == :set_peg(peg)
      :job(_) => event == :job(job)
      :finished => Sender.send.calls.size == commands.size
        and Sender.send never failed
        and is_record_up_to_date()
    }
  }

  if not keep(:job(job), store) { fail Halt.by_keeper(0) }

  var sender = Sender.start(patience)
  for at, command in commands {
    if command is :set_peg(peg) and not keep(:setting(peg), store) { fail Halt.by_keeper(at) }

    sender.send(command) catch cause { fail Halt.at_command(at, cause) }

    if event_after(command) is some(event) and not keep(event, store) {
      fail Halt.by_keeper(at + 1)
    }
  }

  if not keep(:finished, store) { fail Halt.by_keeper(commands.size) }
}

// A claim can't speak of a parameter's calls, so this gives them a name.
fn keep(event: Event, store: fn(Event) -> Bool) -> Bool { store(event) }

spec fn was_kept(event: Event) -> Bool { keep(event: event) returned true }

spec fn is_record_up_to_date() -> Bool {
  every place: Point {
    Sender.send(command: :drill(place)) returned _ == was_kept(:drilled(place))
      and Sender.send(command: :set_peg(place)) returned _ == was_kept(:set(place))
  }
}

// What goes in the record once this command is acknowledged.
fn event_after(command: Command) -> Event? {
  match command {
    :drill(hole) => :drilled(hole)
    :set_peg(peg) => :set(peg)
    :begin | :raise | :lower | :travel(_) => none
  }
}
