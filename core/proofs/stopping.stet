// Why the pegs that `report` picks out of a plan are the ones that its claims speak of.

part of peg_gantry

proof fn picks_pegs(commands: [Command]) {
  claim commands.filter_map(peg_set_by) == pegs_set_by(commands)
}

proof fn pegs_split_at(commands: [Command], at: Int, end: Int) {
  require 0 <= at <= end <= commands.size
  claim pegs_set_by(commands)
    == pegs_set_by(commands[..at]) + pegs_set_by(commands[at..end]) + pegs_set_by(commands[end..])
}
