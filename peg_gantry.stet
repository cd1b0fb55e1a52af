// A client for a gantry that drills a board and sets wooden pegs in it.

pub module

import ./core/frames
import ./core/geometry
import ./core/planning

pub type Point = geometry.Point
pub type Radius = geometry.Radius
pub type Job = planning.Job
pub type Overlap = planning.Overlap

pub type Command = frames.Command
pub type Refusal = frames.Refusal
pub type Kind = frames.Kind
pub type Frame = frames.Frame
pub type FrameReader = frames.FrameReader
