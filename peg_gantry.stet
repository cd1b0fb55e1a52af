// A client for a gantry that drills a board and sets wooden pegs in it.

pub module

import ./core/frames
import ./core/geometry

pub type Point = geometry.Point

pub type Command = frames.Command
pub type Refusal = frames.Refusal
pub type Kind = frames.Kind
pub type Frame = frames.Frame
pub type FrameReader = frames.FrameReader
