// Places on the board. Every length is in tenths of a millimeter.

must not panic

// A place on the board, measured from the gantry's home corner.
pub data Point { x: u16, y: u16 }

Point is Shown {
  fn text(self) -> Text { "({@x}, {@y})" }
}
