// The two directions on a wall, along which its tiles are measured and its grid is shifted.

pub type Axis = sideways | vertical

pub table Axis.other(self) -> Axis {
  :sideways => :vertical
  :vertical => :sideways
}
