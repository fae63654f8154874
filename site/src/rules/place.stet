// A position on the survey's grid. `along` grows downstream, and `across` grows from the stream's
// left bank to its right.
pub data Place { along: Int = 0, across: Int = 0 }

pub fn Place.moved(self, along: Int, across: Int) -> Place {
  Place { along: @along + along, across: @across + across }
}
