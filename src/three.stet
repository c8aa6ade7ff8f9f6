// The three answers to a request, and anything of which each has its own.

// The old server is asked first, then the new one, and then the old one for a second time.
pub type Turn = first | new | second
pub type OldTurn = Turn where it is not :new

pub fn other_old(turn: OldTurn) -> OldTurn {
  if turn is :first { :second } else { :first }
}

pub data Three<T> { first: T, new: T, second: T }

pub fn Three.at(self, turn: Turn) -> edit T {
  match turn {
    :first => @first
    :new => @new
    :second => @second
  }
}

pub fn Three.map<T, U>(self, f: fn(T) -> U) -> Three<U> {
  Three { first: f(@first), new: f(@new), second: f(@second) }
}

pub fn by_turn<T>(f: fn(Turn) -> T) -> Three<T> {
  Three { first: f(:first), new: f(:new), second: f(:second) }
}

// The same for the old server's two answers alone.
pub data Olds<T> { first: T, second: T }

pub const old_turns: [OldTurn] = [:first, :second]

pub fn Olds.at(self, turn: OldTurn) -> edit T {
  if turn is :first { @first } else { @second }
}
