// The revision of a plot that a client says they last saw.

// Other modules can't build one, and get it by reading a request. So a route can't pass the
// plot's own revision by mistake.
pub type Seen { pub readonly number: Int }

pub Seen is StandIn {
  fn stand_in(self) -> Int { @number }
  fn from_stand_in(take number: Int) -> Seen? { Seen { number } }
}
