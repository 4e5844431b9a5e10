// The three parts that people play in a bathroom, and what each may do.

pub type Role = homeowner | plumber | tiler

pub table Role.title(self) -> Str {
  :homeowner => "Homeowner"
  :plumber   => "Plumber"
  :tiler     => "Tiler"
}

// The parts that a homeowner invites someone to.
pub type Trade = plumber | tiler

pub table Trade.role(self) -> Role {
  :plumber => :plumber
  :tiler   => :tiler
}

pub type Action = look | write_note | manage | fit | plumb | tile

// The server refuses by this table, and the page offers its buttons by it.
pub table Role.may(self, action: Action) -> Bool {
  _          | :look or :write_note => true
  :homeowner | :manage or :fit      => true
  :plumber   | :plumb               => true
  :tiler     | :tile                => true
  _          | _                    => false
}
