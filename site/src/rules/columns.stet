import json { Json }

// The board's columns, in order. A first reply is owed in just the columns where the solution clock
// runs, since a ticket can't wait on its customer, or be solved, until someone has written to them.
pub table Column | title: Str                | runs_clocks: Bool {
  new            | "New"                     | true
  working        | "Working"                 | true
  colleague      | "Waiting on a colleague"  | true
  customer       | "Waiting on the customer" | false
  solved         | "Solved"                  | false
}

pub Column is Json
