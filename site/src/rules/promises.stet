// What the team promises for a ticket of each priority.
import json { Json }
import ./minutes { hour }
import ./timer { Allowance }

pub table Priority | title: Str {
  urgent           | "Urgent"
  high             | "High"
  normal           | "Normal"
  low              | "Low"
}

pub Priority is Json

pub table Goal | title: Str {
  reply        | "First reply"
  solution     | "Solution"
}

pub Goal is Json

pub data Promise is Json { reply: Allowance, solution: Allowance }

pub fn Promise.allowance(self, goal: Goal) -> Allowance {
  match goal {
    :reply => @reply
    :solution => @solution
  }
}

pub data Promises is Json { by_priority: List<Promise> } where by_priority.size == 4

pub fn Promises.get(self, priority: Priority) -> Promise {
  // Saved desks have them in this order, whatever becomes of the table above.
  claim result == match priority {
    :urgent => @by_priority[0]
    :high => @by_priority[1]
    :normal => @by_priority[2]
    :low => @by_priority[3]
  }

  @by_priority[Int(priority)]
}

pub fn usual_promises() -> Promises {
  Promises {
    by_priority: [
      Promise { reply: 1 * hour, solution: 4 * hour },
      Promise { reply: 2 * hour, solution: 8 * hour },
      Promise { reply: 4 * hour, solution: 16 * hour },
      Promise { reply: 8 * hour, solution: 40 * hour },
    ],
  }
}
