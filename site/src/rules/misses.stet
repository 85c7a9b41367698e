// What the claims mean when they say that a miss stays. Each comparison takes the earlier ticket
// first. They differ in just one thing, which is whether a miss may have been withdrawn.
//
// The code has its own tests, `Ticket.misses_stand_in` and `Ticket.has_miss`. They look like these,
// but keep them apart, or one slip would change both the code and the claim that checks it.
import ./promises { Goal }
import ./ticket { Ticket }

// Each miss still stands, just as it was recorded, and none has been withdrawn since. Everything
// but a correction keeps to this.
pub spec fn misses_stand(before: Ticket, after: Ticket) -> Bool {
  after.id == before.id
    and after.withdrawals == before.withdrawals
    and (if before.reply.miss is some(missed_reply) { after.reply.miss == missed_reply })
    and (if before.solution.miss is some(missed_solution) {
      after.solution.miss == missed_solution
    })
}

// Each miss is still on record, though it may have been withdrawn since. A correction keeps to this
// too.
pub spec fn misses_stay_on_record(before: Ticket, after: Ticket) -> Bool {
  after.id == before.id
    and before.withdrawals.is_prefix_of(after.withdrawals)
    and every goal: Goal {
      if before.timer(goal).miss is some(miss) {
        after.timer(goal).miss == miss
          or any kept in after.withdrawals { kept.goal == goal and kept.miss == miss }
      }
    }
}

// The ticket has no miss on record, standing or withdrawn.
pub spec fn never_missed(ticket: Ticket) -> Bool {
  ticket.withdrawals.is_empty() and every goal: Goal { ticket.timer(goal).miss is none }
}
