// An account of every minute since a ticket came in. It only ever grows at its end, so a later
// change to the hours or the priority can't rewrite it. A recount makes a new one.
import json { Json }
import ./columns { Column }
import ./minutes { Minute }

// Why some minutes were counted or excused. Every case but the first is an excuse.
pub type Reason = counted(Column) | paused(Column) | replied | closed | holiday(name: Text)
pub Reason is Json

pub data Stretch is Json { key from: Minute, to: Minute, reason: Reason } where from < to

pub fn Stretch.minutes(self) -> Int { @to - @from }

pub fn Stretch.counted(self) -> Int {
  if @reason is :counted(_) { @minutes() } else { 0 }
}

pub fn Stretch.excused(self) -> Int {
  if @reason is :counted(_) { 0 } else { @minutes() }
}

pub type Ledger {
  pub readonly from: Minute,
  pub readonly to: Minute,
  pub readonly stretches: List<Stretch>,
  pub readonly counted: Int,
  pub readonly excused: Int,
}
  // The totals are those of the stretches, and add up exactly to the time that has passed.
  claim @counted == @stretches.sum(it => it.counted()) and @counted >= 0
  claim @excused == @stretches.sum(it => it.excused()) and @excused >= 0
  claim @counted + @excused == @to - @from
  // The stretches leave no gap, and cover no minute twice.
  claim if @stretches.is_empty() {
    @from == @to
  } else {
    @stretches[0].from == @from and @stretches[@stretches.size - 1].to == @to
  }
  claim every i in 1..@stretches.size { @stretches[i - 1].to == @stretches[i].from }

pub Ledger is Json

pub fn Ledger.new(from: Minute) -> Ledger {
  Ledger { from, to: from, stretches: [], counted: 0, excused: 0 }
}

// Whether each stretch of `before` is still there as it was. Only the last may have grown longer.
pub spec fn stretches_stay(before: Ledger, after: Ledger) -> Bool {
  after.from == before.from
    and after.to >= before.to
    and after.stretches.size >= before.stretches.size
    and every i, was in before.stretches {
      kept = after.stretches[i]
      kept.from == was.from
        and kept.reason == was.reason
        and (if i < before.stretches.size - 1 { kept.to == was.to } else { kept.to >= was.to })
    }
}

// Whether `reason` is the one that's given for every minute from `since` on.
pub spec fn has_reason_since(ledger: Ledger, since: Minute, reason: Reason) -> Bool {
  every stretch in ledger.stretches { stretch.to <= since or stretch.reason == reason }
}

pub proof fn no_stretch_runs_ahead(ledger: Ledger) {
  claim every stretch in ledger.stretches { stretch.to <= ledger.to }
}

// Accounts for the minutes up to `to`. They join the last stretch if its reason is the same.
pub fn Ledger.extend(edit self, to: Minute, reason: Reason) {
  require @to < to
  claim @from == old @from and @to == to
  claim @counted == old @counted + (if reason is :counted(_) { to - old @to } else { 0 })
  claim stretches_stay(old self, self)
  claim has_reason_since(self, old @to, reason)

  proof no_stretch_runs_ahead(self)
  added = Stretch { from: @to, to, reason }
  last = @stretches.size - 1
  if last >= 0 and @stretches[last].reason == reason {
    @stretches[last] = Stretch { ..added, from: @stretches[last].from }
  } else {
    @stretches.push(added)
  }

  @counted += added.counted()
  @excused += added.excused()
  @to = to
}

// The ledger as it was at an earlier minute.
pub fn Ledger.up_to(self, at: Minute) -> Ledger {
  require @from <= at <= @to
  claim result.to == at and stretches_stay(result, self)

  var earlier = Ledger(@from)
  for stretch in @stretches {
    if earlier.to == at { break }
    earlier.append(Stretch { ..stretch, to: min(stretch.to, at) })
  }

  earlier
}

fn Ledger.append(edit self, stretch: Stretch) {
  require stretch.from == @to

  @stretches.push(stretch)
  @counted += stretch.counted()
  @excused += stretch.excused()
  @to = stretch.to
}

// The moment when the counted minutes came to `amount`, if they have.
pub fn Ledger.reached(self, amount: Int) -> Minute? {
  require amount > 0
  claim (result is none) == (@counted < amount)
  claim if result is some(at) {
    any i, stretch in @stretches {
      stretch.reason is :counted(_)
        and stretch.from < at <= stretch.to
        and @stretches[..i].sum(it => it.counted()) + (at - stretch.from) == amount
    }
  }

  var left = amount
  for i, stretch in @stretches {
    invariant left > 0 and @stretches[..i].sum(it => it.counted()) + left == amount

    if left <= stretch.counted() { return stretch.from + left }
    left -= stretch.counted()
  }

  none
}
