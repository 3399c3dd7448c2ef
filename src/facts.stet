// What's known about one number, and how an event changes that. The number's status follows from
// its facts, so the order in which different registers' events arrive doesn't affect it.
import ./ids { RegisterName }

pub type Status = issued | canceled | voided | pending | unexplained

pub type Conflict =
  | duplicate    // Different invoices claim the number.
  | void         // It has an invoice, and was also declared unused.
  | reservation  // One register holds it, though it's also reserved by another, used or voided.

// How many different invoices claim a number, and how many of those haven't been canceled.
pub data Claims { total: Int = 0, live: Int = 0 }

// A number that's `open` is a gap. `since` is when it was last reserved, or else when the server
// first missed it.
pub type Outcome = open(since: Moment) | voided | invoiced(claims: Claims, is_also_voided: Bool)

// `holders` are the registers that have reserved the number, and haven't yet said what they did
// with it. They're sorted, so that neighbors with the same holders are equal and can share a range.
pub data Facts { outcome: Outcome, holders: List<RegisterName> = [] }

// For an invoice, `claims` covers all of the number's invoices, including this one.
pub type Effect = reserve | void | invoice(claims: Claims)

// A change comes from a register's event, or from a filing that the tax authority has accepted.
pub type Source = register(RegisterName) | filing(is_contested: Bool)

// `received` is by the server's clock.
pub data Change { effect: Effect, source: Source, received: Moment }
  where source is :register(_) or effect is :void

pub fn unexplained(since: Moment) -> Facts { Facts { outcome: :open(since) } }

pub fn Facts.status(self) -> Status {
  claim (result is :issued | :canceled) == (@outcome is :invoiced(_, _))
  claim (result is :pending | :unexplained) == (@outcome is :open(_))

  match @outcome {
    :invoiced(claims, _) => if claims.live > 0 { :issued } else { :canceled }
    :voided => :voided
    :open(_) => if @holders.is_empty() { :unexplained } else { :pending }
  }
}

pub fn Facts.has_invoice(self) -> Bool { @outcome is :invoiced(_, _) }

pub fn Facts.claims(self) -> Claims {
  if @outcome is :invoiced(claims, _) { claims } else { Claims {} }
}

pub fn Facts.was_voided(self) -> Bool { @outcome is :voided | :invoiced(_, true) }

pub fn Facts.conflicts(self) -> List<Conflict> {
  claim result.has(:duplicate) == (@outcome is :invoiced(claims, _) and claims.total > 1)

  var found = List<Conflict>()
  if @outcome is :invoiced(claims, is_also_voided) {
    if claims.total > 1 { found.push(:duplicate) }
    if is_also_voided { found.push(:void) }
  }

  allowed_holders = if @outcome is :open(_) { 1 } else { 0 }
  if @holders.size > allowed_holders { found.push(:reservation) }
  found
}

pub fn Facts.has_conflict(self) -> Bool { not @conflicts().is_empty() }

pub fn Facts.after(self, change: Change) -> Facts {
  claim result.follows(self, change)

  // No event makes the server forget that a number has an invoice, or that it was voided.
  claim result.has_invoice() == (@has_invoice() or change.effect is :invoice(_))
  claim result.was_voided() == (@was_voided() or change.effect is :void)

  // Only the register that reserved a number can end its reservation, or an uncontested filing.
  claim every name in @holders {
    change.source == :register(name) or change.source is :filing(false) or result.holders.has(name)
  }

  claim if change.source is :register(name) {
    result.holders.has(name) == (change.effect is :reserve)
  }

  claim result.status() is not :unexplained
  claim if change.effect is :invoice(claims) {
    result.status() == if claims.live > 0 { Status.issued } else { Status.canceled }
      and result.conflicts().has(:duplicate) == (claims.total > 1)
  }

  Facts { outcome: @outcome_after(change), holders: @holders_after(change) }
}

fn Facts.holders_after(self, change: Change) -> List<RegisterName> {
  match change.source {
    :filing(is_contested) => if is_contested { @holders } else { [] }
    :register(register) => {
      var holders = @holders.filter(name => name != register)
      if change.effect is :reserve {
        holders.push(register)
        holders.sort()
      }

      holders
    }
  }
}

fn Facts.outcome_after(self, change: Change) -> Outcome {
  match (change.effect, @outcome) {
    (:reserve, :open(_)) => :open(change.received)
    (:reserve, _) => @outcome
    (:void, :invoiced(claims, _)) => :invoiced(claims, true)
    (:void, _) => :voided
    (:invoice(claims), _) => :invoiced(claims, @was_voided())
  }
}

// Whether these are the facts that `was` should have after the change.
pub spec fn Facts.follows(self, was: Facts, change: Change) -> Bool {
  has_right_outcome = match change.effect {
    :invoice(claims) => @outcome == :invoiced(claims, was.outcome is :voided | :invoiced(_, true))
    :void => @outcome
      == if was.outcome is :invoiced(claims, _) { :invoiced(claims, true) } else { Outcome.voided }
    :reserve => @outcome
      == if was.outcome is :open(_) { :open(change.received) } else { was.outcome }
  }

  has_right_outcome
    and (@holders.is_sorted() or not was.holders.is_sorted())
    and every name: RegisterName {
      @holders.has(name)
        == if change.source == :register(name) {
          change.effect is :reserve
        } else {
          was.holders.has(name) and change.source is not :filing(false)
        }
    }
}
