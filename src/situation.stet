// What a report or a filing depends on besides the saved data.
import ./events { Register }
import ./policy { Policy }
import ./presence { Presence }

// A gap that dates from `cutoff` is just overdue.
pub data Situation { online: Set<Register>, signed_off: Set<Register> = Set(), cutoff: Moment }

pub fn read_situation(policy: Policy) -> Situation {
  now = Clock.monotonic()
  Situation {
    online: Presence.online(now),
    signed_off: Presence.signed_off(now),
    cutoff: Clock.now() - policy.overdue_after,
  }
}

// It says who is really online or signed off, and from when a gap is overdue by the server's clock.
pub spec fn is_real(situation: Situation, policy: Policy) -> Bool {
  (any Presence.online returned online { identical(situation.online, online) })
    and (any Presence.signed_off returned signed_off {
      identical(situation.signed_off, signed_off)
    })
    and any Clock.now returned now { situation.cutoff == now - policy.overdue_after }
}
