// Every change to the store is made here. Each holds its company's lock, and returns once it's on
// disk.
import server/rules
import server/saved_state { Edit }
import ./events { Event, Register, Remark }
import ./filings { Closing, Decision, FilingKey, FilingNumber, Stamp }
import ./ids { Company, Series, SeriesKey }
import ./locks
import ./paperwork
import ./policy { Policy }
import ./situation { read_situation }
import ./spans { Range }
import ./state { PositionKey, State, database }

// ## The change that holds the lock alone

pub fn open_filing(series: SeriesKey, range: Range, staff: Str, policy: Policy) -> FilingNumber {
  claim before locks.alone(company, _) { company == series.0 }

  // The number comes from a change that opened this filing, and that the store has synced.
  claim if succeeds {
    saved_state.Database<State>.change<FilingNumber>(_, _) returned result
      and paperwork.file(_, series, range, _, _) returned result
  }

  // However long the change waits for its turn, it finds the company's data just as it was when
  // `situation` was read.
  locks.alone(series.0, () => {
    situation = read_situation(policy)
    database.change(rules.no_caller(), (state, tx) => {
      paperwork.file(edit state, series, range, Stamp { staff, at: tx.now }, situation)
    })
  })
}

// ## The changes that share it

inline fn change_with_others<T: Copy + Owned, E: Copy + Owned>(
  company: Company,
  change: Edit<State, T, E>,
) -> T {
  locks.with_others(company, () => database.change(rules.no_caller(), change))
}

// Records all of the events, or none of them.
pub fn save_events(register: Register, batch: [Event], policy: Policy) -> List<List<Remark>> {
  claim before locks.with_others(company, _) { company == register.company }

  // The remarks come from a change that recorded this whole batch, and that the store has synced.
  claim if succeeds {
    saved_state.Database<State>.change<List<List<Remark>>>(_, _) returned result
      and events.record_all(_, register, batch, _, _) returned result
  }

  change_with_others(register.company, (state, tx) => {
    claim every series: SeriesKey {
      series.0 == register.company or state.is_same_in(old state, series)
    }

    events.record_all(edit state, register, batch, tx.now, policy)
  })
}

pub fn save_refusal(register: Register, series: Series) {
  claim before locks.with_others(company, _) { company == register.company }

  change_with_others(register.company, (state, tx) => {
    claim state.refusals.row((register.company, series, register.name)) is not none
    claim every other: SeriesKey {
      other.0 == register.company or state.is_same_in(old state, other)
    }

    events.record_refusal(edit state, register, series, tx.now)
  })
}

pub fn retire(key: PositionKey) {
  claim before locks.with_others(company, _) { company == key.0 }

  change_with_others(key.0, (state, _) => state.retire(key))
}

// Returns false if the filing was already closed in the same way.
pub fn close_filing(key: FilingKey, decision: Decision, staff: Str) -> Bool {
  claim before locks.with_others(company, _) { company == key.0 }

  // The answer comes from a change that closed this filing, and that the store has synced.
  claim if succeeds {
    saved_state.Database<State>.change<Bool>(_, _) returned result
      and any paperwork.close(_, its_key, closing) returned closed {
        its_key == key and closing.decision == decision and closed == result
      }
  }

  change_with_others(key.0, (state, tx) => {
    paperwork.close(edit state, key, Closing { decision, stamp: Stamp { staff, at: tx.now } })
  })
}
