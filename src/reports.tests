// Plays a shop whose registers go on working while they're offline, and compares what's proposed
// for voiding with what they have really done, including what the server hasn't heard yet.
import ./events { Event, Subject }
import ./policy { Policy }
import ./spans { Range }

const company: Company = "11222333000181"

type Who = ann | bob
type Small = Int where 1 <= it <= 16
type Deed = reserve(Small, Small) | issue(Small) | disconnect | send_one | catch_up
data Step { who: Who, deed: Deed }

type Till { outbox: Deque<Event> = Deque(), reserved: Set<Int> = Set(), is_online: Bool = false }

type Shop {
  saved: State = State {},
  tills: List<Till> = [Till {}, Till {}],
  issued: Set<Int> = Set(),
}

fn Who.register(self) -> Register { Register { company, name: @name } }

fn Shop.play(edit self, step: Step, time: Moment) {
  edit till = @tills[Int(step.who)]
  till.is_online = step.deed is :catch_up
  match step.deed {
    :reserve(a, b) => {
      range = Range { first: min(a, b), last: max(a, b) }
      for number in range.first..=range.last { till.reserved.add(number) }
      till.outbox.push_back(Event { at: time, series: "65-001", subject: :range(:reserve, range) })
    }
    :issue(number) => {
      @issued.add(number)
      subject: Subject = :invoice(:issue, number, "{time.seconds()}")
      till.outbox.push_back(Event { at: time, series: "65-001", subject })
    }
    :disconnect => {}
    :send_one | :catch_up => while till.outbox.pop_front() is some(event) {
      _ = events.record(edit @saved, step.who.register(), event, time, Policy {})
      if step.deed is :send_one { break }
    }
  }
}

// Every gap counts as overdue.
fn Shop.proposed(self) -> List<Int> {
  online = Set.of(Who.all.filter(who => @tills[Int(who)].is_online).map(who => who.register()))
  present = Present { online, cutoff: Moment.from_seconds(1_000_000) }
  var numbers = List<Int>()
  for line in answer(@saved, Query { topic: :candidates(ids.everything) }, present).items {
    [first, last] = line.words().filter_map(word => word.to_int())[1..] else panic("not a range")
    for number in first..=last { numbers.push(number) }
  }

  numbers
}

// The server has heard from both registers, and 2 to 14 are waiting to be voided.
fn open_shop() -> Shop {
  var shop = Shop {}
  for i, (who, number) in [(Who.ann, 1), (Who.ann, 15), (Who.bob, 16)] {
    shop.play(Step { who, deed: :issue(number) }, Moment.from_seconds(i))
    shop.play(Step { who, deed: :catch_up }, Moment.from_seconds(i))
  }

  shop
}

expect open_shop().proposed() == List.filled_by(13, i => i + 2)

test "no proposed number has been issued, or reserved by an offline register" (steps: List<Step>) {
  var shop = open_shop()
  for i, step in steps {
    shop.play(step, Moment.from_seconds(10 + i))
    for number in shop.proposed() {
      expect not shop.issued.has(number)
      expect shop.tills.all(till => till.is_online or not till.reserved.has(number))
    }
  }
}
