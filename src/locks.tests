import tasks

const bakery: Company = "11222333000181"
const pharmacy: Company = "12ABC34501DE35"

type Seconds = Int where 0 <= it <= 3
data Job { is_bakery: Bool, is_alone: Bool, delay: Seconds = 0 }
type Jobs = List<Job> where it.size <= 6

// Starts the jobs together. Each holds its lock for a second, and returns from when and until when.
fn run(jobs: [Job]) -> List<(Duration, Duration)> {
  began = Clock.monotonic()
  tasks.map(jobs, job => {
    _ = tasks.sleep(1s * job.delay)
    company = if job.is_bakery { bakery } else { pharmacy }
    if job.is_alone { return alone(company, () => work_a_second(began)) }
    with_others(company, () => work_a_second(began))
  })
}

fn work_a_second(began: MonotonicTime) -> (Duration, Duration) {
  start = Clock.monotonic() - began
  _ = tasks.sleep(1s)
  (start, Clock.monotonic() - began)
}

test "nothing else of a company's runs beside work that's alone" (jobs: Jobs) {
  times = run(jobs)
  for i, job in jobs {
    for k, other in jobs {
      if i != k and job.is_alone and job.is_bakery == other.is_bakery {
        expect times[i].1 <= times[k].0 or times[k].1 <= times[i].0
      }
    }
  }
}

test "nobody waits for another company, or for those who share the lock" {
  sharer = Job { is_bakery: true, is_alone: false }
  expect run([Job { is_bakery: false, is_alone: true }, sharer, sharer]).all(it => it.0 < 1s)
}
