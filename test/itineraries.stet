// A stream of 50,000 itinerary searches, with 10,000 customers waiting at once. It pins the exact
// course of the run, which tuning mustn't change, and prints how long it took.

import random
import wanted { Collector, Counts, Customer, Id, Link, Outcome, Priority }
import ./helpers/checks { check }

const search_count = 50_000
const waiting_at_once = 10_000
const routes_per_search = 20
const leg_count = 200_000

const expected_summary = """
  19166893 steps, 38972 customers served, digest 157216975e9628a0
  4241831 created, 1112232 finished, 3029599 canceled, 4241831 reclaimed
  898789 alive at the peak, 20178098 links visited, 0 seats still held
  """

type Work =
  | start_route(Int)
  // The number of the route's customer, and its quotes.
  | add_fares(Int, List<Link>)
  // The steps that are left, and the fare.
  | quote(Int, Int)

type Tasks = Collector<Work, Int>

type Airline {
  rng: random.Rng = random.new(1),
  customers: List<Customer> = [],
  legs: List<Id?> = List.filled(leg_count, none),
  waiting: Int = 0,
  served: Int = 0,
  seats_held: Int = 0,
  // A hash of the fares in the order that they were found, which any change of order would alter.
  digest: u64 = 0,
}

fn Airline.any_priority(edit self) -> Priority { Priority(@rng.between(20, 255)) }

fn Airline.admit(edit self, edit tasks: Tasks) {
  customer = tasks.add_customer(@any_priority())
  routes = tasks.add_object(customer.search, 0).target
  for _ in 0..routes_per_search {
    tasks.spawn(routes, :start_route(@customers.size), @any_priority())
  }

  @customers.push(customer)
  @waiting += 1
}

fn Airline.start_quote(edit self, edit tasks: Tasks, route: Id) -> Link {
  @seats_held += 1
  tasks.spawn(route, :quote(@rng.between(1, 20), @rng.between(50, 500)))
}

// A tenth of the requests are for the 200 most popular legs.
fn Airline.share_leg(edit self, edit tasks: Tasks, route: Id) -> Link {
  draw = @rng.below(leg_count)
  leg = draw * draw * draw / (leg_count * leg_count)
  if @legs[leg] is some(quote) and tasks.link(route, quote) is some(link) { return link }
  link = @start_quote(edit tasks, route)
  @legs[leg] = link.target
  link
}

fn Airline.step(edit self, edit tasks: Tasks, task: Id, edit work: Work) -> Outcome<Int> {
  match edit work {
    :start_route(customer) => {
      quotes = List.filled_by(5, at => {
        if at < 3 { @start_quote(edit tasks, task) } else { @share_leg(edit tasks, task) }
      })

      work = :add_fares(customer, quotes)
      :wait_for_any(quotes)
    }
    :add_fares(customer, quotes) => {
      missing = quotes.filter(link => tasks.value(link.target) is none)
      if not missing.is_empty() { return :wait_for_any(missing) }
      fare = quotes.filter_map(link => tasks.value(link.target)).sum()
      if tasks.abandon(@customers[customer]) {
        @waiting -= 1
        @served += 1
      }

      @finish(fare)
    }
    :quote(steps_left, fare) => {
      steps_left -= 1
      if steps_left > 0 { return :again }
      @seats_held -= 1
      @finish(fare)
    }
  }
}

fn Airline.finish(edit self, fare: Int) -> Outcome<Int> {
  @digest = (@digest ^ u64(fare)) *% 0x100_0000_01b3
  :done(fare)
}

fn Airline.clean_up(edit self, take work: Work) {
  if work is :quote(_, _) { @seats_held -= 1 }
}

fn Airline.change_a_mind(edit self, edit tasks: Tasks) {
  latest = @customers.last_items(waiting_at_once)
  customer = latest[@rng.below(latest.size)]
  if @rng.below(5) == 0 {
    tasks.set_priority(customer, @any_priority())
  } else if tasks.abandon(customer) {
    @waiting -= 1
  }
}

fn main() {
  start = Clock.monotonic()
  var tasks = Tasks.new(), airline = Airline {}, steps = 0, peak = 0
  loop {
    while airline.waiting < waiting_at_once and airline.customers.size < search_count {
      airline.admit(edit tasks)
    }

    if airline.waiting == 0 { break }
    steps += tasks.run(1000, edit airline, Airline.step, Airline.clean_up)
    airline.change_a_mind(edit tasks)
    tasks.collect(work => airline.clean_up(work))
    peak = max(peak, tasks.counts().created - tasks.counts().reclaimed)
  }

  elapsed = Clock.monotonic() - start
  Counts { created, finished, canceled, reclaimed, links_visited } = tasks.counts()
  summary = """
    {steps} steps, {airline.served} customers served, digest {airline.digest.hex(16)}
    {created} created, {finished} finished, {canceled} canceled, {reclaimed} reclaimed
    {peak} alive at the peak, {links_visited} links visited, {airline.seats_held} seats still held
    """

  Console.print(summary)
  Log.line("took {elapsed.ms()} ms")
  check(summary == expected_summary, "the run is as it was")
}
