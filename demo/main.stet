// An airline's itinerary search. A search prices several routes in case they prove useful, and each
// route asks for a quote on each of its legs. A quote holds a seat while it works, and routes that
// have a leg in common share one quote.

import wanted { Collector, Id, Link, Outcome, Priority }

table Leg        | fare: Int | steps_to_quote: Int {
  london_denver  | 900       | 400
  london_boston  | 350       | 30
  boston_denver  | 200       | 60
  boston_chicago | 90        | 50
  chicago_denver | 80        | 50
}

data Route { legs: List<Leg>, cap: Priority }

// A task's state says what it's doing and how far it has got.
type Work =
  | start_search(List<Route>)
  | take_first(List<Link>)
  | start_route(List<Leg>)
  | add_fares(List<Link>)
  | quote(Leg, Int)

// Every result is a fare.
type Tasks = Collector<Work, Int>

// Having an Id in `quotes` doesn't keep that quote alive.
type Airline { quotes: Map<Leg, Id> = Map(), seats_held: Int = 0 }

fn Airline.step(edit self, edit tasks: Tasks, task: Id, edit work: Work) -> Outcome<Int> {
  match work {
    :start_search(routes) => {
      links = routes.map(route => tasks.spawn(task, :start_route(route.legs), route.cap))
      work = :take_first(links)
    }
    // Finishing lets go of the other routes, which is all that it takes to cancel them.
    :take_first(routes) => {
      fare = routes.filter_map(link => tasks.value(link.target)).min()
      return if fare is some(found) { :done(found) } else { :wait_for_any(routes) }
    }
    :start_route(legs) => work = :add_fares(legs.map(leg => @ask_for_quote(edit tasks, task, leg)))
    :add_fares(quotes) => {
      missing = quotes.filter(link => tasks.value(link.target) is none)
      if not missing.is_empty() { return :wait_for_any(missing) }
      return :done(quotes.filter_map(link => tasks.value(link.target)).sum())
    }
    :quote(leg, steps_left) => {
      if steps_left == 0 {
        @release_seat(leg, "quoted")
        return :done(leg.fare)
      }

      work = :quote(leg, steps_left - 1)
    }
  }

  :again
}

fn Airline.ask_for_quote(edit self, edit tasks: Tasks, route: Id, leg: Leg) -> Link {
  if @quotes.get(leg) is some(quote) and tasks.link(route, quote) is some(link) { return link }
  @seats_held += 1
  link = tasks.spawn(route, :quote(leg, leg.steps_to_quote))
  @quotes[leg] = link.target
  link
}

fn Airline.clean_up(edit self, take work: Work) {
  if work is :quote(leg, _) { @release_seat(leg, "canceled") }
}

fn Airline.release_seat(edit self, leg: Leg, reason: Str) {
  @seats_held -= 1
  Console.print("  {leg.name}: {reason}, seat released")
}

fn Airline.run(edit self, edit tasks: Tasks, max_steps: Size) {
  tasks.run(max_steps, edit self, Airline.step, Airline.clean_up)
  for leg, quote in @quotes {
    if tasks.priority(quote) is some(priority) {
      Console.print("  {leg.name}: priority {priority}")
    }
  }
}

fn main() {
  var tasks = Tasks.new(), airline = Airline {}
  ann = tasks.add_customer(priority: 200)
  tasks.spawn(ann.search, :start_search([
    Route { legs: [:london_denver], cap: 255 },
    Route { legs: [:london_boston, :boston_denver], cap: 120 },
  ]))

  bo = tasks.add_customer(priority: 60)
  bos_fare = tasks.spawn(bo.search, :start_search([
    Route { legs: [:boston_denver], cap: 255 },
    Route { legs: [:boston_chicago, :chicago_denver], cap: 10 },
  ]))

  Console.print("Ann (200) searches from London to Denver, and Bo (60) from Boston.")
  airline.run(edit tasks, 100)

  Console.print("Ann gives up. Bo still wants the leg that they share.")
  tasks.abandon(ann)
  airline.run(edit tasks, 0)

  Console.print("Bo's search runs to its end.")
  airline.run(edit tasks, 1000)
  fare = tasks.value(bos_fare.target) else panic("1000 steps are enough for any of the routes")
  Console.print("Bo's fare is ${fare}, and {airline.seats_held} seats are still held.")
}
