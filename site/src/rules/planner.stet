// Looks for the best plan, in rounds. Each round adds a step to the best chains that the last one
// found. It's limited by a count and never by time, so the same map always gives the same plan.
import ./geography { Geography }
import ./outcome
import ./painting { Painting }
import ./plan { Chain, Plan, most_steps, unmet_in }

// A round takes up no further chain once it has worked out this many wishes' hints. On drawn maps
// with three wishes, half as many missed one full plan in seven, and four times as many found few
// more.
const usual_breadth = 24

// The lower the better: the most hexes granted, then the lowest cost, then the fewest steps.
fn merit(chain: Chain) -> (Int, Int, Int) {
  (-chain.granted, outcome.cost_of_all(chain.painting, chain.end()).hexes.size, chain.steps.size)
}

// A chain with its merit, which takes two runs of the world to work out.
type Trial { chain: Chain, merit: (Int, Int, Int) }

fn Trial.new(take chain: Chain) -> Trial { Trial { merit: merit(chain), chain } }

fn Trial.grants_all(self) -> Bool { @chain.granted == @chain.painting.wishes.size }

fn Trial.cost(self) -> Int { @merit.1 }

pub type Search {
  breadth: Size,
  pub readonly rounds: Int,
  best: Trial,
  // Where she'd be by now if she had always taken the first hint, or none once there was none. It's
  // followed however poor it looks, so that the plan is never worse.
  by_first_hints: Chain?,
  // The chains for the next round, with the best first.
  leads: List<Trial>,
  // Where the chains that have been taken up end. Steps in another order often end there too.
  followed: List<Geography> = [],
}

pub fn Search.new(painting: Painting, breadth: Size = usual_breadth) -> Search {
  start = Trial(Chain(painting))
  Search { breadth, rounds: 0, best: start, by_first_hints: start.chain, leads: [start] }
}

pub fn Search.is_over(self) -> Bool {
  @rounds == most_steps or (@leads.is_empty() and @by_first_hints is none)
}

// None unless some chain grants more than her map does.
pub fn Search.plan(self) -> Plan? { Plan.of(@best.chain) }

pub fn Search.after_round(self) -> Search {
  require not @is_over()

  var further = copy self
  further.do_round()
  further
}

fn Search.do_round(edit self) {
  leads = replace(edit @leads, [])
  @by_first_hints = if @by_first_hints is some(chain) { with_first_hint(chain) } else { none }
  if @by_first_hints is some(chain) { @consider(Trial(chain)) }

  var asked = 0
  for lead in leads {
    if asked >= @breadth { break }
    if not @is_promising(lead) { continue }
    @followed.push(lead.chain.end().land)
    for wish in unmet_in(lead.chain.end()) {
      asked += 1
      for longer in lead.chain.extended(wish) { @consider(Trial(longer)) }
    }
  }

  @rounds += 1
}

// The chain with the first hint of the first wish that has one.
fn with_first_hint(chain: Chain) -> Chain? {
  for wish in unmet_in(chain.end()) {
    if chain.extended(wish).first() is some(longer) { return longer }
  }

  none
}

fn Search.consider(edit self, trial: Trial) {
  if trial.merit < @best.merit { @best = trial }

  land = trial.chain.end().land
  if not @is_promising(trial) or @leads.any(lead => lead.chain.end().land == land) { return }
  @leads.insert(@leads.partition_point(lead => lead.merit <= trial.merit), trial)
  if @leads.size > @breadth { _ = @leads.pop() }
}

// Once everything can be granted only the cost is left to beat, and a step seldom lowers that.
fn Search.is_promising(self, trial: Trial) -> Bool {
  is_too_costly = @best.grants_all() and trial.cost() >= @best.cost()
  not is_too_costly and not @followed.has(trial.chain.end().land)
}
