// The search for a plan for all her wishes, and the plan that's on offer.
import worker
import ./atlas
import ./rules/plan { Plan }
import ./rules/planner { Search }

pub type Stage = unasked | searching(rounds_done: Int) | fruitless | found(Plan)

pub var stage = Stage.unasked

pub live offered: Plan? = current_plan()

fn current_plan() -> Plan? {
  // A plan that was worked out for some other painting is never shown.
  claim if result is some(it) { it.painting == atlas.painting }
  claim if @stage is :found(it) and it.painting == atlas.painting { result == it }

  if @stage is :found(it) and it.painting == atlas.painting { it } else { none }
}

pub action search() {
  skip if running

  claim never uses Storage
  claim never uses atlas.sketch

  var so_far = Search(atlas.painting)
  while not so_far.is_over() {
    @stage = :searching(so_far.rounds)
    so_far = await next_round(so_far)
  }

  @stage = if so_far.plan() is some(best) { :found(best) } else { :fruitless }
}

// With many wishes a round takes seconds, so it's done in a worker. If the worker's script can't be
// loaded, as it may not with no connection, the page does the round itself.
fn next_round(so_far: Search) -> Search {
  if await worker.run(() => so_far.after_round()) is some(further) { return further }
  await sleep(20ms)
  so_far.after_round()
}

// Ends the search, and withdraws whatever it found.
pub fn stop() {
  search.stop()
  @stage = :unasked
}

task follow_painting {
  restart on atlas.painting

  stop()
}

// Replaces the painting with the one that was rerun for the first `count` steps of the plan.
pub fn apply(count: Int) {
  claim before atlas.replace(painting) {
    old @stage is :found(it)
      and it.painting == old atlas.painting
      and 1 <= count <= it.steps.size
      and identical(it.steps[count - 1].hint.after, painting)
  }

  spec is_offered = old @offered is some(it) and 1 <= count <= it.steps.size
  claim atlas.replace.calls.size == if is_offered { 1 } else { 0 }
  claim never uses Storage except [atlas.replace]
  claim never uses atlas.sketch except [atlas.replace]

  step = @offered?.steps.get(count - 1) else return
  atlas.replace(step.hint.after)
}
