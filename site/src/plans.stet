// The search for a plan for all her wishes, and the plan that's on offer.
import worker
import widgets/toasts
import ./atlas
import ./rules/plan { Plan }
import ./rules/planner { Search }

pub type Stage = unasked | searching(rounds_done: Int) | fruitless | found(Plan)

pub var stage = Stage.unasked

pub live offered: Plan? = current_plan()

fn current_plan() -> Plan? {
  // A plan that was worked out for some other painting is never shown.
  claim if result is some(it) { it.painting == atlas.painting }
  claim if @stage is :found(it) and it.painting == atlas.painting { result == it }

  if @stage is :found(it) and it.painting == atlas.painting { it } else { none }
}

// It takes seconds, or with many wishes much longer, so it's done off the page's thread.
pub action search() {
  skip if running

  claim never uses Storage
  claim never uses atlas.sketch

  painting = copy atlas.painting
  @stage = :searching(0)
  var kept = await worker.keep(() => Search(painting)) else return give_up()
  var rounds_done = 0
  while await kept.run(it => not it.is_over()) {
    @stage = :searching(rounds_done)
    await kept.run(it => it.do_round())
    rounds_done += 1
  }

  best = await kept.run(it => it.plan())
  @stage = if best is some(it) { :found(it) } else { :fruitless }
}

fn give_up() {
  @stage = :unasked
  toasts.show("The search couldn't start. Check your connection, and try again.", kind: :error)
}

// Ends the search, and withdraws whatever it found.
pub fn stop() {
  search.stop()
  @stage = :unasked
}

task follow_painting {
  restart on atlas.painting

  stop()
}

// Replaces the painting with the one that was rerun for the first `count` steps of the plan.
pub fn apply(count: Int) {
  claim before atlas.replace(painting) {
    old @stage is :found(it)
      and it.painting == old atlas.painting
      and 1 <= count <= it.steps.size
      and identical(it.steps[count - 1].hint.after, painting)
  }

  spec is_offered = old @offered is some(it) and 1 <= count <= it.steps.size
  claim atlas.replace.calls.size == if is_offered { 1 } else { 0 }
  claim never uses Storage except [atlas.replace]
  claim never uses atlas.sketch except [atlas.replace]

  step = @offered?.steps.get(count - 1) else return
  atlas.replace(step.hint.after)
}
