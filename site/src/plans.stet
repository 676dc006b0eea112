// The search for a plan for all her wishes, and the plan that's on offer.
import worker
import ./atlas
import ./rules/planner { Search }
import ./rules/trimming { TrimmedPlan }
import ./rules/vetting

pub type Stage = unasked | searching(rounds_done: Int) | fruitless | found(TrimmedPlan)

pub var stage = Stage.unasked

pub live offered: TrimmedPlan? = current_plan()

fn current_plan() -> TrimmedPlan? {
  // A plan that was worked out for some other painting is never shown.
  claim if result is some(it) { it.found.painting == atlas.painting }
  claim if @stage is :found(it) and it.found.painting == atlas.painting { result == it }

  if @stage is :found(it) and it.found.painting == atlas.painting { it } else { none }
}

pub action search() {
  skip if running

  claim never uses Storage
  claim never uses atlas.sketch

  var so_far = Search(atlas.painting)
  while not so_far.is_over() {
    @stage = :searching(so_far.rounds)
    so_far = await next_round(so_far)
  }

  @stage = if so_far.plan() is some(best) {
    :found(TrimmedPlan { found: best })
  } else {
    :fruitless
  }
}

// With many wishes a round takes seconds, so it's done in a worker. If the worker's script can't be
// loaded, as it may not with no connection, the page does the round itself.
fn next_round(so_far: Search) -> Search {
  if await worker.run(() => so_far.after_round()) is some(further) { return further }
  await sleep(20ms)
  so_far.after_round()
}

// Ends the search, and withdraws whatever it found, with the ticks on its steps.
pub fn stop() {
  search.stop()
  @stage = :unasked
}

task follow_painting {
  restart on atlas.settled

  stop()
}

// Leaves the step with this number out of the plan, or puts it back.
pub fn leave_out(number: Int, is_left_out: Bool) {
  // It neither saves a painting nor drafts one.
  claim never uses Storage
  claim never uses atlas.sketch

  claim if old @stage is :found(was) {
    @stage is :found(now)
      and identical(now.found, was.found)
      and now.left_out.has(number) == is_left_out
  }

  if edit @stage is :found(it) { it.leave_out(number, is_left_out) }
}

// "Apply plan" takes the whole plan, and "Keep it" the steps up to the one with this number.
pub type Portion = whole | up_to(number: Int)

// Replaces the painting with the one that's rerun for those of the steps that are left.
pub fn apply(portion: Portion) {
  claim before atlas.replace(painting) {
    old @stage is :found(it) and it.found.painting == old atlas.painting and match portion {
      :whole =>
        vetting.objection(it) is none and it.end() is some(last) and identical(last, painting)
      :up_to(number) => vetting.can_keep(it, number)
        and it.after(number) is some(reached)
        and identical(reached, painting)
    }
  }

  spec is_offered = old @offered is some(it) and match portion {
    :whole => vetting.objection(it) is none
    :up_to(number) => vetting.can_keep(it, number)
  }

  claim atlas.replace.calls.size == if is_offered { 1 } else { 0 }
  claim never uses Storage except [atlas.replace]
  claim never uses atlas.sketch except [atlas.replace]

  trimmed = @offered else return
  (count, is_allowed) = match portion {
    :whole => (trimmed.size(), vetting.objection(trimmed) is none)
    :up_to(number) => (number, vetting.can_keep(trimmed, number))
  }

  if is_allowed and trimmed.after(count) is some(reached) { atlas.replace(reached) }
}
