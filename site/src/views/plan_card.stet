// The plan for all wishes: the button that asks for one, the search, and what it found.
import icons { Icon }
import ../atlas
import ../plans
import ../rules/painting { Painting }
import ../rules/plan { most_steps }
import ../rules/trimming { TrimmedPlan }
import ../rules/vetting
import ../verdict
import ../wording
import ./hint_list { Setback }
import ./previewing { PreviewButton }

// Its buttons come and go, and it takes the focus from any that goes.
pub view Planning() {
  live objection = if plans.offered is some(offered) { vetting.objection(offered) } else { none }

  <section class="planning" aria-label="The plan" tabindex="-1">
    if plans.offered is some(offered) {
      <h2>"Plan for all wishes"</h2>
      <ol>
        for number in 1..=offered.size() { <StepRow offered={offered} number={number}/> }
      </ol>
    }
    // This is always there, so that a screen reader tells of each change to it.
    <div class="findings" role="status">
      if plans.offered is some(offered) {
        if @objection != :no_step_left and offered.end() is some(last) {
          <Summary hers={offered.found.painting} last={last}/>
        }
        if @objection is some(objection) {
          <p class="objection"><b>{wording.nothing_to_apply(objection)}</b></p>
        }
      } else if plans.stage is :searching(rounds_done) {
        <p class="searching">
          <span class="spinner" aria-hidden="true"></span>
          "Looking for a plan: step {rounds_done + 1} of up to {most_steps}…"
        </p>
      } else if plans.stage is :fruitless {
        <p>{wording.no_plan(atlas.painting)}</p>
      }
    </div>
    if plans.offered is not none {
      if @objection is none {
        <button class="primary" on.click={apply()}>"Apply plan"</button>
      }
    } else if plans.stage is :searching(_) {
      <button on.click={plans.stop()}>"Stop"</button>
    } else {
      <button on.click={plans.search()}><Icon name={icons.route}/>"Plan for all wishes"</button>
    }
  </section>
}

view StepRow(offered: TrimmedPlan, number: Int) {
  live title = wording.step_title(offered.found, number)
  live wish_name = verdict.name_of(offered.found.step(number).wish, offered.found.painting)
  live is_left_out = offered.left_out.has(number)
  live is_futile = vetting.no_longer_helps(put_back(offered, number), number)

  <li class.left-out={@is_left_out}>
    <h3>{@title}</h3>
    // A step that's left out keeps room for its warning, so that its box stays under the finger.
    <p class="steady">
      if @is_left_out or not @is_futile { <span>"For {@wish_name}"</span> }
      if @is_futile {
        <span class.spare={@is_left_out}><Setback warning="No longer helps {@wish_name}"/></span>
      }
    </p>
    <PreviewButton
      label="Preview step {number}: {@title}"
      pick={:step(number)}
      is_disabled={not offered.can_preview(number)}
    />
    <div class="leaving">
      <label>
        <input
          type="checkbox"
          aria-label="Leave out step {number}: {@title}"
          checked={@is_left_out}
          on.change={plans.leave_out(number, checked)}
        />
        "Leave out"
      </label>
      if @is_left_out { <span class="badge warning">"Left out"</span> }
    </div>
  </li>
}

fn put_back(take trimmed: TrimmedPlan, number: Int) -> TrimmedPlan {
  trimmed.leave_out(number, false)
  trimmed
}

view Summary(hers: Painting, last: Painting) {
  live unmet = wording.still_unmet(hers, last)

  <p>
    <b class.success={@unmet is none}>"{wording.plan_gain(hers, last)} "</b>
    {wording.plan_cost(hers, last)}
  </p>
  if wording.plan_warning(hers, last) is some(warning) {
    <p><Setback warning={warning}/></p>
  }
  if @unmet is some(names) { <p class="unmet">{names}</p> }
}

// The plan goes once it's taken, so the focus moves to the verdict, as it does from a hint.
fn apply() {
  plans.apply(:whole)
  Window.focus("verdict")
}
