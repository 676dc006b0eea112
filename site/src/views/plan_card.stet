// The plan for all wishes: the button that asks for one, the search, and what it found.
import icons { Icon }
import ../atlas
import ../hints
import ../plans
import ../rules/painting { Painting }
import ../rules/plan { Plan, most_steps }
import ../verdict
import ../wording
import ./hint_list { PreviewBar, PreviewButton, Setback }

// Its buttons come and go, and it takes the focus from any that goes.
pub view Planning() {
  <section class="planning" aria-label="The plan" tabindex="-1">
    if plans.offered is some(offered) {
      <h2>"Plan for all wishes"</h2>
      <ol>
        for at in 0..offered.steps.size { <StepRow offered={offered} at={at}/> }
      </ol>
    }
    // This is always there, so that a screen reader tells of each change to it.
    <div class="findings" role="status">
      if plans.offered is some(offered) {
        <Summary hers={offered.painting} last={offered.end()}/>
      } else if plans.stage is :searching(rounds_done) {
        <p class="searching">
          <span class="spinner" aria-hidden="true"></span>
          "Looking for a plan: step {rounds_done + 1} of up to {most_steps}…"
        </p>
      } else if plans.stage is :fruitless {
        <p>{wording.no_plan(atlas.painting)}</p>
      }
    </div>
    if plans.offered is some(offered) {
      <button class="primary" on.click={apply(offered.steps.size)}>"Apply plan"</button>
    } else if plans.stage is :searching(_) {
      <button on.click={plans.stop()}>"Stop"</button>
    } else {
      <button on.click={plans.search()}><Icon name={icons.route}/>"Plan for all wishes"</button>
    }
  </section>
}

view StepRow(offered: Plan, at: Int) {
  live title = wording.step_title(offered, at)

  <li>
    <h3>{@title}</h3>
    <p>"For {verdict.name_of(offered.steps[at].wish, offered.painting)}"</p>
    <PreviewButton
      label="Preview step {at + 1}: {@title}"
      pick={:step(at + 1)}
      is_previewed={hints.previewed_step == at + 1}
    />
  </li>
}

pub view StepBar(offered: Plan, number: Int) {
  <PreviewBar
    heading="Preview up to step {number}"
    title={wording.step_title(offered, number - 1)}
    on.keep={apply(number)}
  />
}

view Summary(hers: Painting, last: Painting) {
  live unmet = wording.still_unmet(hers, last)

  <p>
    <b class.success={@unmet is none}>"{wording.plan_gain(hers, last)} "</b>
    {wording.plan_cost(hers, last)}
  </p>
  if wording.plan_warning(hers, last) is some(warning) {
    <p><Setback warning={warning}/></p>
  }
  if @unmet is some(names) { <p class="unmet">{names}</p> }
}

// The plan goes once it's taken, so the focus moves to the verdict, as it does from a hint.
fn apply(count: Int) {
  plans.apply(count)
  Window.focus("verdict")
}
