// A preview of a hint or a step: the button that starts it, its bar, and its outline on the map.
import icons { Icon }
import ../drawing/outline
import ../hints
import ../plans
import ../preview { Pick, Preview }
import ../rules/vetting
import ../wording

pub view PreviewButton(label: Str, pick: Pick, is_disabled: Bool = false) {
  live is_previewed = preview.is_of(pick)

  <button
    class="small icon"
    aria-label={label}
    data-tip="Preview on the map"
    aria-pressed={@is_previewed}
    disabled={is_disabled}
    on.click={if @is_previewed { preview.show(none) } else { start(pick) }}
  >
    <Icon name={icons.eye}/>
  </button>
}

// On a phone, the map may have been scrolled out of sight.
fn start(pick: Pick) {
  preview.show(pick)
  Window.scroll_into_view("preview")
}

// Takes the place of the paints while the map shows a hint or a step.
pub view PreviewBar(shown: Preview) {
  match shown {
    :hint(hint, advice) => <Bar
      heading="Preview"
      title={wording.title(hint, advice)}
      on.keep={hints.apply(hint.proposal.kind)}
    />
    :step(number, plan) => <Bar
      heading="Preview up to step {number}"
      title={wording.step_title(plan.found, number)}
      refusal={vetting.flaw_up_to(plan, number).map(flaw => wording.cannot_keep(flaw))}
      on.keep={plans.apply(:up_to(number))}
    />
  }
}

// A `refusal` takes the place of "Keep it".
view Bar(heading: Str, title: Str, refusal: Str? = none, on.keep) {
  // The bar goes with its preview, so the focus moves to the verdict, which says what happened.
  fn keep() {
    on.keep()
    Window.focus("verdict")
  }

  <div id="preview" class="preview" role="status">
    <Icon name={icons.eye}/>
    <p>"{heading}: " <b>{title}</b></p>
    if refusal is some(reason) {
      <strong class="refusal warning">{reason}</strong>
    } else {
      <button class="primary" on.click={keep()}>"Keep it"</button>
    }
    <button on.click={preview.show(none)}>"Back to my map"</button>
  </div>
}

// Outlines the ground that a preview changes, on the map.
pub view Footprint(shown: Preview) {
  <path class="footprint" d={outline.around_cells(shown.reshaped())}/>
}
