// A preview of a hint or a step: the button that starts it, its bar, and its outline on the map.
import icons { Icon }
import ../drawing/outline
import ../hints
import ../plans
import ../preview { Pick, Preview }
import ../wording

pub view PreviewButton(label: Str, pick: Pick, is_disabled: Bool = false) {
  live is_previewed = preview.current?.pick == pick

  <button
    class="small icon"
    aria-label={label}
    data-tip="Preview on the map"
    aria-pressed={@is_previewed}
    disabled={is_disabled}
    on.click={if @is_previewed { preview.show(none) } else { start(pick) }}
  >
    <Icon name={icons.eye}/>
  </button>
}

// On a phone, the map may have been scrolled out of sight.
fn start(pick: Pick) {
  preview.show(pick)
  Window.scroll_into_view("preview")
}

// Takes the place of the paints while the map shows a hint or a step.
pub view PreviewBar(shown: Preview) {
  live heading = if shown.pick is :step(number) { "Preview up to step {number}" } else { "Preview" }

  <div id="preview" class="preview" role="status">
    <Icon name={icons.eye}/>
    <p>"{@heading}: " <b>{shown.title}</b></p>
    if shown.flaw is some(flaw) {
      <strong class="refusal warning">{wording.cannot_keep(flaw)}</strong>
    } else {
      <button class="primary" on.click={keep(shown.pick)}>"Keep it"</button>
    }
    <button on.click={preview.show(none)}>"Back to my map"</button>
  </div>
}

// The bar goes with its preview, so the focus moves to the verdict, which says what happened.
fn keep(pick: Pick) {
  match pick {
    :hint(kind) => hints.apply(kind)
    :step(number) => plans.apply(:up_to(number))
  }

  Window.focus("verdict")
}

// Outlines the ground that a preview changes, on the map.
pub view Footprint(shown: Preview) {
  <path class="footprint" d={outline.around_cells(shown.reshaped)}/>
}
