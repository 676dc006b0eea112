// The hints for the chosen wish.
import icons { Icon }
import ../drawing/outline
import ../hints { Pick }
import ../rules/advice { Advice, Hint }
import ../rules/grid { Cell }
import ../rules/proposal { Kind }
import ../wording

pub view HintList() {
  <section class="hints stack">
    <h2>"What might help"</h2>
    if hints.advice is some(advice) {
      if advice.hints.is_empty() {
        <p class="tally">{wording.no_hint(advice)}</p>
      } else {
        <ul>
          for hint in advice.hints key hint.proposal.kind {
            <HintCard hint={hint} advice={advice}/>
          }
        </ul>
        <p class="tally muted">
          "The world was rerun with {advice.reruns} changes, and these are the best of each kind that helped."
        </p>
      }
    } else {
      <p class="muted" role="status">"Rerunning the world with ridges, inlets and other winds…"</p>
    }
  </section>
}

view HintCard(hint: Hint, advice: Advice) {
  live kind = hint.proposal.kind
  live title = wording.title(hint, advice)
  live is_previewed = hints.previewed?.proposal.kind == @kind

  <li class.previewed={@is_previewed}>
    <h3>{@title}</h3>
    <p>
      <b class.success={hint.granted == advice.wish.cells.size}>"{wording.gain(hint, advice)} "</b>
      {wording.cost(hint, advice)}
      if wording.warning(hint, advice) is some(warning) { <Setback warning={warning}/> }
    </p>
    <PreviewButton label="Preview: {@title}" pick={:hint(@kind)} is_previewed={@is_previewed}/>
    // Another hint may have taken this one's place by the second half of a double click.
    <button
      class="small"
      aria-label="Apply: {@title}"
      on.click={if event.click_count <= 1 { apply(@kind) }}
    >
      "Apply"
    </button>
  </li>
}

pub view Setback(warning: Str) {
  <strong class="setback warning"><Icon name={icons.triangle_alert}/>" {warning}"</strong>
}

pub view PreviewButton(label: Str, pick: Pick, is_previewed: Bool, is_disabled: Bool = false) {
  <button
    class="small icon"
    aria-label={label}
    data-tip="Preview on the map"
    aria-pressed={is_previewed}
    disabled={is_disabled}
    on.click={if is_previewed { hints.preview(none) } else { preview(pick) }}
  >
    <Icon name={icons.eye}/>
  </button>
}

// On a phone, the map may have been scrolled out of sight.
fn preview(pick: Pick) {
  hints.preview(pick)
  Window.scroll_into_view("preview")
}

// The button goes with its hint, so the focus moves to the verdict, which says what happened.
fn apply(kind: Kind) {
  hints.apply(kind)
  Window.focus("verdict")
}

pub view HintBar(hint: Hint, advice: Advice) {
  <PreviewBar
    heading="Preview"
    title={wording.title(hint, advice)}
    on.keep={apply(hint.proposal.kind)}
  />
}

// Takes the place of the paints while the map shows a hint or a step. A `refusal` takes the place
// of "Keep it".
pub view PreviewBar(heading: Str, title: Str, refusal: Str? = none, on.keep) {
  <div id="preview" class="preview" role="status">
    <Icon name={icons.eye}/>
    <p>"{heading}: " <b>{title}</b></p>
    if refusal is some(reason) {
      <strong class="refusal warning">{reason}</strong>
    } else {
      <button class="primary" on.click={on.keep()}>"Keep it"</button>
    }
    <button on.click={hints.preview(none)}>"Back to my map"</button>
  </div>
}

// Outlines the ground that a preview changes, on the map.
pub view Footprint(cells: [Cell]) {
  <path class="footprint" d={outline.around_cells(cells)}/>
}
