// The hints for the chosen wish.
import icons { Icon }
import ../hints
import ../preview { Pick }
import ../rules/advice { Advice, Hint }
import ../rules/proposal { Kind }
import ../wording
import ./previewing { PreviewButton }

pub view HintList() {
  <section class="hints stack">
    <h2>"What might help"</h2>
    if hints.advice is some(advice) {
      if advice.hints.is_empty() {
        <p class="tally">{wording.no_hint(advice)}</p>
      } else {
        <ul>
          for hint in advice.hints key hint.proposal.kind {
            <HintCard hint={hint} advice={advice}/>
          }
        </ul>
        <p class="tally muted">
          "The world was rerun with {advice.reruns} changes, and these are the best of each kind that helped."
        </p>
      }
    } else {
      <p class="muted" role="status">"Rerunning the world with ridges, inlets and other winds…"</p>
    }
  </section>
}

view HintCard(hint: Hint, advice: Advice) {
  live kind = hint.proposal.kind
  live title = wording.title(hint, advice)

  <li class.previewed={preview.current?.pick == Pick.hint(@kind)}>
    <h3>{@title}</h3>
    <p>
      <b class.success={hint.granted == advice.wish.cells.size}>"{wording.gain(hint, advice)} "</b>
      {wording.cost(hint, advice)}
      if wording.warning(hint, advice) is some(warning) { <Setback warning={warning}/> }
    </p>
    <PreviewButton label="Preview: {@title}" pick={:hint(@kind)}/>
    // Another hint may have taken this one's place by the second half of a double click.
    <button
      class="small"
      aria-label="Apply: {@title}"
      on.click={if event.click_count <= 1 { apply(@kind) }}
    >
      "Apply"
    </button>
  </li>
}

pub view Setback(warning: Str) {
  <strong class="setback warning"><Icon name={icons.triangle_alert}/>" {warning}"</strong>
}

// The button goes with its hint, so the focus moves to the verdict, which says what happened.
fn apply(kind: Kind) {
  hints.apply(kind)
  Window.focus("verdict")
}
