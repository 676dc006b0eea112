// How to use the page, and how its climate works.
import widgets/dialog
import widgets/shortcuts
import ../atlas
import ../commands
import ../desk

pub view Help() {
  <dialog.Dialog class="help" aria-label="How it works" on.close={desk.show_help(false)}>
    <h2 tabindex="-1" autofocus>"How it works"</h2>
    <div class="columns">
      <div class="wide">
        <ol>
          <li>
            <b>"Paint land."</b>" Draw coasts and heights, and choose the winds and latitudes."
          </li>
          <li><b>"Paint wishes."</b>" Mark where your story needs a desert, a forest or ice."</li>
          <li>
            <b>"Take a hint."</b>
            " Where the climate disagrees, the page tries ridges, inlets and other changes. It"
            " offers one only if a rerun shows that it helps, and spoils no wish that's granted."
          </li>
          <li>
            <b>"Or ask for a plan."</b>
            " It's up to six hints that work together for all your wishes. First lock any ground,"
            " winds or latitudes that your story has settled, and no hint or plan will change them."
            " Then leave out any step that you don't want."
          </li>
        </ol>
        <h3>"The climate"</h3>
        <p>
          "Each season's wind crosses the map in straight lines. The air takes up water over the"
          " sea, and drops a little on every hex and much more on rising ground. Behind a range it"
          " sinks and clears, which leaves a rain shadow. A hex's warmth comes from its latitude"
          " and its height, and its warmth and rain decide what grows there."
        </p>
        <p>
          "Sea at the edge of the map counts as open ocean, and land there as a dry continent."
          " There are no currents or storms, and rivers water nothing. It's meant to make a story"
          " plausible, and not to forecast."
        </p>
      </div>
      <div>
        <shortcuts.Sheet commands={commands.all}/>
        <p class="muted">"On the map, the arrow keys move and Enter uses the tool."</p>
        <p class="muted">
          "Undo keeps your last {atlas.changes_kept.with_commas()} changes, while this page stays open."
        </p>
      </div>
    </div>
    <footer>
      <button class="primary" on.click={desk.show_help(false)}>"Back to the map"</button>
    </footer>
  </dialog.Dialog>
}
