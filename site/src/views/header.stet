// The bar along the top of the page.
import icons { Icon }
import ../atlas
import ../desk
import ./file_menus { FileMenus }
import ./tools { Toolbox }

pub view Header() {
  <header class="bar">
    <div class="titles">
      <h1>"Invented World Climate"</h1>
      <input
        aria-label="Map's title"
        placeholder="Name your world"
        maxlength="60"
        autocomplete="off"
        value={atlas.painting.title}
        on.input={atlas.adjust(:title, it => it.retitle(value))}
        on.change={atlas.stop_adjusting()}
      />
    </div>
    <Toolbox/>
    <div class="actions">
      <button
        class="ghost icon"
        aria-label="Undo"
        data-tip="Undo"
        disabled={not atlas.can_undo}
        on.click={atlas.undo()}
      >
        <Icon name={icons.undo_2}/>
      </button>
      <button
        class="ghost icon"
        aria-label="Redo"
        data-tip="Redo"
        disabled={not atlas.can_redo}
        on.click={atlas.redo()}
      >
        <Icon name={icons.redo_2}/>
      </button>
      <FileMenus/>
      <button class="ghost icon" aria-label="Help" data-tip="Help" on.click={desk.show_help(true)}>
        <Icon name={icons.circle_question_mark}/>
      </button>
    </div>
  </header>
}
