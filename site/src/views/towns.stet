// Towns: their marks on the map, and the form that names one.
import browser
import icons { Icon }
import ../atlas
import ../drawing/layout
import ../rules/grid { Cell }

pub view TownMarks() {
  for cell, name in atlas.painting.towns key cell {
    (at, label) = (layout.center(cell), layout.town_label(cell, name))
    <g class="town">
      <circle cx={at.x} cy={at.y} r="19"/>
      <text x={label.x} y={label.y} text-anchor={label.anchor.name}>{name}</text>
    </g>
  }
}

pub view TownForm(cell: Cell, name: Text) {
  <div class="town-form">
    <label>
      "Town's name"
      <input
        id="town-name"
        maxlength="30"
        autocomplete="off"
        value={name}
        on.input={atlas.adjust(:town_name, it => it.name_town(cell, value))}
        on.focus={document.element("input#town-name").select()}
        on.change={atlas.stop_adjusting()}
      />
    </label>
    <button on.click={atlas.change(it => it.remove_town(cell))}>
      <Icon name={icons.trash_2}/>"Remove"
    </button>
  </div>
}
