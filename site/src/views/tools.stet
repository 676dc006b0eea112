// The tools, and the row of paints and brushes above the map.
import icons { Icon }
import ../brush { BrushSize, Tool }
import ../drawing/colors
import ../drawing/symbols
import ../preview
import ../rules/geography { Ground }
import ../rules/landscape { Landscape }
import ./layers { LandscapeSwatch, Swatch }
import ./previewing { PreviewBar }

pub view Toolbox() {
  <div class="segmented toolbox" role="group" aria-label="Tool">
    for tool in Tool.all {
      <button aria-pressed={brush.tool == tool} on.click={brush.choose_tool(tool)}>
        <Icon name={icon_of(tool)}/>{tool.label}
      </button>
    }
  </div>
}

table icon_of(tool: Tool) -> icons.Drawing {
  :land => icons.mountain
  :wish => icons.sparkles
  :lock => icons.lock
  :town => icons.castle
  :ask  => icons.wind
}

// A preview's bar lies over the paints, so that the map doesn't shift when it comes or goes.
pub view Paints() {
  <div class="shelf">
    <div class="paints" class.covered={preview.current is not none}>
      match brush.tool {
        :land => <Grounds/>
        :wish => <Landscapes/>
        :lock => <Locking/>
        :town => <p>"Click dry land to found a town, or click a town to rename or remove it."</p>
        :ask => <p>
          "Click a hex to trace the air that reaches it. When you've zoomed in, drag to pan."
        </p>
      }
      if brush.tool.paints { <Sizes/> }
    </div>
    if preview.current is some(shown) { <PreviewBar shown={shown}/> }
  </div>
}

view Grounds() {
  <div class="pots" role="group" aria-label="Ground to paint">
    for ground in Ground.all {
      color = colors.of_ground(ground)
      <button
        class="pot"
        aria-pressed={brush.ground == ground}
        on.click={brush.choose_ground(ground)}
      >
        <Swatch color={color} symbol={symbols.of_ground(ground, color)} scale={0.66}/>
        {ground.label}
      </button>
    }
  </div>
}

view Landscapes() {
  <div class="pots" role="group" aria-label="Landscape to wish for">
    for landscape in Landscape.all {
      <button
        class="pot"
        aria-pressed={brush.wanted == landscape}
        on.click={brush.choose_wanted(landscape)}
      >
        <LandscapeSwatch landscape={landscape}/>
        {landscape.label}
      </button>
    }
    <button class="pot" aria-pressed={brush.wanted is none} on.click={brush.choose_wanted(none)}>
      <Icon name={icons.eraser} class="swatch glyph"/>
      "Erase"
    </button>
  </div>
}

view Locking() {
  <div class="pots" role="group" aria-label="Lock or unlock">
    <button class="pot" aria-pressed={brush.is_locking} on.click={brush.choose_locking(true)}>
      <Icon name={icons.lock} class="swatch glyph"/>
      "Lock"
    </button>
    <button class="pot" aria-pressed={not brush.is_locking} on.click={brush.choose_locking(false)}>
      <Icon name={icons.lock_open} class="swatch glyph"/>
      "Unlock"
    </button>
  </div>
  <p class="aside">"No hint or plan changes locked ground."</p>
}

view Sizes() {
  <div class="segmented" role="group" aria-label="Brush size">
    for size in BrushSize.all {
      <button
        class="icon"
        aria-label={size.label}
        data-tip={size.label}
        aria-pressed={brush.size == size}
        on.click={brush.choose_size(size)}
      >
        <svg viewBox="-10 -10 20 20" width="18" height="18" aria-hidden="true">
          <circle r={3 + 3 * size.radius} fill="currentColor"/>
        </svg>
      </button>
    }
  </div>
}
