import ../rules/geography { Ground }
import ../rules/landscape { Landscape }

pub const sea: Literal = "#9fc3c6"
pub const sand: Literal = "#efe2bd"

pub table of_landscape(landscape: Landscape) -> Literal {
  :desert     => "#f3dc9c"
  :scrub      => "#dfbd8a"
  :savanna    => "#d3cb6e"
  :jungle     => "#5ba56b"
  :steppe     => "#d9dba2"
  :forest     => "#a3c279"
  :rainforest => "#6fae8f"
  :pinewood   => "#8fae98"
  :tundra     => "#cbc6b8"
  :ice        => "#f3f6f5"
}

pub table of_ground(ground: Ground) -> Literal {
  :sea       => sea
  :plains    => "#d6dfae"
  :hills     => "#e3d69b"
  :highlands => "#d6b57f"
  :mountains => "#b48f6e"
  :peaks     => "#f0ebe4"
}
