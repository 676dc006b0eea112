import ../rules/geography { Geography }
import ../rules/sample

test "a dry world has no rivers, and a wet one has" {
  expect layers(World.of(Geography.all_of(:hills))).all(layer => layer.path.is_empty())
  expect layers(World.of(sample.painting().land)).all(layer => not layer.path.is_empty())
}
