fn grows(warmth: Warmth, rain: Rainfall) -> Landscape { Climate { warmth, rain }.landscape() }

test "places on the Earth get the landscape that they have" {
  expect grows(220, 25) == :desert       // Cairo
  expect grows(270, 2300) == :jungle     // Manaus
  expect grows(190, 900) == :savanna     // Nairobi
  expect grows(210, 280) == :scrub       // Alice Springs
  expect grows(35, 320) == :steppe       // Astana
  expect grows(120, 640) == :forest      // Paris
  expect grows(80, 2400) == :rainforest  // Bergen
  expect grows(30, 600) == :pinewood     // Umeå
  expect grows(-40, 200) == :tundra      // Longyearbyen
  expect grows(-550, 20) == :ice         // Vostok
}

test "a miss says which way a climate is wrong, and by how much" {
  mild = Climate { warmth: 150, rain: 800 }
  expect Landscape.desert.miss(mild) == Miss { warmth: 0, rain: 551 }
  expect Landscape.jungle.miss(mild) == Miss { warmth: -30, rain: -400 }
  expect Landscape.jungle.gap(mild) == 700
}
