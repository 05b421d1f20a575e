import math { pi }
import ./sea { Eddy }
import ./shape { Share }

const eddy = Eddy { home: Vector { x: 1600.0, y: 3000.0 }, radius: 500.0, swirl: 0.0, heat: 2.0 }

fn round_ice() -> Ice { Ice(9_600_000, List.filled(wedge_count, Share(1))) }

fn melted_beside_eddy(angle: F64) -> Ice {
  var ice = round_ice()
  berg = Berg { position: eddy.center(0.0) - Vector { x: 300.0 }, angle }
  for _ in 0..600 {
    melt_for_a_minute(edit ice, Sea { eddies: [eddy] }, berg, 0.0)
  }

  ice
}

test "an eddy to the east eats the eastern side, whichever wedge that is" {
  // The wall is about 220 from the center, where ten hours melt 16 m. Open water takes 2 m more.
  ice = melted_beside_eddy(0.0)
  expect round_ice().shape.reach(0) == 119
  expect ice.shape.reach(0) == 101 and ice.shape.reach(12) == 117
  expect ice.broken_off == 0

  turned = melted_beside_eddy(pi)
  expect turned.shape.reach(12) == 101 and turned.shape.reach(0) == 117
}

test "a grounding breaks ice from the side that struck" {
  var ice = round_ice()
  scrape(edit ice, Berg { position: Vector {} }, Vector { y: 1.0 }, 30.0)
  expect ice.shape.wedges[6] == 400_000 - 72_000 and ice.shape.wedges[18] == 400_000
  expect ice.melted == 0 and ice.broken_off == 324_000
}
