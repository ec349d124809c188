// Where things are on the screen. These figures are the tests' own, and not the drawing code's.
import test_tabs { BoundingBox, BrowserTab, css }
import ./hills { Hill }

pub fn window_box(width: Int, height: Int) -> BoundingBox {
  BoundingBox { x: 0.0, y: 0.0, width: F64(width), height: F64(height) }
}

// Where the ball is as it waits to be kicked.
pub fn ball_box(tab: BrowserTab) -> BoundingBox {
  scene = tab.bounding_box(css(".scene"))
  radius = min(scene.width / 25.0, scene.height / 15.5)
  BoundingBox {
    x: scene.x + scene.width * 0.2 - radius,
    y: scene.y + scene.height * 0.7 - radius,
    width: 2.0 * radius,
    height: 2.0 * radius,
  }
}

// The map is painted 12 pixels in from the scene's corner, with 10 of padding and a flag of 6
// radii.
pub fn map_box(tab: BrowserTab, hill: Hill) -> BoundingBox {
  (scene, course) = (tab.bounding_box(css(".scene")), hill.course())
  width = min(scene.width * 0.42, 240.0)
  height = (course.burrow().point.y + 6.0) * width / course.ground.at(course.ground.length).point.x
  BoundingBox { x: scene.x + 12.0, y: scene.y + 12.0, width: width + 20.0, height: height + 20.0 }
}

// Every part is inside the frame, and none is over another.
pub fn expect_apart_inside(frame: BoundingBox, parts: [BoundingBox]) {
  for i, part in parts {
    expect part.x >= frame.x and part.x + part.width <= frame.x + frame.width
    expect part.y >= frame.y and part.y + part.height <= frame.y + frame.height
    expect not parts[..i].any(other => other.overlaps(part))
  }
}
