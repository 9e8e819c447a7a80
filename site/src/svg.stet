// Writes positions in the forms that SVG's attributes take.
import ./motion { Vector }

pub fn pair(point: Vector) -> Text { "{point.x.to_fixed(1)} {point.y.to_fixed(1)}" }

pub fn translate(point: Vector) -> Text { "translate({pair(point)})" }

pub fn rotate(degrees: F64) -> Text { "rotate({degrees.to_fixed(2)})" }

pub fn path_through(points: [Vector]) -> Text { "M " + points.map(pair).join(" L ") }
