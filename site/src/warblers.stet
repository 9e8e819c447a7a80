// The twelve birds that have come aboard, one of each kind.
//
// A bird's width is how much of the line it takes up, in millimeters. Its reach is how far its feet
// can move before its head has to follow, and its tolerance is the most shaking that it will sit
// through. The weights are about right for each species, and the other figures are made up.
import ./strength { Condition }

pub table Warbler | title: Str                    | grams: Int | width: Int | reach: F64 | usual_tolerance: Int {
  redstart        | "American Redstart"           | 8          | 72         | 17.0       | 24
  parula          | "Northern Parula"             | 8          | 68         | 16.0       | 32
  magnolia        | "Magnolia Warbler"            | 9          | 72         | 17.0       | 40
  yellowthroat    | "Common Yellowthroat"         | 10         | 76         | 20.0       | 50
  yellow          | "Yellow Warbler"              | 10         | 76         | 18.0       | 60
  blackburnian    | "Blackburnian Warbler"        | 10         | 76         | 18.0       | 70
  hooded          | "Hooded Warbler"              | 11         | 80         | 19.0       | 82
  blue            | "Black-throated Blue Warbler" | 10         | 78         | 18.0       | 95
  black_and_white | "Black-and-white Warbler"     | 11         | 80         | 19.0       | 110
  prothonotary    | "Prothonotary Warbler"        | 14         | 86         | 20.0       | 125
  ovenbird        | "Ovenbird"                    | 19         | 92         | 23.0       | 140
  blackpoll       | "Blackpoll Warbler"           | 13         | 84         | 20.0       | 160
}

// The weariest birds are the hardest to bother.
pub fn Warbler.tolerance(self, condition: Condition) -> Int {
  claim match condition {
    :spent => 2 * result <= 3 * @usual_tolerance < 2 * (result + 1)
    :tired => result == @usual_tolerance
    :rested => 5 * result <= 4 * @usual_tolerance < 5 * (result + 1)
  }

  // No condition makes a bird so jumpy that it would leave a still line.
  claim result > 0

  match condition {
    :spent => @usual_tolerance * 3 / 2
    :tired => @usual_tolerance
    :rested => @usual_tolerance * 4 / 5
  }
}

// The name that a birdwatcher would call out.
pub fn Warbler.short_title(self) -> Str {
  match self {
    :redstart => "Redstart"
    :parula => "Parula"
    :yellowthroat => "Yellowthroat"
    else => @title.strip_suffix(" Warbler") else @title
  }
}
