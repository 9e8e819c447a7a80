// The twelve birds that have come aboard, one of each kind.
//
// A bird's width is how much of the line it takes up, in millimeters. Its reach is how far its feet
// can move before its head has to follow, and its tolerance is the most shaking that it will sit
// through. The weights are about right for each species, and the other figures are made up.
pub table Warbler | title: Str                    | grams: Int | width: Int | reach: F64 | tolerance: Int {
  redstart        | "American Redstart"           | 8          | 72         | 17.0       | 24
  parula          | "Northern Parula"             | 8          | 68         | 16.0       | 30
  magnolia        | "Magnolia Warbler"            | 9          | 72         | 17.0       | 35
  yellowthroat    | "Common Yellowthroat"         | 10         | 76         | 20.0       | 39
  yellow          | "Yellow Warbler"              | 10         | 76         | 18.0       | 43
  blackburnian    | "Blackburnian Warbler"        | 10         | 76         | 18.0       | 47
  hooded          | "Hooded Warbler"              | 11         | 80         | 19.0       | 52
  blue            | "Black-throated Blue Warbler" | 10         | 78         | 18.0       | 57
  black_and_white | "Black-and-white Warbler"     | 11         | 80         | 19.0       | 63
  prothonotary    | "Prothonotary Warbler"        | 14         | 86         | 20.0       | 70
  ovenbird        | "Ovenbird"                    | 19         | 92         | 23.0       | 79
  blackpoll       | "Blackpoll Warbler"           | 13         | 84         | 20.0       | 90
}
