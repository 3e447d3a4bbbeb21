// The people and freight that cross the hill: which way they go, when, and what they'll put up
// with.
import ./timetable { Direction, Hour, opening_hour }

// A crowd's limits are spread from `lowest` to `highest`, in cents. Going down is easy on foot, so
// many who go that way have a limit below zero, and ride only if they're paid to.
pub table Crowd | label: Str        | direction: Direction | kg: Int | lowest: Int | highest: Int {
  bread         | "Bread carts"     | :down                | 110     | 10          | 45
  dockers       | "Dockers to work" | :down                | 80      | 0           | 35
  shoppers      | "Shoppers"        | :down                | 62      | 0           | 35
  stone         | "Quarry stone"    | :down                | 210     | -15         | 5
  bathers       | "Bathers"         | :down                | 66      | 0           | 35
  children      | "Children"        | :down                | 34      | -5          | 15
  dancers       | "Dancers"         | :down                | 68      | -10         | 40
  fish          | "Fish crates"     | :up                  | 125     | 30          | 70
  baskets       | "Full baskets"    | :up                  | 74      | 25          | 60
  tea_parties   | "Tea parties"     | :up                  | 64      | 30          | 70
  dockers_home  | "Dockers home"    | :up                  | 80      | 20          | 50
  sightseers    | "Sightseers"      | :up                  | 70      | 40          | 85
}

// People who are out for pleasure come and go with the weather.
pub fn Crowd.is_leisure(self) -> Bool { self is :bathers | :tea_parties | :sightseers }

// How many would cross in this hour on a fair day, if there had never been a railway.
pub fn Crowd.usual_turnout(self, hour: Hour) -> Size { turnout_at(self, opening_hour + hour) }

table turnout_at(crowd: Crowd, o_clock: Int) -> Size {
  :bread        | 6 or 7        => 14
  :bread        | 8             => 7
  :dockers      | 7             => 12
  :dockers      | 6 or 8        => 6
  :shoppers     | 9 or 10       => 12
  :shoppers     | 8 or 11 or 12 => 5
  :stone        | 10..=16       => 4
  :bathers      | 12..=15       => 5
  :children     | 15..=17       => 8
  :dancers      | 19 or 20      => 7
  :dancers      | 18 or 21      => 4
  :fish         | 6..=9         => 5
  :baskets      | 11 or 12      => 13
  :baskets      | 10 or 13      => 7
  :tea_parties  | 13..=16       => 7
  :dockers_home | 17            => 14
  :dockers_home | 16 or 18      => 6
  :sightseers   | 19 or 20      => 17
  :sightseers   | 18 or 21      => 9
  _             | _             => 0
}
