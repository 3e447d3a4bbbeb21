// The people and freight that cross the hill: which way they go, when, and what they'll put up
// with.
import ./timetable { Direction, Hour, opening_hour }

// A crowd's limits are spread from `lowest` to `highest`, in cents. Going down is easy on foot, so
// many who go that way have a limit below zero, and ride only if they're paid to.
pub table Crowd | label: Str        | direction: Direction | kg: Int | lowest: Int | highest: Int {
  bread         | "Bread carts"     | :down                | 110     | 15          | 45
  dockers       | "Dockers to work" | :down                | 80      | 5           | 35
  shoppers      | "Shoppers"        | :down                | 62      | 5           | 30
  stone         | "Quarry stone"    | :down                | 210     | -10         | 5
  bathers       | "Bathers"         | :down                | 66      | -5          | 20
  children      | "Children"        | :down                | 34      | -5          | 10
  dancers       | "Dancers"         | :down                | 68      | -5          | 25
  fish          | "Fish crates"     | :up                  | 125     | 40          | 80
  baskets       | "Full baskets"    | :up                  | 74      | 35          | 65
  tea_parties   | "Tea parties"     | :up                  | 64      | 45          | 75
  dockers_home  | "Dockers home"    | :up                  | 80      | 35          | 60
  sightseers    | "Sightseers"      | :up                  | 70      | 50          | 90
}

// People who are out for pleasure come and go with the weather.
pub fn Crowd.is_leisure(self) -> Bool { self is :bathers | :tea_parties | :sightseers }

// How many would cross in this hour on a fair day, if there had never been a railway.
pub fn Crowd.usual_turnout(self, hour: Hour) -> Size { turnout_at(self, opening_hour + hour) }

table turnout_at(crowd: Crowd, o_clock: Int) -> Size {
  :bread        | 6 or 7        => 14
  :bread        | 8             => 7
  :dockers      | 7             => 12
  :dockers      | 6 or 8        => 6
  :shoppers     | 9 or 10       => 14
  :shoppers     | 8 or 11 or 12 => 6
  :stone        | 11..=17       => 6
  :bathers      | 12..=15       => 6
  :children     | 15..=17       => 6
  :dancers      | 19 or 20      => 9
  :dancers      | 18 or 21      => 5
  :fish         | 6..=9         => 5
  :baskets      | 11 or 12      => 16
  :baskets      | 10 or 13      => 9
  :tea_parties  | 13..=16       => 11
  :dockers_home | 17            => 16
  :dockers_home | 16 or 18      => 7
  :sightseers   | 19 or 20      => 22
  :sightseers   | 18 or 21      => 12
  _             | _             => 0
}
