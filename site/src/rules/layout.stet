// Where the moor's walls stand.
import ./farms { Farm }
import ./pens
import ./point { Point, at }
import ./walls { Wall }

pub fn all_walls() -> List<Wall> { boundary() + field_walls() + Farm.all.map(pens.wall_of) }

// One wall for each side, which keeps the bounds of each one narrow.
pub fn boundary() -> List<Wall> {
  (north_west, north_east) = (at(7.0, 13.0), at(386.0, 6.0))
  (south_west, south_east) = (at(15.0, 218.0), at(393.0, 210.0))
  [
    Wall.through([
      north_west,
      at(17.0, 5.0),
      at(96.0, 3.0),
      at(178.0, 6.0),
      at(280.0, 3.0),
      north_east,
    ]),
    Wall.through([north_east, at(395.0, 15.0), at(393.0, 84.0), at(397.0, 150.0), south_east]),
    Wall.through([
      south_east,
      at(383.0, 219.0),
      at(290.0, 218.0),
      at(204.0, 221.0),
      at(110.0, 218.0),
      south_west,
    ]),
    Wall.through([south_west, at(6.0, 208.0), at(3.0, 128.0), at(6.0, 66.0), north_west]),
  ]
}

// What's left of some old enclosures. They have gaps, and none shuts anything in.
fn field_walls() -> List<Wall> {
  [
    Wall.through([at(96.0, 104.0), at(104.0, 88.0), at(126.0, 79.0), at(150.0, 78.0)]),
    Wall.through([at(172.0, 82.0), at(196.0, 93.0), at(216.0, 95.0)]),
    Wall.through([at(252.0, 112.0), at(272.0, 120.0), at(292.0, 119.0)]),
    Wall.through([at(284.0, 62.0), at(288.0, 82.0), at(302.0, 99.0)]),
    Wall.through([at(342.0, 198.0), at(356.0, 186.0), at(374.0, 185.0)]),
    Wall.through([at(132.0, 198.0), at(138.0, 178.0), at(152.0, 163.0)]),
    Wall.through([at(218.0, 138.0), at(236.0, 141.0), at(250.0, 152.0)]),
  ]
}
