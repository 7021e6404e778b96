// The five farms that share the moor.
import ./point { Point, at }

// A farm's sheep were raised on the slopes round its summit. `gate_angle` is the way that its pen
// opens, in radians clockwise from the east.
pub table Farm | title: Str   | hill: Str       | summit: Point    | pen: Point       | gate_angle: F64 {
  red          | "Rowan Gill" | "Raddle Pike"   | at(64.0, 48.0)   | at(38.0, 124.0)  | -0.8
  yellow       | "Whin Garth" | "Gorse Rigg"    | at(218.0, 46.0)  | at(138.0, 38.0)  | 0.6
  green        | "Moss End"   | "Green Crag"    | at(340.0, 52.0)  | at(362.0, 142.0) | -2.3
  blue         | "Tarn Foot"  | "Blea Fell"     | at(298.0, 176.0) | at(208.0, 186.0) | -0.6
  purple       | "Ling Cote"  | "Heather Knott" | at(80.0, 180.0)  | at(148.0, 120.0) | 2.5
}
