// The farms' colors, which the picture and the page share.
import shading { Rgb, Rgba, srgb }
import ../rules/farms { Farm }

const red = 0xf0332b
const yellow = 0xffc800
const green = 0x10c584
const blue = 0x2478ff
const purple = 0xcc44f0

// The red and blue dyes are no brighter than the ground, so a thin line of either is lost in it.
const bright_red = 0xff9280
const bright_blue = 0x80c4ff

// The purple dye is too like the heather that it would be drawn on.
const lilac = 0xf5a8ff

// The `dye` is on a farm's sheep, flags and shepherd. The others are drawn on the ground: the
// `ring` round its pen, and each `contour` of its hill.
data Palette { dye: u32, ring: u32, contour: u32, contour_alpha: F32 = 0.4 }

table palette_of(farm: Farm) -> Palette {
  :red    => Palette { dye: red, ring: red, contour: bright_red, contour_alpha: 0.95 }
  :yellow => Palette { dye: yellow, ring: yellow, contour: yellow }
  :green  => Palette { dye: green, ring: green, contour: green }
  :blue   => Palette { dye: blue, ring: blue, contour: bright_blue, contour_alpha: 0.65 }
  :purple => Palette { dye: purple, ring: lilac, contour: lilac }
}

// Each frame asks for these, so they're worked out as the page is built.
const dyes: List<Rgb> = Farm.all.map(farm => srgb(palette_of(farm).dye))
const rings: List<Rgb> = Farm.all.map(farm => srgb(palette_of(farm).ring))

const contours: List<Rgba> =
  Farm.all.map(farm => srgb(palette_of(farm).contour).with_alpha(palette_of(farm).contour_alpha))

pub fn hex_of(farm: Farm) -> u32 { palette_of(farm).dye }
pub fn of(farm: Farm) -> Rgb { dyes[Int(farm)] }
pub fn ring_of(farm: Farm) -> Rgb { rings[Int(farm)] }
pub fn contour_of(farm: Farm) -> Rgba { contours[Int(farm)] }
