// The farms' colors, which the picture and the page share.
import shading { Rgb, srgb }
import ../rules/farms { Farm }

pub table hex_of(farm: Farm) -> u32 {
  :red    => 0xf0332b
  :yellow => 0xffc800
  :green  => 0x10c584
  :blue   => 0x2478ff
  :purple => 0xcc44f0
}

const colors: List<Rgb> = Farm.all.map(farm => srgb(hex_of(farm)))

pub fn of(farm: Farm) -> Rgb { colors[Int(farm)] }
