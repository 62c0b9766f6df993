// Every color in the game. A new one is a field of Palette with its value in `full`, and in
// `sixteen` too if the nearest of a terminal's 16 colors won't do.
import colors { ColorSupport }
import extra/tui { Color, Style }
import ./sight { Visibility }

// A kind of ground, and what's drawn straight on it.
pub data Ground { color: Color, mark: Color, shading: Color }

pub data Palette {
  // The yard, and what hangs in it.
  plain_ground: Ground,
  feet_only_ground: Ground,
  hidden_ground: Ground,
  wood: Color,
  sheet: Color,
  towel: Color,
  picked_washing: Color,
  washing_letter: Style,  // Its background is the washing's own color.

  // Who's in the yard, and the marks on its squares.
  searcher: Style,
  picked_searcher: Style,
  child: Style,
  dog: Style,
  feet: Style,
  risk: Style,
  trail: Style,

  // The yard's colors are chosen for dark ground, and the terminal's own background may be white.
  // So the banner and the legend, which use them outside the fence, are drawn on this.
  backdrop: Style,
  banner_grass: Color,
  banner_feet: Color,

  // These show on both white and black, which a theme's own yellow and cyan may not.
  key: Style,
  moves_left: Style,
  notice: Style,
}

pub fn Palette.of(support: ColorSupport) -> Palette {
  if support is :ansi16 { sixteen } else { full }
}

pub fn Palette.ground(self, visibility: Visibility) -> Ground {
  match visibility {
    :plain => @plain_ground
    :feet => @feet_only_ground
    :hidden => @hidden_ground
  }
}

const black: Color = :numbered(16)
const white: Color = :numbered(231)
const grass: Color = :numbered(107)
const yellow: Color = :numbered(226)
const orange: Color = :numbered(208)
const peach: Color = :numbered(223)

// No one purple shows on all three grounds, so the shading is darkened or lightened to suit.
const full = Palette {
  plain_ground: Ground { color: grass, mark: :numbered(230), shading: :numbered(55) },
  feet_only_ground: Ground { color: :numbered(22), mark: :numbered(230), shading: :numbered(177) },
  hidden_ground: Ground { color: :numbered(234), mark: :numbered(243), shading: :numbered(135) },
  wood: :numbered(137),
  sheet: :numbered(255),
  towel: :numbered(210),
  picked_washing: yellow,
  washing_letter: Style { color: black, bold: true },
  searcher: Style { color: white, background: :numbered(25), bold: true },
  picked_searcher: Style { color: yellow, background: black, bold: true, reverse: true },
  child: Style { color: black, background: orange, bold: true },
  dog: Style { color: white, background: :numbered(94), bold: true },
  feet: Style { color: black, background: peach, bold: true },
  risk: Style { color: :numbered(203), bold: true },
  trail: Style { color: :numbered(214), background: :numbered(52), bold: true },
  backdrop: Style { color: white, background: black },
  banner_grass: grass,
  banner_feet: peach,
  key: Style { color: :numbered(30), bold: true },
  moves_left: Style { color: :numbered(136) },
  notice: Style { bold: true, reverse: true },
}

// These go by xterm's usual palette. It has no dark green, and no purple that shows on its blue.
// Black isn't bold here, since many terminals would draw that as gray.
const sixteen = Palette {
  ..full,
  plain_ground: Ground { color: :green, mark: :black, shading: :blue },
  feet_only_ground: Ground { color: :blue, mark: :white, shading: :cyan },
  hidden_ground: Ground { color: :black, mark: :numbered(8), shading: :cyan },
  washing_letter: Style { color: :black },
  searcher: Style { color: :numbered(15), background: :magenta, bold: true },
  child: Style { color: :black, background: orange },
  dog: Style { color: :black, background: :yellow },
  feet: Style { color: :black, background: peach },
  risk: Style { color: :numbered(11), bold: true },
  key: Style { color: :numbered(12), bold: true },
  moves_left: Style { color: :red },
}
