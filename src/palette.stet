// The colors that depend on how many the terminal has.
import colors { ColorSupport }
import extra/tui { Color, Style }
import ./sight { Visibility }

// A kind of ground, and what's drawn straight on it.
pub data Ground { color: Color, mark: Color, shading: Color }

pub data Palette {
  plain: Ground,
  feet: Ground,
  hidden: Ground,

  // For lettering on a light patch.
  dark_ink: Style,
  dog: Style,
  searcher: Style,
  risk: Color,

  // These show on both white and black, which a theme's own yellow and cyan may not.
  key: Color,
  bar: Color,
}

pub fn Palette.ground(self, visibility: Visibility) -> Ground {
  match visibility {
    :plain => @plain
    :feet => @feet
    :hidden => @hidden
  }
}

pub fn Palette.of(support: ColorSupport) -> Palette {
  if support is :ansi16 { sixteen } else { full }
}

// No one purple shows on all three grounds, so the shading is darkened or lightened to suit.
const full = Palette {
  plain: Ground { color: :numbered(107), mark: :numbered(230), shading: :numbered(55) },
  feet: Ground { color: :numbered(22), mark: :numbered(230), shading: :numbered(177) },
  hidden: Ground { color: :numbered(234), mark: :numbered(243), shading: :numbered(135) },
  dark_ink: Style { color: :numbered(16), bold: true },
  dog: Style { color: :numbered(231), background: :numbered(94), bold: true },
  searcher: Style { color: :numbered(231), background: :numbered(25), bold: true },
  risk: :numbered(203),
  key: :numbered(30),
  bar: :numbered(136),
}

// These go by xterm's usual palette. It has no dark green, and no purple that shows on its blue.
const sixteen = Palette {
  plain: Ground { color: :green, mark: :black, shading: :blue },
  feet: Ground { color: :blue, mark: :white, shading: :cyan },
  hidden: Ground { color: :black, mark: :numbered(8), shading: :cyan },
  dark_ink: Style { color: :black },  // Many terminals draw bold black as gray.
  dog: Style { color: :black, background: :yellow },
  searcher: Style { color: :numbered(15), background: :magenta, bold: true },
  risk: :numbered(11),
  key: :numbered(12),
  bar: :red,
}
