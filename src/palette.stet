// The colors that depend on how many the terminal has.
import extra/tui { Color, Style }
import ./sight { Visibility }

// A kind of ground, and what's drawn straight on it.
pub data Ground { color: Color, mark: Color, shading: Color }

pub data Palette {
  plain: Ground,
  feet: Ground,
  hidden: Ground,

  // For lettering on a light patch.
  dark_ink: Style,
  dog: Style,
  searcher: Style,
  risk: Color,

  // These show on both white and black, which a theme's own yellow and cyan may not.
  key: Color,
  bar: Color,
}

pub fn Palette.ground(self, visibility: Visibility) -> Ground {
  match visibility {
    :plain => @plain
    :feet => @feet
    :hidden => @hidden
  }
}

// No one purple shows on all three grounds, so the shading is darkened or lightened to suit.
pub const full = Palette {
  plain: Ground { color: :numbered(107), mark: :numbered(230), shading: :numbered(55) },
  feet: Ground { color: :numbered(22), mark: :numbered(230), shading: :numbered(177) },
  hidden: Ground { color: :numbered(234), mark: :numbered(243), shading: :numbered(135) },
  dark_ink: Style { color: :numbered(16), bold: true },
  dog: Style { color: :numbered(231), background: :numbered(94), bold: true },
  searcher: Style { color: :numbered(231), background: :numbered(25), bold: true },
  risk: :numbered(203),
  key: :numbered(30),
  bar: :numbered(136),
}
