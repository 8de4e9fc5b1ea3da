// The forests, in the order that they're played. Each of the first six brings in one new idea.
import ./grid { Offset, Row }
import ./scissors { Shape }
import ./sheet { Sheet }

pub data Page {
  title: Text,
  advice: Text,
  forest: Sheet,
  gate_row: Row,
  home_row: Row,
  shapes: List<Shape>,
  gusts: List<Offset>,  // There's one for each snip, and then they repeat.
  par: Size,            // A win in this many snips or fewer earns a star.
} where shapes.size > 0 and gusts.size > 0

pub const all: List<Page> = [
  Page {
    title: "The Pond",
    advice: "Cut a path to the far edge. Blue paper lands as water, so go round the pond.",
    forest: Sheet.from_picture("""
      PPMMMPPPPPPGGGPPPPPFFFPP
      PMMMMMPFPPGGGGGPPPFFFFFP
      PMMMMMFFFPPGGGPPMPFFFFFP
      PPPBPFFFFFPPBPPMMMPPBPPP
      PPPBPPPBPPPPBPMMMMMPBPPP
      FPPBPPPBPP----PPBPPPBPPF
      FFFBFFFBF--~~--FBFFFBFFF
      MFFFFMMFFF----FFFFMMFFGM
      MMGMMMMMMFFFFFFMMMMMMMMM
      """),
    gate_row: 5,
    home_row: 5,
    shapes: [:strip, :hook],
    gusts: [Offset { columns: 0, rows: 0 }],
    par: 7,
  },
  Page {
    title: "Updraft",
    advice: "The draft lifts each piece, but she drops straight down. Mind where you leave.",
    forest: Sheet.from_picture("""
      --ii-----GGG------ooi---
      -iiio---GGGGG--F-----M--
      ---M----GGGGG-FFF---MMM-
      P-MMM-PP-GGG-FFFFF-MMMMM
      PMMMMMPPPPBPPPPBPPPPPBPP
      PPPBPPPPPPBPPPPBPPGPPBPP
      FFFBFFFGFFBFFFF---FFFBFF
      MFFFFMMFFFFFMM--~--MFFFM
      MMGMMMMMMGMMMMM---MMMGMM
      """),
    gate_row: 6,
    home_row: 4,
    shapes: [:strip, :square],
    gusts: [Offset { columns: 0, rows: -2 }],
    par: 8,
  },
  Page {
    title: "Windfall",
    advice: "A clearing gives no paper. But that golden bough hangs by its stems and ends.",
    forest: Sheet.from_picture("""
      PFFFPMMMMMMMMMMMMMMPFFFP
      FFFFF...B......B...FFFFF
      FFFFF...B......B...FFFFF
      PFFFPGGGGGG..GGGGGGPFFFP
      PPBPP.GGMGGGGGGMGG.PPBPP
      PPBPP..GG......GG..PPBPP
      PPBPP..............PPBPP
      FFBFF..............FFBFF
      MMMMM--~~--~~--~~--MMMMM
      """),
    gate_row: 6,
    home_row: 6,
    shapes: [:strip, :hook, :square],
    gusts: [Offset { columns: 0, rows: 0 }],
    par: 7,
  },
  Page {
    title: "A Fickle Breeze",
    advice: "The draft changes after every snip. Cut whatever suits the gust that you have.",
    forest: Sheet.from_picture("""
      PFFFPPPPGGGPPPPPMMMPPPFP
      FFFFFPPGGGGGPPPMMMMMPFFF
      FFFFFPGGGGGGGPPMMMMMFFFF
      PFFFPMPGGGGGPFPPMMMPPPBP
      PPBPMMMPPBPPFFFPPBPPGPBP
      PPBPMMMPPBPFFFFFPBPGGGBP
      FFBFFBFFFBFFFBFFFBFFBFBF
      MFFFF--MMFFFMMM---FFFFMM
      MMM--~~--MMMMM--~~--MMGM
      """),
    gate_row: 4,
    home_row: 4,
    shapes: [:strip, :hook, :zigzag],
    gusts: [
      Offset { columns: 0, rows: 0 },
      Offset { columns: 0, rows: 1 },
      Offset { columns: 0, rows: -1 },
    ],
    par: 9,
  },
  Page {
    title: "The Brook",
    advice: "There's no way round this water. But a later piece covers an earlier one.",
    forest: Sheet.from_picture("""
      PPGGGPPPPF-~~-FPPMMMPPPP
      PGGGGGPFPF-~~-FPMMMMMPFP
      PGGGGGFFFF-~-FFPMMMMMFFF
      PPPBPFFFF-~~-FPPPPBPFFFF
      PPPBPPPBF-~~-FPGPPBPPPBP
      PMPBPPPBFF-~~-GGGPBPPPBP
      MMMBFFFBFF-~~-FBFFBFFFBF
      FFFFFMMFFFF-~~-FFFFFMMFF
      MMGMMMMMMMF-~~-FMMMMMMGM
      """),
    gate_row: 4,
    home_row: 4,
    shapes: [:strip, :hook, :square],
    gusts: [
      Offset { columns: 0, rows: 0 },
      Offset { columns: 2, rows: 0 },
      Offset { columns: -2, rows: 0 },
    ],
    par: 11,
  },
  Page {
    title: "Silver Birches",
    advice: "White lands as ice. She slides until she meets grass, an edge, or water.",
    forest: Sheet.from_picture("""
      GGGGG-MMMMM--GGGGG-MMMMM
      GGGGG-MMoMM--GGoGG-MMMMM
      -GiG---MiMMiiGGiG---MiMM
      --i--F--i------i--F--i-M
      --ioiFiFi--FFiiiioFiioFF
      --o--i--i--F---i--i--i-F
      FFiFFo--FiiFio--FFFiiFFF
      MFFF-i--i-----i--FF--FFM
      MMM~~ioii~~~~~ioiFM~~MMM
      """),
    gate_row: 6,
    home_row: 4,
    shapes: [:strip, :hook, :zigzag],
    gusts: [Offset { columns: 0, rows: 0 }],
    par: 12,
  },
  Page {
    title: "Lantern Night",
    advice: "A gale, and little dry paper. Each lantern hangs by a single thread.",
    forest: Sheet.from_picture("""
      ~~~~B~~~~~~B~~~~~~~B~ii~
      ~~..B..~~..B...~~..B..i~
      ~~.GGG.~~.MMMM.~~.GGG.~P
      P~.GiG.~P.M--M.~~.G-G.PP
      PP.GGG.PP.MMMM.~P.GGG.PP
      PP.....PP......PP.....PP
      PPPF-~PPPP~~--PPPP~-FPPP
      FBFF-~~BF-~~~--FBF~-FFBF
      MMMF--FMMF--~~-FMF--FMMM
      """),
    gate_row: 6,
    home_row: 3,
    shapes: [:strip, :hook, :square, :clover],
    gusts: [
      Offset { columns: 0, rows: -2 },
      Offset { columns: 3, rows: 1 },
      Offset { columns: -3, rows: 0 },
      Offset { columns: 0, rows: 2 },
    ],
    par: 13,
  },
  Page {
    title: "Midwinter",
    advice: "Snow, a thin line of firs, and no straight cuts. Home is not far now.",
    forest: Sheet.from_picture("""
      ~~~o~~~~~~~~~~ii~~~~o~~~
      ~~oio~~~~P~~~iiii~~oio~~
      PPPPPP~~oio~~~ii~~PPPPP~
      ~oiiio~PPPPP~~~~~oiiiiio
      PPPPPPP~~B~~~P~~~PPPPPPP
      iiiBiiiiiBiiPPPiiiiiBiii
      ooiBioo---oiiBio--oiBioo
      iiiiio--~--oiiio-~-oiiii
      iFFiiioo--oiiFFioooiiFFi
      """),
    gate_row: 2,
    home_row: 6,
    shapes: [:hook, :zigzag, :clover],
    gusts: [
      Offset { columns: 0, rows: 1 },
      Offset { columns: -2, rows: 0 },
      Offset { columns: 1, rows: -1 },
    ],
    par: 13,
  },
]
