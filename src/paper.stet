// The papers that the collage is made of, and the ground that each becomes.

pub type Ground = grass | ice | water

// `letter` stands for the paper in a page's picture.
pub table Paper | letter: Char | ground: Ground {
  pine          | 'P'          | :grass
  fern          | 'F'          | :grass
  moss          | 'M'          | :grass
  gold          | 'G'          | :grass
  bark          | 'B'          | :grass
  birch         | 'i'          | :ice
  newsprint     | 'o'          | :ice
  sky           | '-'          | :water
  ink           | '~'          | :water
}

pub fn Paper.from_letter(letter: Char) -> Paper? {
  Paper.all.first_where(paper => paper.letter == letter)
}

test "each paper has a letter of its own" {
  paper = each(Paper.all)
  expect Paper.from_letter(paper.letter) == paper
}
