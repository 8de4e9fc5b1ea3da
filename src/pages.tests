import ./cutting
import ./grid { Spot }
import ./paper { Ground }

test "no forest has loose paper before the first cut" {
  for page in all { expect cutting.cut(page.forest, []).forest == page.forest }
}

// Whether the paper at `hanging` falls once all of `holds` are cut.
fn falls(page: Page, hanging: Spot, holds: [Spot]) -> Bool {
  page.forest.has(hanging) and not cutting.cut(page.forest, holds).forest.has(hanging)
}

fn at(column: grid.Column, row: Row) -> Spot { Spot { column, row } }

test "the golden bough falls once she cuts what the advice says it hangs by" {
  page = all[2]
  var named = List<Spot>()
  if page.advice.contains("stems") { named.extend([at(8, 2), at(15, 2)]) }
  if page.advice.contains("ends") { named.extend([at(5, 3), at(18, 3)]) }
  expect falls(page, at(11, 4), named)
}

fn paper_for(page: Page, ground: Ground) -> List<Spot> {
  grid.spots().filter(spot => page.forest.at(spot)?.ground == ground)
}

// Whether she could cut from the gate to the far edge without cutting any blue.
fn has_dry_way(page: Page) -> Bool {
  dry = Sheet.of(_ => :fern).without(page.forest.only(paper_for(page, :water)))
  cutting.joined_to(dry, [at(0, page.gate_row)]).spots().any(spot => spot.is_on_far_edge())
}

// Each thing that advice says about a page, and whether it's so of this one.
fn facts(page: Page) -> List<(Text, Bool)> {
  (bough, stems, ends) = (at(11, 4), [at(8, 2), at(15, 2)], [at(5, 3), at(18, 3)])
  water = paper_for(page, :water)
  [
    ("go round the pond", water.any(spot => spot.row == page.gate_row) and has_dry_way(page)),
    ("draft lifts each piece", page.gusts.all(gust => gust.rows < 0)),
    ("its stems and ends", falls(page, bough, [stems[0], stems[1], ends[0], ends[1]])),
    (
      "changes after every snip",
      page.gusts.size > 1 and Set.of(page.gusts).size == page.gusts.size,
    ),
    ("no way round this water", not has_dry_way(page)),
    ("White lands as ice", not paper_for(page, :ice).is_empty()),
    ("a single thread", [4, 11, 19].all(column => falls(page, at(column, 4), [at(column, 1)]))),
    ("no straight cuts", not page.shapes.has(:strip)),
  ]
}

test "every page's advice says something that's checked here, and it's true" {
  page = all[each(0..all.size)]
  said = facts(page).filter(((words, _)) => page.advice.contains(words))
  expect not said.is_empty()
  expect said.filter(((_, is_true)) => not is_true) == []
}
