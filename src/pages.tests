import ./cutting
import ./grid { Spot }

test "no forest has loose paper before the first cut" {
  for page in all { expect cutting.cut(page.forest, []).forest == page.forest }
}

// Whether the paper at `hanging` falls once all of `holds` are cut.
fn falls(page: Page, hanging: Spot, holds: [Spot]) -> Bool {
  page.forest.has(hanging) and not cutting.cut(page.forest, holds).forest.has(hanging)
}

fn at(column: grid.Column, row: Row) -> Spot { Spot { column, row } }

test "the golden bough falls once she cuts what the advice says it hangs by" {
  page = all[2]
  var named = List<Spot>()
  if page.advice.contains("stems") { named.extend([at(8, 2), at(15, 2)]) }
  if page.advice.contains("ends") { named.extend([at(5, 3), at(18, 3)]) }
  expect falls(page, at(11, 4), named)
}
