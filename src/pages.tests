import ./cutting

test "no forest has loose paper before the first cut" {
  for page in all { expect cutting.cut(page.forest, []).forest == page.forest }
}
