fn holding(text: Str) -> Sighting { :contents(fingerprint(text)) }

test "a file is the game's own only if it has the very bytes that were last saved" {
  var known = Ownership.new()
  known.note_saved(fingerprint("old"))
  known.note_saved(fingerprint("new"))
  (seen, verdict) = each(
    (Sighting.missing, Verdict.vacant),
    (Sighting.unread(0), Verdict.vacant),
    (holding(""), Verdict.vacant),
    (holding("new"), Verdict.own),
    (Sighting.unread(3), Verdict.undecided),
    (holding("old"), Verdict.foreign),
    (Sighting.unread(4), Verdict.foreign),
    (Sighting.not_a_file, Verdict.foreign),
  )
  expect known.judge(seen) == verdict
}

test "after a failed write either version is the game's own, until the file shows which was left" {
  var known = Ownership.new()
  known.note_saved(fingerprint("old"))
  known.note_writing(fingerprint("new"))
  known.note_what_was_left(each(Sighting.missing, holding(""), holding("list")))
  expect known.judge(holding("old")) == :own and known.judge(holding("new")) == :own

  (left, other) = each(("old", "new"), ("new", "old"))
  known.note_what_was_left(holding(left))
  expect known.judge(holding(left)) == :own and known.judge(holding(other)) == :foreign
}
