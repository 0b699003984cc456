fn arranged(text: Str) -> List<Passage> { arrange(routine.parse(text)) }

test "a lone pattern plays just its repeats" {
  [only] = arranged("A: arm 1 cw, string 3 ccw, 3 repeats") else panic("one pattern is listed")
  expect only.phases() == 3 * phases_per_repeat
  expect only.leaving is none
}

test "a pattern runs on to its smoothest exit, and a stall starts the next from the bottom" {
  passages = arranged("""
    velocity limit = 10
    Antispin: arm 1 cw, string 3 ccw
    Extension: arm 1 ccw, string 1 ccw
    Mirrored: arm 1 ccw, string 1 ccw, opposite
    """)

  // It could leave at each of its four tips, or up to two samples to either side of one.
  expect passages[0].smooth_exits.size == 20
  expect passages[0].smooth_exits.all(exit => (exit + 13_334) % 900_000 <= 26_668)
  expect passages[0].leaving is some(:flow(_))
  expect passages[1].leaving is some(:stall(_))
  expect passages[1].smooth_exits.is_empty()
  expect passages.map(passage => (passage.entry, passage.run_on)) == [(0, 0), (0, 0), (0, 0)]
}

test "a pattern is joined where the flow from the last one lands" {
  passages = arranged("""
    Antispin: arm 1 cw, string 3 ccw
    Inspin: arm 1 ccw, string 5 ccw
    """)

  // These two only match between petals, at 450,000 and 3,150,000. Those are the nearest samples.
  expect passages.map(passage => (passage.entry, passage.run_on)) == [(0, 446_666), (3_148_000, 0)]
}

test "of equally smooth exits, a pattern that's joined partway takes the first after its repeats" {
  passages = arranged("""
    Antispin: arm 1 cw, string 3 ccw
    Inspin: arm 1 ccw, string 5 ccw
    Again: arm 1 ccw, string 5 ccw
    """)
  expect passages[1..].map(passage => (passage.entry, passage.run_on))
    == [(3_148_000, 0), (3_148_000, 0)]
}
