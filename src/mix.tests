// Each segment has a name, and its users in each group.
fn rise(all: [(Str, Int, Int)]) -> Shift {
  largest_rise(all.map(((segment, before, after)) => {
    Presence { segment, size: before + after, before, after }
  }))
}

expect rise([("a", 60, 80), ("b", 10, 40), ("c", 30, 80)]).segment == "c"
expect rise([("a", 60, 80), ("b", 10, 41), ("c", 30, 79)]).segment == "b"
expect rise([("a", 60, 80), ("c", 20, 60), ("b", 20, 60)]).segment == "b"
expect rise([("a", 800, 750), ("b", 200, 250)]).is_large()
expect not rise([("a", 800, 751), ("b", 200, 249)]).is_large()
