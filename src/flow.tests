import ./values { Path }

fn path(origin: Origin) -> Path { Path { origin, fields: [], written: "a" } }

fn begin(to: Size) -> Step { :jump(:no_first_item(path(:record)), to) }

fn repeat(to: Size) -> Step { :jump(:another_item, to) }

fn skip(to: Size) -> Step { :jump(:always, to) }

fn item(depth: Size) -> Step { :blank(path(:loop_item(depth)), :text) }

test nests {
  []                                         => true
  [begin(6), begin(4), item(1), repeat(2), item(0), repeat(1)] => true
  [skip(3), begin(3), repeat(2)]             => true

  [item(0)]                                  => false
  [begin(3), item(1), repeat(1)]             => false
  [skip(0)]                                  => false
  [skip(2)]                                  => false
  [repeat(0)]                                => false
  [skip(2), begin(3), repeat(2)]             => false
  [begin(3), skip(3), repeat(1)]             => false
  [begin(2), repeat(1), begin(4), repeat(1)] => false
}
