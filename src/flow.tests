import ./paths { Limits, Origin }

fn path(origin: Origin) -> Path { Path { origin, fields: [], written: "a" } }

fn begin(to: Size, max: Limit = :fixed(1)) -> Step {
  :jump(:no_first_item(path(:record), Box.of(Limits { max, within: :fixed(1) })), to)
}

fn repeat(to: Size) -> Step { :jump(:another_item, to) }

fn skip(to: Size) -> Step { :jump(:always, to) }

fn item(depth: Size) -> Step { :blank(path(:loop_item(depth)), :text) }

test steps_nest {
  []                                        => true
  [begin(8), begin(5), item(1), repeat(2), :end_loop, item(0), repeat(1), :end_loop] => true
  [skip(4), begin(4), repeat(2), :end_loop] => true

  [item(0)]                                 => false
  [begin(4), item(1), repeat(1), :end_loop] => false
  [begin(3, :named(path(:loop_item(0)))), repeat(1), :end_loop] => false
  [skip(0)]                                 => false
  [skip(2)]                                 => false
  [repeat(0)]                               => false
  [:end_loop]                               => false
  [skip(2), begin(4), repeat(2), :end_loop] => false
  [begin(4), skip(4), repeat(1), :end_loop] => false
  [begin(3), repeat(1), :end_loop, begin(6), repeat(1), :end_loop] => false
}

test items_nest {
  [:begin_item, :begin_item, :end_item(1), :end_item(0)] => true
  [:begin_item, skip(4), :begin_item, :end_item(2), :end_item(0)] => true

  [:begin_item]  => false
  [:end_item(0)] => false
  [:begin_item, :begin_item, :end_item(0), :end_item(1)] => false
  [:begin_item, skip(4), :end_item(0), :begin_item, :end_item(3)] => false
}
