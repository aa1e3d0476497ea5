import ./samples { history_of }

fn losses_of(sketch: Str, summaries: Summaries) -> Losses {
  history = history_of(sketch)
  without(history, summaries, history.prunings.size)
}

test losses_of {
  "", :count_only              => Losses { pruned: 0, total: 0 }
  "|a3|b", :count_only         => Losses { pruned: 0, total: 0 }
  "|a3|-b2", :count_only       => Losses { pruned: 4, total: 4 }
  "|a|-3b", :count_only        => Losses { pruned: 1, total: 4 }
  "|a|-3b", :count_and_message => Losses { pruned: 1, total: 1 }
  "|a|b|-3c", :count_only      => Losses { pruned: 1, total: 1 }
  "|a|-3|2b", :count_only      => Losses { pruned: 1, total: 6 }
  "|a|-3", :count_only         => Losses { pruned: 1, total: 4 }
  "|a|-|b", :count_only        => Losses { pruned: 1, total: 1 }
}

fn steps_of(sketch: Str, summaries: Summaries) -> List<Step> {
  steps(history_of(sketch), summaries)
}

test steps_of {
  "|a |b", :count_only                => []
  "|a b |c |-d", :count_only          => [:line(4), :line(4)]
  "|a |b |--c", :count_only           => [:line(3), :line(3)]
  "|a |-b $|-1", :count_and_message   => [:line(2), :end]
  "|a   |-2b |-c", :count_only        => [:line(4), :line(4), :line(4), :line(5)]
  "|a   |-2b |-c", :count_and_message => [:line(4), :line(5), :line(5), :line(5)]
  "|a  $|-2", :count_only             => [:end, :end, :end]
}
