import ./samples { history_of }

fn losses_of(sketch: Str, summaries: Summaries) -> Losses { of(history_of(sketch), summaries) }

test losses_of {
  "", :count_only              => Losses { pruned: 0, total: 0 }
  "|a3|b", :count_only         => Losses { pruned: 0, total: 0 }
  "|a3|-b2", :count_only       => Losses { pruned: 4, total: 4 }
  "|a|-3b", :count_only        => Losses { pruned: 1, total: 4 }
  "|a|-3b", :count_and_message => Losses { pruned: 1, total: 1 }
  "|a|b|-3c", :count_only      => Losses { pruned: 1, total: 1 }
  "|a|-3|2b", :count_only      => Losses { pruned: 1, total: 6 }
  "|a|-3", :count_only         => Losses { pruned: 1, total: 4 }
  "|a|-|b", :count_only        => Losses { pruned: 1, total: 1 }
}
