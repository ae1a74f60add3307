test hint {
  :lar     => "Mother goes first, and her leap lends Little One a swing."
  :wild_1  => "The trees drift in and out of step. Little One goes last, on the swing that Sister leaves."
  :wild_2  => "The far tree swings faster than the near one. Little One goes last, on the swing that Mother leaves."
  :wild_21 => "The far bough is higher. Little One isn't last, and goes right after Grandmother."
  :wild_28 => "The far bough is lower. Little One isn't last, and goes right after Sister."
  :wild_35 => "The wind is up. Little One isn't last, and goes right after Father."
  :wild_42 => "The trees keep the same time. The first chance isn't always the best."
  :wild_56 => "The far tree swings slower than the near one. The first chance isn't always the best."
}

test "the warning about the first chance is given from 41 on" {
  for wild in wild_families {
    expect hint(wild).contains("first chance isn't always the best") == (wild.number() >= 41)
  }
}

test picture_name {
  :yellow_cheeked => "gibbons-yellow_cheeked.png"
  :wild_17        => "gibbons-wild-17.png"
}
