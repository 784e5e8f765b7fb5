// Which of two features beats the other. The laws about whole worlds are in world_laws.stet.

part of settle

// Of two features that overlap, exactly one beats the other, and it isn't the one of lower
// priority.
pub proof fn one_of_two_wins(a: Placed<Int>, b: Placed<Int>) {
  require a.id != b.id, a.area.overlaps(b.area)

  claim beats(a, b, :settle) != beats(b, a, :settle)
  claim if a.priority > b.priority { beats(a, b, :settle) }
}

// Whatever a layer's rule, a feature never loses to itself, to one that it doesn't touch, or to one
// that it beats.
pub proof fn no_unfair_loss(a: Placed<Int>, b: Placed<Int>, overlap: Overlap<Int>) {
  claim not beats(a, a, overlap)
  claim if beats(a, b, overlap) {
    a.area.overlaps(b.area) and a.priority >= b.priority and not beats(b, a, overlap)
  }
}

// A layer's own test only decides between overlapping features, and is asked about the stronger
// one first.
pub proof fn own_test_decides(a: Placed<Int>, b: Placed<Int>, overlap: Overlap<Int>) {
  claim if overlap is :settle_if(clash) and beats(a, b, :settle) and clash(a, b) returns clashes {
    beats(a, b, overlap) == clashes
  }
}
