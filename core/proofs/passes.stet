// Why a piece's passes hold its terms.

part of pieces

// Which of a pass's windows a lane reads.
spec fn window_of(width: Int, lane: Int) -> Int {
  claim 0 <= result < 4

  if width == 16 and 0 <= lane < 32 { lane / 8 } else { 0 }
}

spec fn Pass.is_sound(self, window: Window) -> Bool {
  every item in 0..64 { @picks[item] < window.size and @negated_weights[item] <= 0 }
}

spec fn Pass.picked(self, width: Int, picture: [u8], source: Int, item: Int) -> Int {
  require 0 <= item < 64

  byte_at(picture, source + @windows[window_of(width, item / 2)] + @picks[item])
}

spec fn Pass.product(self, window: Window, picture: [u8], source: Int, item: Int) -> Int {
  require 0 <= item < 64

  -Int(@negated_weights[item]) * @picked(window.size, picture, source, item)
}

// What a pass adds to a lane's sum.
spec fn Pass.share(self, window: Window, picture: [u8], source: Int, lane: Int) -> Int {
  opaque
  if not (0 <= lane < 32) { return 0 }
  @product(window, picture, source, 2 * lane) + @product(window, picture, source, 2 * lane + 1)
}

spec fn total(passes: [Pass], window: Window, picture: [u8], source: Int, lane: Int) -> Int {
  passes.sum(pass => pass.share(window, picture, source, lane))
}

// On any picture, the passes add up to each lane's weighted sum.
spec fn holds(passes: [Pass], window: Window, terms_by_lane: [List<Term>]) -> Bool {
  opaque
  every picture: List<u8> {
    every source: Int {
      every lane in 0..terms_by_lane.size {
        total(passes, window, picture, source, lane)
          == weighted_sum(terms_by_lane[lane], picture, source)
      }
    }
  }
}

// Whether one of a pass's items is this term.
spec fn Pass.has_term(self, window: Window, item: Int, term: Term) -> Bool {
  require 0 <= item < 64

  @negated_weights[item] == -term.weight
    and @windows[window_of(window.size, item / 2)] + @picks[item] == term.offset
}

// Whether a lane's two items are the terms that `before` starts with and `after` lacks.
spec fn Pass.took(self, window: Window, lane: Int, before: [Term], after: [Term]) -> Bool {
  count = before.size - after.size
  0 <= lane < 32
    and 0 <= count <= 2
    and after == before[count..]
    and (if count > 0 {
      @has_term(window, 2 * lane, before[0])
    } else {
      @negated_weights[2 * lane] == 0
    })
    and (if count > 1 {
      @has_term(window, 2 * lane + 1, before[1])
    } else {
      @negated_weights[2 * lane + 1] == 0
    })
}

spec fn Pass.took_all(self, window: Window, before: [[Term]], after: [[Term]]) -> Bool {
  after.size == before.size
    and every lane in 0..after.size { @took(window, lane, before[lane], after[lane]) }
}

spec fn are_positive(terms_by_lane: [[Term]]) -> Bool {
  every terms in terms_by_lane {
    every term in terms { term.weight > 0 }
  }
}

// Whether two passes differ only in the lanes from `start` up to `end`.
spec fn Pass.is_like_outside(self, other: Pass, start: Int, end: Int) -> Bool {
  @windows == other.windows and every item in 0..64 {
    2 * start <= item < 2 * end
      or (@picks[item] == other.picks[item]
        and @negated_weights[item] == other.negated_weights[item])
  }
}

proof fn share_of_taken(
  pass: Pass,
  window: Window,
  picture: [u8],
  source: Int,
  lane: Int,
  before: [Term],
  after: [Term],
) {
  require pass.took(window, lane, before, after)
  claim pass.share(window, picture, source, lane) + weighted_sum(after, picture, source)
    == weighted_sum(before, picture, source)

  unfold pass.share(window, picture, source, lane)
  cases before.size - after.size == 0, before.size - after.size == 1
}

// A pass adds just what the terms that it took would have.
proof fn terms_are_taken(pass: Pass, window: Window, before: [[Term]], after: [[Term]]) {
  require pass.took_all(window, before, after)
  claim every picture: List<u8> {
    every source: Int {
      every lane in 0..after.size {
        pass.share(window, picture, source, lane) + weighted_sum(after[lane], picture, source)
          == weighted_sum(before[lane], picture, source)
      }
    }
  } by {
    share_of_taken(pass, window, picture, source, lane, before[lane], after[lane])
  }
}

spec fn Pass.is_blank(self) -> Bool {
  opaque
  every item in 0..64 { @picks[item] == 0 and @negated_weights[item] == 0 }
}

// Whether two lists have the same passes in some order, apart from blank ones.
spec fn is_rearranged(arranged: [Pass], passes: [Pass]) -> Bool {
  opaque
  is_permutation(
    arranged.filter(pass => not pass.is_blank()),
    passes.filter(pass => not pass.is_blank()),
  )
}

proof fn pairing_rearranges(passes: [Pass], at: Int, others: [Pass], blank: Pass) {
  require 1 <= at < passes.size <= 4, blank.is_blank()
  require others == (passes[..at - 1] + passes[at + 1..] + [blank, blank])[..2]
  claim is_rearranged([others[0], passes[at - 1], passes[at], others[1]], passes)

  spec rest = passes[..at - 1] + passes[at + 1..]
  spec pair = [passes[at - 1], passes[at]]
  spec padding = [blank, blank][..4 - passes.size]
  prove passes == passes[..at - 1] + pair + passes[at + 1..]
  prove others == rest + padding
  prove padding.filter(pass => not pass.is_blank()).size == 0
  prove is_permutation([others[0], passes[at - 1], passes[at], others[1]], others + pair)
  prove is_permutation(others + pair, passes + padding)
  permutation_transitive(
    [others[0], passes[at - 1], passes[at], others[1]],
    others + pair,
    passes + padding,
  )
  permutation_filter(
    [others[0], passes[at - 1], passes[at], others[1]],
    passes + padding,
    pass => not pass.is_blank(),
  )
}

proof fn padding_rearranges(passes: [Pass], others: [Pass], blank: Pass) {
  require 1 <= passes.size <= 3, blank.is_blank()
  require others == ([passes[0], blank] + passes[1..] + [blank, blank])[..4]
  claim is_rearranged([others[2], others[0], others[1], others[3]], passes)

  unfold is_rearranged([others[2], others[0], others[1], others[3]], passes)
  prove passes.size != 1 or passes == [passes[0]]
  prove passes.size != 2 or passes == [passes[0], passes[1]]
  prove passes.size != 3 or passes == [passes[0], passes[1], passes[2]]
  cases passes.size
}

proof fn blanks_add_nothing(passes: [Pass], window: Window, picture: [u8], source: Int, lane: Int) {
  claim total(passes.filter(pass => not pass.is_blank()), window, picture, source, lane)
    == total(passes, window, picture, source, lane)

  prove every pass in passes {
    if pass.is_blank() { pass.share(window, picture, source, lane) == 0 }
  }
}

proof fn rearranging_keeps_terms(
  arranged: [Pass],
  passes: [Pass],
  window: Window,
  terms: [List<Term>],
) {
  require is_rearranged(arranged, passes), holds(passes, window, terms)
  require every pass in passes { pass.is_sound(window) }
  claim holds(arranged, window, terms)
  claim every pass in arranged { pass.is_sound(window) }

  prove every picture: List<u8> {
    every source: Int {
      every lane in 0..terms.size {
        total(arranged, window, picture, source, lane)
          == total(passes, window, picture, source, lane)
      }
    }
  } by {
    blanks_add_nothing(arranged, window, picture, source, lane)
  }
}
