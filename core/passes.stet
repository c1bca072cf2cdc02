// Lays out a piece's passes, at setup.

part of pieces

// Makes passes until every lane's terms, which are in rising order, have been taken.
fn lay_out_passes(terms_by_lane: [List<Term>], window: Window) -> List<Pass> {
  proved require terms_by_lane.size <= lanes and every terms in terms_by_lane { adds_up(terms) }
  claim holds(result, window, terms_by_lane) and every pass in result { pass.is_sound(window) }
  claim result.size > 0 or every terms in terms_by_lane { terms.size == 0 }

  var waiting = terms_by_lane.map(terms => terms[..]), passes = List<Pass>()
  while lowest_offset(waiting) is some(lowest) {
    invariant every picture: List<u8> {
      every source: Int {
        every lane in 0..waiting.size {
          total(passes, window, picture, source, lane)
              + weighted_sum(waiting[lane], picture, source)
            == weighted_sum(terms_by_lane[lane], picture, source)
        }
      }
    }

    spec before = waiting
    pass = take_pass(edit waiting, lowest, window, passes.last()?.windows)
    proof terms_are_taken(pass, window, before, waiting)
    passes.push(pass)
  }

  passes
}

// Takes up to two terms from each lane. `lowest` is the lowest offset that's waiting, and
// `last_windows` are those of the pass before.
fn take_pass(
  edit waiting: [[Term]],
  lowest: Offset,
  window: Window,
  last_windows: [Offset; 4]?,
) -> Pass {
  proved require waiting.size <= lanes and are_positive(waiting)
  claim result.is_sound(window) and result.took_all(window, old waiting, waiting)

  share_size = lanes / window.count
  var pass = Pass.blank(lowest)
  for index in 0..waiting.size.ceil_div(share_size) {
    invariant pass.is_sound(window) and pass.took_all(window, old waiting, waiting)

    edit share = waiting.chunk_up_to(index, share_size)
    start = lowest_offset(share) else continue

    // A window that still holds the lowest byte is kept, if moving it on would gain nothing.
    pass.windows[index] = if last_windows is some(last)
        and share.all(terms => terms.first_items(2).all(term => {
          term.offset < last[index] + window.size or term.offset >= start + window.size
        })) {
      last[index]
    } else {
      start
    }

    pass.fill(index, window, edit share)
  }

  pass
}

fn Pass.blank(window: Offset) -> Pass {
  Pass { windows: [window; 4], picks: [0; items], negated_weights: [0; items] }
}

fn lowest_offset(waiting: [[Term]]) -> Offset? {
  claim if result is none {
    every terms in waiting { terms.size == 0 }
  }

  var lowest: Offset? = none
  for terms in waiting {
    term = terms.first() else continue
    lowest = min(term.offset, lowest else term.offset)
  }

  lowest
}

// Takes two terms from one of the windows for each of its lanes.
fn Pass.fill(edit self, index: Int, window: Window, edit waiting: [[Term]]) {
  spec first = index * (32 / window.count)
  proved require 0 <= index < window.count and waiting.size <= 32 / window.count
  proved require @is_sound(window) and are_positive(waiting)
  proved require every item in 0..64 { item < 2 * first or @negated_weights[item] == 0 }
  claim @is_sound(window) and @is_like_outside(old self, first, first + waiting.size)
  claim every lane in 0..waiting.size {
    @took(window, first + lane, (old waiting)[lane], waiting[lane])
  }

  start = @windows[index]
  for lane, edit terms in waiting {
    invariant @is_sound(window) and @is_like_outside(old self, first, first + lane)
    invariant every other in lane..waiting.size { waiting[other] == (old waiting)[other] }

    first_item = 2 * (index * lanes / window.count + lane)
    spec all = terms
    for item in first_item..first_item + 2 {
      invariant all.size - terms.size == item - first_item
        and @took(window, first + lane, all, terms)

      term = terms.first() else break
      if term.offset >= start + window.size { break }
      @picks[item] = u8(term.offset - start)
      @negated_weights[item] = i8(-term.weight)
      terms = terms[1..]
    }
  }
}

// Reorders and pads the passes into four whose middle two share a window.
fn as_three_rows(passes: [Pass]) -> List<Pass>? {
  claim if result is some(arranged) {
    arranged.size == 4 and arranged[1].windows[0] == arranged[2].windows[0]
  }

  claim if result is some(arranged) { is_rearranged(arranged, passes) }

  if not (1 <= passes.size <= 4) { return none }

  var others = copy passes
  for at in 1..passes.size {
    if passes[at - 1].windows[0] != passes[at].windows[0] { continue }
    others.remove_range(at - 1, at + 1)
    others.grow_to(2, Pass.blank(passes[at].windows[0]))
    proof pairing_rearranges(passes, at, others, Pass.blank(passes[at].windows[0]))
    return [others[0], passes[at - 1], passes[at], others[1]]
  }

  if passes.size == 4 { return none }
  blank = Pass.blank(passes[0].windows[0])
  others.insert(1, blank)
  others.grow_to(4, blank)
  proof padding_rearranges(passes, others, blank)
  [others[2], others[0], others[1], others[3]]
}
