// Lemmas about how cutting and pasting keep each clipped layer on its base.

part of outline

// The nearest layer below, in the same group or outside it, that isn't clipped.
spec fn base_at(layers: [Layer], at: Int) -> Int {
  opaque

  require 0 <= at < layers.size
  claim if layers[at].base is not none and sits_on_base(layers, at) {
    at < result < layers.size and sits_on(layers, at, result)
  } by {
    unfold sits_on_base(layers, at)
  }

  below = layers[at + 1..]
  at
    + 1
    + (below.find_where(layer => layer.depth <= layers[at].depth and layer.base is none) else 0)
}

proof fn finds_base(layers: [Layer], but: Int, at: Int) {
  require are_on_bases(layers, but), 0 <= at < layers.size, at != but, layers[at].base is not none
  claim at < base_at(layers, at) < layers.size and sits_on(layers, at, base_at(layers, at))
  claim layers[at].base == layers[base_at(layers, at)].id
}

proof fn has_base(layers: [Layer], at: Int, base: Int) {
  require 0 <= at < layers.size
  require layers[at].base is none or (at < base < layers.size and sits_on(layers, at, base))
  claim sits_on_base(layers, at)
}

spec fn have_same_places(a: [Layer], b: [Layer]) -> Bool {
  a.size == b.size and every at in 0..a.size {
    a[at].id == b[at].id and a[at].depth == b[at].depth and a[at].base == b[at].base
  }
}

proof fn only_places_matter(a: [Layer], b: [Layer], but: Int) {
  about are_on_bases(a, but), are_on_bases(b, but)
  claim if are_on_bases(a, but) and have_same_places(a, b) { are_on_bases(b, but) }
}

// In an outline, a layer sits on whichever has its base's id.
pub proof fn each_sits_on_base(layers: [Layer]) {
  require is_outline(layers)
  claim every at in 0..layers.size, base in 0..layers.size {
    if layers[at].base == layers[base].id { at < base and sits_on(layers, at, base) }
  }
}

// Only a branch's root is clipped to anything outside it, and nothing outside is clipped to it.
pub proof fn branch_is_closed(layers: [Layer], at: Int) {
  require is_outline(layers), 0 <= at < layers.size

  spec (start, end) = (branch_start(layers, at), branch_end(layers, at))
  claim start == at or sits_on(layers, start, at)
  claim every clipped in 0..layers.size, base in 0..layers.size {
    if layers[clipped].base == layers[base].id {
      (start <= base < end) == (start <= clipped < end and clipped != at)
    }
  }

  each_sits_on_base(layers)
}

proof fn cutting_keeps_outline(layers: [Layer], at: Int) {
  require is_outline(layers), 0 <= at < layers.size
  claim is_outline(without_branch(layers, at))

  spec (start, end) = (branch_start(layers, at), branch_end(layers, at))
  spec rest = without_branch(layers, at)
  branch_is_closed(layers, at)
  prove every left in 0..rest.size { sits_on_base(rest, left) } by {
    spec was = if left < start { left } else { left + end - start }
    spec base = base_at(layers, was)
    has_base(rest, left, if base < start { base } else { base - (end - start) })
  }
}

pub proof fn branch_at_is_branch(layers: [Layer], at: Int) {
  require is_outline(layers), 0 <= at < layers.size

  spec (start, branch) = (branch_start(layers, at), branch_at(layers, at))
  claim root_in(branch) == at - start
  claim is_branch(branch)

  branch_is_closed(layers, at)
  prove branch[at - start].depth == branch[0].depth
  prove root_in(branch) == at - start
  prove every inner in 0..branch.size { inner == at - start or sits_on_base(branch, inner) } by {
    if branch[inner].base is not none { finds_base(layers, -1, start + inner) }
  }
}

pub proof fn pasting_keeps_outline(whole: [Layer], rest: [Layer], slot: Slot, branch: [Layer]) {
  require is_outline(rest), is_pasted(whole, rest, slot, branch)
  claim is_outline(whole)

  prove every at in 0..whole.size { sits_on_base(whole, at) } by {
    if at < slot.at {
      above_stays_on_base(whole, rest, slot, branch, at)
    } else if at < slot.at + branch.size {
      pasted_is_on_base(whole, rest, slot, branch, at)
    } else {
      has_base(whole, at, base_at(rest, at - branch.size) + branch.size)
    }
  }
}

proof fn above_stays_on_base(whole: [Layer], rest: [Layer], slot: Slot, branch: [Layer], at: Int) {
  require is_outline(rest), is_pasted(whole, rest, slot, branch), 0 <= at < slot.at
  claim sits_on_base(whole, at)

  spec base = base_at(rest, at)
  has_base(whole, at, if base < slot.at { base } else { base + branch.size })
}

proof fn pasted_is_on_base(whole: [Layer], rest: [Layer], slot: Slot, branch: [Layer], at: Int) {
  require is_outline(rest),
    is_pasted(whole, rest, slot, branch),
    slot.at <= at < slot.at + branch.size
  claim sits_on_base(whole, at)

  if whole[at].base is none { return }

  // The root's base comes from the slot, and any other layer's is in the branch.
  if at - slot.at != root_in(branch) {
    has_base(whole, at, slot.at + base_at(branch, at - slot.at))
  } else if rest[slot.at].base is not none {
    has_base(whole, at, base_at(rest, slot.at) + branch.size)
  }
}

// The root's branch is then just what was pasted.
pub proof fn pasted_branch_is_whole(whole: [Layer], rest: [Layer], slot: Slot, branch: [Layer]) {
  require is_outline(rest), is_pasted(whole, rest, slot, branch)

  spec root = slot.at + root_in(branch)
  claim branch_start(whole, root) == slot.at and branch_end(whole, root) == slot.at + branch.size

  prove every above in 0..slot.at { whole[above].base != whole[root].id }
}

// A branch that was moved can be moved back.
pub proof fn move_undoes_move(before: [Layer], at: Size, after: [Layer], to: Slot) {
  require is_outline(before), at < before.size
  require is_pasted(after, without_branch(before, at), to, branch_at(before, at))

  spec from = Slot { at: branch_start(before, at), depth: before[at].depth, base: before[at].base }
  spec root = to.at + root_in(branch_at(before, at))
  claim is_pasted(before, without_branch(before, at), from, branch_at(after, root))

  spec (rest, branch) = (without_branch(before, at), branch_at(before, at))
  paste_undoes_cut(before, at)
  pasting_keeps_outline(after, rest, to, branch)
  pasted_branch_is_whole(after, rest, to, branch)
  branch_at_is_branch(after, root)
  spec moved = branch_at(after, root)
  pastes_alike(before, rest, from, branch, moved)
}

// Whether two branches differ only in where their roots were.
spec fn are_alike(a: [Layer], b: [Layer]) -> Bool {
  a.size == b.size > 0 and root_in(a) == root_in(b) and every at in 0..a.size {
    b[at].is_copy_of(a[at])
      and b[at].depth - b[0].depth == a[at].depth - a[0].depth
      and (at == root_in(a) or b[at].base == a[at].base)
  }
}

proof fn pastes_alike(whole: [Layer], rest: [Layer], slot: Slot, a: [Layer], b: [Layer]) {
  require is_pasted(whole, rest, slot, a), is_branch(b), are_alike(a, b)
  claim is_pasted(whole, rest, slot, b)
}

// Pasting doesn't depend on how the pixels are stored.
pub proof fn pastes_same_branch(
  whole: [Layer],
  rest: [Layer],
  slot: Slot,
  branch: [Layer],
  same: [Layer],
) {
  require is_pasted(whole, rest, slot, branch), are_same(same, branch)
  claim is_pasted(whole, rest, slot, same)

  prove root_in(same) == root_in(branch)
  prove is_branch(same)
}

pub proof fn pastes_into_same(
  whole: [Layer],
  rest: [Layer],
  slot: Slot,
  branch: [Layer],
  same: [Layer],
) {
  require is_pasted(whole, rest, slot, branch), are_same(same, rest)
  claim is_pasted(whole, same, slot, branch)

  prove has_right_base(same, slot)
}

spec fn Slot.is_at(self, at: Int, depth: Int, base: Id?) -> Bool {
  @at == at and @depth == depth and @base == base
}

// The slots above, below, clipped to and inside a layer.
pub proof fn gaps_beside(layers: [Layer], at: Size) {
  require is_outline(layers), at < layers.size

  spec (start, end) = (branch_start(layers, at), branch_end(layers, at))
  spec (depth, base) = (layers[at].depth, layers[at].base)
  claim every slot: Slot {
    if slot.is_at(start, depth, base) { is_gap(layers, slot) }
  }

  claim every slot: Slot {
    if slot.is_at(end, depth, base) { is_gap(layers, slot) }
  }

  claim every slot: Slot {
    if base is none and slot.is_at(start, depth, layers[at].id) { is_gap(layers, slot) }
  }

  claim every slot: Slot {
    if layers[at].pixels is none and slot.is_at(at + 1, depth + 1, none) { is_gap(layers, slot) }
  }

  branch_is_closed(layers, at)
  each_sits_on_base(layers)
  if base is not none { finds_base(layers, -1, at) }
}

// Whether a slot has no need of a layer's branch.
pub spec fn is_clear_of(layers: [Layer], slot: Slot, at: Int) -> Bool {
  require 0 <= at < layers.size

  end = branch_end(layers, at)
  slot.base != layers[at].id
    and (slot.at <= branch_start(layers, at)
      or slot.at > end
      or (slot.at == end and slot.depth <= layers[at].depth))
}

pub proof fn gap_outlasts_cut(layers: [Layer], at: Size, slot: Slot, to: Slot) {
  require is_outline(layers), at < layers.size, is_gap(layers, slot), is_clear_of(layers, slot, at)
  require to.depth == slot.depth, to.base == slot.base
  require to.at
    == if slot.at >= branch_end(layers, at) {
      slot.at - branch_at(layers, at).size
    } else {
      slot.at
    }

  require slot.base is none or branch_start(layers, at) == at
  claim can_paste(without_branch(layers, at), to, branch_at(layers, at))

  branch_at_is_branch(layers, at)
  if layers[at].base is not none { finds_base(layers, -1, at) }
}
