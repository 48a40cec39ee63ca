// Why the masks for a script agree with the rules.

part of script

spec fn Script.in_lane(self, window: Window, k: masks.Lane64) -> u8 {
  if @lead < 0xe0 {
    if (window.first[k] | 1) == (@lead | 1) {
      @traits[column(window.first[k], window.second[k])]
    } else {
      0
    }
  } else if window.first[k] == @lead and (window.second[k] | 1) == (@second | 1) {
    @traits[column(window.second[k], window.third[k])]
  } else {
    0
  }
}

proof fn looks_up_lane(script: Script, window: Window, block: Block, k: masks.Lane64) {
  require block.is_in(window), script.fits(block.roles)

  claim is_trait(script.in_lane(window, k), block.role(k))

  if script.in_lane(window, k) != 0 {
    spec (a, b, c) = (window.first[k], window.second[k], window.third[k])
    prove a >= 0xc0
      and if script.lead < 0xe0 {
        a / 2 == script.lead / 2
      } else {
        a == script.lead and b / 2 == script.second / 2
      }
  }
}

proof fn reads_traits(traits: u8, role: Role?) {
  require is_trait(traits, role)

  spec known = (traits & is_known) != 0
  claim if known { role is some(found) and can_settle(found) }
  claim ((traits & joins_back) != 0)
    == (known and role is some(:spacing_mark | :non_joiner | :mark | :modifier | :linker))
  claim ((traits & keeps_link) != 0) == (known and role is some(:mark | :modifier | :linker))
  claim ((traits & is_linker) != 0) == (known and role == :linker)
  claim ((traits & is_consonant) != 0) == (known and role == :consonant)
}

// The masks that `find_joins` works from.
spec data Sorted { known: u64, backs: u64, through: u64, linkers: u64, consonants: u64, ascii: u64 }

spec fn Sorted.fits_lane(self, block: Block, k: Int) -> Bool {
  role = block.role(k)
  known = has_bit(@known, k)
  (not known or (role is some(found) and can_settle(found)))
    and has_bit(@backs, k)
      == (known and role is some(:spacing_mark | :non_joiner | :mark | :modifier | :linker))
    and has_bit(@linkers, k) == (known and role == :linker)
    and has_bit(@consonants, k) == (known and role == :consonant)
    and (not has_bit(@ascii, k) or role is some(:plain | :control | :carriage_return | :line_feed))
    and if has_bit(@through, k) {
      role is none or role is some(:mark | :modifier) or has_bit(@linkers, k)
    } else {
      role is not none and not (known and role is some(:mark | :modifier | :linker))
    }
}

// Says whether a run from a linker gets to byte k.
spec fn is_linked(after_linker: Reached, sorted: Sorted, carry: u64, k: Int) -> Bool {
  if k == 0 { return carry == 1 }
  if k == 64 {
    after_linker.carry == 1
  } else {
    has_bit(after_linker.bits ^ sorted.through ^ sorted.linkers, k)
  }
}

proof fn runs_from_linkers(after_linker: Reached, sorted: Sorted, carry: u64) {
  require carry <= 1,
    (sorted.linkers & ~sorted.through) == 0,
    after_linker == runs.from(sorted.linkers | carry, sorted.through)

  claim after_linker.carry <= 1
  claim every k in 0..64 {
    is_linked(after_linker, sorted, carry, k + 1)
      == (has_bit(sorted.through, k)
        and (has_bit(sorted.linkers, k) or is_linked(after_linker, sorted, carry, k)))
  } by bits

  claim every k in 0..64 {
    has_bit(after_linker.bits & ~sorted.through, k)
      == (is_linked(after_linker, sorted, carry, k) and not has_bit(sorted.through, k))
  } by bits
}

spec fn is_sure(
  block: Block,
  sorted: Sorted,
  after_consonant: Reached,
  after_linker: Reached,
) -> Bool {
  (sorted.linkers & after_consonant.bits) == 0
    and (after_linker.bits & ~sorted.through & ~(sorted.known | sorted.ascii)) == 0
    and every k in 0..64 {
      if block.role(k) == :linker { has_bit(sorted.known, k) }
    }
}

proof fn ties_consonants(
  block: Block,
  sorted: Sorted,
  carry: Carry,
  after_consonant: Reached,
  after_linker: Reached,
) {
  require block.at >= 0, carry.fits(block.state(0)), every k in 0..64 { sorted.fits_lane(block, k) }
  require after_consonant == runs.after(sorted.consonants, sorted.through, carry.consonant)
  require after_linker == runs.from(sorted.linkers | carry.linked_consonant, sorted.through)

  spec reached = after_linker.bits & ~sorted.through
  claim Joins {
    joined: sorted.backs | (reached & sorted.consonants),
    settled: sorted.known,
    doubtful: (sorted.linkers & after_consonant.bits) | (reached & ~(sorted.known | sorted.ascii)),
    carry: Carry { consonant: after_consonant.carry, linked_consonant: after_linker.carry },
  }.fits(block)

  prove (sorted.consonants & sorted.through) == 0 and (sorted.linkers & ~sorted.through) == 0
  runs_from_linkers(after_linker, sorted, carry.linked_consonant)
  if is_sure(block, sorted, after_consonant, after_linker) {
    keeps_step(block, sorted, carry, after_consonant, after_linker, 64)
  }
}

// By induction, the runs keep step with the rules as far as byte `end`.
proof fn keeps_step(
  block: Block,
  sorted: Sorted,
  carry: Carry,
  after_consonant: Reached,
  after_linker: Reached,
  end: Int,
) {
  require 0 <= end <= 64,
    block.at >= 0,
    carry.fits(block.state(0)),
    every k in 0..64 { sorted.fits_lane(block, k) }
  require after_consonant.follows(sorted.consonants, sorted.through, carry.consonant)
  require (sorted.linkers & ~sorted.through) == 0,
    after_linker == runs.from(sorted.linkers | carry.linked_consonant, sorted.through)
  require is_sure(block, sorted, after_consonant, after_linker)
  decreases end

  claim every k in 0..end + 1 {
    if after_consonant.gets_to(sorted.through, k) {
      block.state(k) is :consonant | :linked_consonant
    }
  }

  claim every k in 0..end + 1 {
    is_linked(after_linker, sorted, carry.linked_consonant, k)
      == (block.state(k) is :linked_consonant)
  }

  if end > 0 {
    spec k = end - 1
    keeps_step(block, sorted, carry, after_consonant, after_linker, k)
    runs_from_linkers(after_linker, sorted, carry.linked_consonant)
    block.step(k)
    prove sorted.fits_lane(block, k)
    prove if has_bit(sorted.linkers, k) { after_consonant.gets_to(sorted.through, k) }
  }
}

// A block needs no look if no linker reaches into it, and it has none.
pub proof fn can_skip(block: Block, carry: Carry) {
  require block.at >= 0, carry.fits(block.state(0))

  claim Joins { joined: 0, settled: 0, doubtful: carry.linked_consonant, carry: Carry {} }.fits(
    block
  )

  if carry.linked_consonant == 0 and every k in 0..64 { block.role(k) != :linker } {
    prove every k in 0..65 { block.state(k) is not :linked_consonant }
  }
}
