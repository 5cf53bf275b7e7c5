// Why spots that are moved surround the same ground.
part of hull

// If each of the spots is among `moved` once it's moved, then they still surround what they did.
pub proof fn ground_moves(spots: [Spot], moved: [Spot], shift: Shift) {
  require every spot in spots {
    any other in moved { spot.moves_to(other, shift) }
  }

  claim if enclose_ground(spots) { enclose_ground(moved) }
  claim every target: Spot {
    every moved_target: Spot {
      if target.moves_to(moved_target, shift) and surround(spots, target) {
        surround(moved, moved_target)
      }
    }
  }

  prove every a in spots {
    every b in spots {
      every c in spots {
        every target: Spot {
          every moved_target: Spot {
            if target.moves_to(moved_target, shift) and triangle_holds(a, b, c, target) {
              surround(moved, moved_target)
            }
          }
        }
      }
    }
  } by {
    triangle_moves(a, b, c, moved, shift)
  }
}

proof fn triangle_moves(a: Spot, b: Spot, c: Spot, moved: [Spot], shift: Shift) {
  require any other in moved { a.moves_to(other, shift) }
  require any other in moved { b.moves_to(other, shift) }
  require any other in moved { c.moves_to(other, shift) }
  claim if exact_turn(a, b, c) > 0 { enclose_ground(moved) }
  claim every target: Spot {
    every moved_target: Spot {
      if target.moves_to(moved_target, shift) and triangle_holds(a, b, c, target) {
        surround(moved, moved_target)
      }
    }
  }

  if moved.first_where(other => a.moves_to(other, shift)) is some(p)
      and moved.first_where(other => b.moves_to(other, shift)) is some(q)
      and moved.first_where(other => c.moves_to(other, shift)) is some(r) {
    prove exact_turn(p, q, r) == exact_turn(a, b, c)
    prove every target: Spot {
      every moved_target: Spot {
        if target.moves_to(moved_target, shift) and triangle_holds(a, b, c, target) {
          triangle_holds(p, q, r, moved_target)
        }
      }
    }
  }
}
