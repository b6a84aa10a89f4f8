// Judges one access from the remainders of its address, and finds narrower accesses to replace it.
import ./remainders { Remainders, Width }

pub type Verdict = safe | misaligned | uncertain

pub fn judge(addresses: Remainders, width: Width) -> Verdict {
  claim every address: Int {
    if addresses.allows(address) {
      match result {
        :safe => address.floor_mod(width) == 0
        :misaligned => address.floor_mod(width) != 0
        :uncertain => true
      }
    }
  }

  // An access is only uncertain if it might be aligned and might not be.
  claim if result is :uncertain {
    (any r in 0..16 { addresses.allows(r) and r % width == 0 })
      and (any r in 0..16 { addresses.allows(r) and r % width != 0 })
  }

  if addresses.is_always_aligned(width) {
    :safe
  } else if addresses.is_never_aligned(width) {
    :misaligned
  } else {
    :uncertain
  }
}

// An access that starts `offset` bytes into the one that it helps to replace.
pub data Piece { offset: Int, width: Width }

spec fn Piece.covers(self, byte: Int) -> Bool { @offset <= byte < @offset + @width }

// Each of the original bytes is in exactly one piece, no other byte is in any, and each is aligned.
pub spec fn can_replace(pieces: [Piece], addresses: Remainders, width: Width) -> Bool {
  (every byte: Int {
    pieces.count(piece => piece.covers(byte)) == if 0 <= byte < width { 1 } else { 0 }
  }) and every piece in pieces { is_aligned(piece, addresses) }
}

// Splits an access into the fewest pieces that are aligned at all of the addresses.
pub fn split(addresses: Remainders, width: Width) -> List<Piece> {
  claim can_replace(result, addresses, width)

  var pieces = List<Piece>(), offset = 0
  while offset < width {
    // The pieces so far cover the bytes before `offset`, once each.
    invariant every byte: Int {
      pieces.count(piece => piece.covers(byte)) == if 0 <= byte < offset { 1 } else { 0 }
    }

    piece = widest_piece(addresses, offset, width - offset)
    pieces.push(piece)
    offset += piece.width
  }

  pieces
}

spec fn is_aligned(piece: Piece, addresses: Remainders) -> Bool {
  every address: Int {
    if addresses.allows(address) { (address + piece.offset).floor_mod(piece.width) == 0 }
  }
}

fn widest_piece(addresses: Remainders, offset: Int, bytes_left: Int) -> Piece {
  require bytes_left >= 1
  claim result.offset == offset and result.width <= bytes_left
  claim is_aligned(result, addresses)

  starts = addresses.plus(remainders.exactly(offset))
  var width: Width = 16
  while width > 1 and (width > bytes_left or not starts.is_always_aligned(width)) { width /= 2 }
  Piece { offset, width }
}
