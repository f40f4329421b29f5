// A belt, and the loop of cards that goes with it. A card is free at the supplier, is clipped to a
// bin while that's filled, rides the belt with it, and travels back once the bin is empty.
must only panic explicitly

import ./kit { Piece, amount_in, amount_in_one }
import ./part { Part }

pub const most_cards = 6

// Distances are in ticks of the belt's travel. This one is the room that a bin takes in a queue.
const bin_room = 30
const card_speed = 2

pub type Length = Int where 1 <= it <= 100_000
pub type CardCount = Int where 0 <= it <= most_cards

// `to_go` is how far the bin is from the belt's end.
pub data Bin { pieces: List<Piece>, to_go: Size }

pub type Belt {
  pub readonly from: Size,
  pub readonly to: Size,
  pub readonly part: Part,
  pub readonly length: Length,
  pub readonly issued: CardCount = 0,  // The cards that the user has put on this loop.
  pub readonly free: Size = 0,
  pub readonly filling: List<Piece>? = none,  // The open bin at the supplier.
  pub readonly bins: List<Bin> = [],  // The first is nearest to the end.
  pub readonly returning: List<Size> = [],  // How far each card is from the supplier.
  pub readonly waited: Size = 0,  // How long there has been a free card and no open bin.
}
  // Every card that was issued is in one of the four places, and there are no others.
  claim @free + (if @filling is none { 0 } else { 1 }) + @bins.size + @returning.size == @issued
  // Stock can't pile up: each card stands for one bin, and no bin is overfilled.
  claim every bin in @bins { 1 <= bin.pieces.size <= @part.bin_size }
  claim if @filling is some(pieces) { pieces.size < @part.bin_size }
  // A belt carries only its own part.
  claim every bin in @bins { all_are(bin.pieces, @part) }
  claim if @filling is some(pieces) { all_are(pieces, @part) }
  // Nothing leaves the belt or overtakes, so the first bin and the first card are the nearest.
  claim are_in_line(@bins.map(bin => bin.to_go), @length) and are_in_line(@returning, @length)
  // Pieces come and go only by these three, each of which says how many.
  claim every method except [put, take_piece, remove_card] {
    every kind: Part { cargo(self, kind) == cargo(old self, kind) }
  }

// How many parts of a kind are in a belt's bins, whether loose or built into something.
pub spec fn cargo(belt: Belt, kind: Part) -> Int {
  amount_in(belt.filling else [], kind) + belt.bins.sum(bin => amount_in(bin.pieces, kind))
}

spec fn are_in_line(ways_to_go: [Size], length: Int) -> Bool {
  every later, to_go in ways_to_go {
    to_go <= length and every earlier in 0..later { ways_to_go[earlier] <= to_go }
  }
}

spec fn all_are(pieces: [Piece], part: Part) -> Bool {
  every piece in pieces { piece.part == part }
}

// Whether two belts carry the same part between the same benches, with as many cards.
pub spec fn is_same_loop(a: Belt, b: Belt) -> Bool {
  a.from == b.from and a.to == b.to and a.part == b.part and a.issued == b.issued
}

pub fn Belt.new(from: Size, to: Size, part: Part, length: Length) -> Belt {
  claim result.from == from and result.to == to and result.part == part
  claim result.length == length and result.issued == 0

  Belt { from, to, part, length }
}

// Whether the supplier holds one of this loop's cards.
pub fn Belt.is_asking(self) -> Bool {
  claim result == (@bins.size + @returning.size < @issued)

  @free > 0 or @filling is not none
}

// Whether a bin has reached the end, where pieces can be taken from it.
pub fn Belt.has_delivery(self) -> Bool {
  claim result == any bin in @bins { bin.to_go == 0 }

  not @bins.is_empty() and @bins[0].to_go == 0
}

// Every piece on the belt or in its open bin.
pub fn Belt.stock(self) -> List<Piece> {
  claim every kind: Part { amount_in(result, kind) == cargo(self, kind) }

  proof adds_up_by_bins(@bins)
  (@filling else []) + @bins.flat_map(bin => bin.pieces)
}

proof fn adds_up_by_bins(bins: [Bin]) {
  claim every kind: Part {
    amount_in(bins.flat_map(bin => bin.pieces), kind)
      == bins.sum(bin => amount_in(bin.pieces, kind))
  }

  if bins.size > 0 { adds_up_by_bins(bins[..bins.size - 1]) }
}

// ## The way round

// Clips a free card to an empty bin.
pub fn Belt.open_bin(edit self) {
  proved require @free > 0 and @filling is none
  claim identical(self, Belt { ..old self, free: old @free - 1, filling: some([]), waited: 0 })

  @free -= 1
  @filling = some([])
  @waited = 0
}

// Puts a new piece in the open bin, which sets off once it's full.
pub fn Belt.put(edit self, take piece: Piece) {
  proved require @filling is not none and piece.part == @part
  claim identical(self, Belt { ..old self, filling: @filling, bins: @bins })
  claim every kind: Part {
    cargo(self, kind) == cargo(old self, kind) + amount_in_one(@part, kind)
  }

  // A full bin has the whole belt to go.
  spec filled = (old @filling else []) + [old piece]
  claim if filled.size < @part.bin_size {
    @filling == some(filled) and @bins == old @bins
  } else {
    @bins.size == old @bins.size + 1
      and @bins[..old @bins.size] == old @bins
      and @bins[old @bins.size].pieces == filled
      and @bins[old @bins.size].to_go == @length
  }

  var pieces = @filling.take() else never
  pieces.push(piece)
  if pieces.size < @part.bin_size {
    @filling = pieces
  } else {
    @bins.push(Bin { pieces, to_go: @length })
  }
}

// Takes a piece from the bin at the end. Emptying the bin sends its card back.
pub fn Belt.take_piece(edit self) -> Piece {
  proved require @has_delivery()
  claim identical(self, Belt { ..old self, bins: @bins, returning: @returning })
  claim result.part == @part
  claim every kind: Part {
    cargo(self, kind) == cargo(old self, kind) - amount_in_one(@part, kind)
  }

  // The card of an empty bin has the whole belt to go.
  claim if old @bins[0].pieces == [result] {
    @bins == (old @bins)[1..] and @returning == old @returning + [@length]
  } else {
    @bins[0].pieces + [result] == old @bins[0].pieces
      and @bins[0].to_go == 0
      and @bins[1..] == (old @bins)[1..]
      and @returning == old @returning
  }

  piece = @bins[0].pieces.pop() else never
  if @bins[0].pieces.is_empty() {
    _ = @bins.remove(0)
    @returning.push(@length)
  }

  piece
}

// Where returning cards are a tick later. Those that got back are left out.
spec fn flown(cards: [Size]) -> [Int] {
  cards.filter(to_go => to_go > card_speed).map(to_go => to_go - card_speed)
}

// Whether a bin has come one step nearer. Only one that has reached the end, or the queue behind
// the bins `ahead` of it, may stand still.
spec fn has_ridden(to_go: Int, was: Int, ahead: Int) -> Bool {
  to_go == was - 1 or to_go == was <= ahead * bin_room
}

// Moves the bins and the returning cards by one tick.
pub fn Belt.run(edit self) {
  claim is_same_loop(self, old self) and @length == old @length and @filling == old @filling
  claim @bins.size == old @bins.size
  claim every ahead, was in old @bins {
    @bins[ahead].pieces == was.pieces and has_ridden(@bins[ahead].to_go, was.to_go, ahead)
  }

  claim @returning == flown(old @returning)

  // The queue never reaches back to the supplier.
  claim every bin in @bins { bin.to_go < @length }

  // Bins close up on a belt that's too short for them all.
  room = min(bin_room, @length / max(@issued, 1))
  for place, edit bin in @bins {
    if bin.to_go > place * room { bin.to_go -= 1 }
  }

  // Several cards can get back at once, if shortening the belt has brought them together.
  @free += @returning.count(to_go => to_go <= card_speed)
  @returning.retain(to_go => to_go > card_speed)
  for edit to_go in @returning { to_go -= card_speed }

  if @free > 0 and @filling is none { @waited += 1 } else { @waited = 0 }
}

// What the benches may do to a belt within a tick. The customer empties the first bin or none, and
// the supplier may send off more. Nothing changes its place.
pub spec fn is_handled(after: Belt, before: Belt) -> Bool {
  emptied = after.returning.size - before.returning.size
  kept = before.bins.size - emptied
  after.length == before.length
    and (after.returning == before.returning
      or before.has_delivery() and after.returning == before.returning + [before.length])
    and after.bins.size >= kept
    and every i, bin in after.bins {
      bin.to_go == (if i < kept { before.bins[i + emptied].to_go } else { before.length })
    }
}

// What a whole tick does to a belt. Everything on it moves on, whether or not the customer has
// emptied the first bin and sent its card back.
pub spec fn has_moved_on(after: Belt, before: Belt) -> Bool {
  after.length == before.length
    and (after.free > 0 or every to_go in before.returning { to_go > card_speed })
    and (have_ridden(after, before.bins) and after.returning == flown(before.returning)
      or before.has_delivery()
        and have_ridden(after, before.bins[1..])
        and after.returning == flown(before.returning + [before.length]))
}

// Whether these bins have all ridden on. Any behind them have just made their first step.
spec fn have_ridden(belt: Belt, bins: [Bin]) -> Bool {
  belt.bins.size >= bins.size and every ahead, bin in belt.bins {
    if ahead < bins.size {
      has_ridden(bin.to_go, bins[ahead].to_go, ahead)
    } else {
      bin.to_go == belt.length - 1
    }
  }
}

// ## What the user can change

pub fn Belt.add_card(edit self) {
  claim has_one_more_card(self, old self)

  if @issued == most_cards { return }
  @issued += 1
  @free += 1
}

// The new card is free, and nothing else changes.
pub spec fn has_one_more_card(after: Belt, before: Belt) -> Bool {
  identical(after, Belt { ..before, issued: after.issued, free: after.free })
    and after.issued == min(before.issued + 1, most_cards)
}

// Takes away the card that will be missed least. No bin may be without a card, so if they're all
// on bins then the newest bin goes too, and its pieces are returned.
pub fn Belt.remove_card(edit self) -> List<Piece> {
  claim @from == old @from and @to == old @to and @part == old @part and @length == old @length
  claim @issued == max(old @issued - 1, 0)
  claim gives_up_least(self, old self, result)
  claim every kind: Part {
    cargo(self, kind) == cargo(old self, kind) - amount_in(result, kind)
  }

  if @issued == 0 { return [] }
  @issued -= 1
  if @free > 0 {
    @free -= 1
    return []
  }

  if @returning.pop() is not none { return [] }
  if @filling.take() is some(pieces) { return pieces }
  (@bins.pop() else never).pieces
}

// A free card goes first, then the last to have been sent back, then the open bin's, and then the
// last bin's. Everything else stays where it was.
pub spec fn gives_up_least(after: Belt, before: Belt, scrap: [Piece]) -> Bool {
  is_spare = before.free > 0 or before.returning.size > 0 or before.issued == 0
  after.free == max(before.free - 1, 0)
    and after.returning
      == before.returning[
        ..if before.free > 0 { before.returning.size } else { max(before.returning.size - 1, 0) }
      ]
    and if is_spare {
      scrap.is_empty() and after.filling == before.filling and after.bins == before.bins
    } else if before.filling is some(pieces) {
      scrap == pieces and after.bins == before.bins
    } else {
      before.bins.last() is some(bin) and scrap == bin.pieces and after.bins + [bin] == before.bins
    }
}

// Everything on the belt stays the same share of the way along it.
pub fn Belt.stretch(edit self, length: Length) {
  claim is_stretched(self, old self) and @length == length

  for edit bin in @bins { bin.to_go = bin.to_go * length / @length }
  for edit to_go in @returning { to_go = to_go * length / @length }
  @length = length
}

pub spec fn is_stretched(after: Belt, before: Belt) -> Bool {
  is_same_loop(after, before)
    and after.free == before.free
    and after.filling == before.filling
    and after.returning == before.returning.map(to_go => to_go * after.length / before.length)
    and after.bins.size == before.bins.size
    and every i, was in before.bins {
      after.bins[i].pieces == was.pieces
        and after.bins[i].to_go == was.to_go * after.length / before.length
    }
}
