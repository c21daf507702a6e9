// Gives jobs all of their parts or none.
//
// A matching can take very long to find that similar assemblies won't go around, since it tries
// each of them whole and in pieces. So every need is first counted in *smallest pieces*: a need for
// a group head uses up a cam and two valves, out of those in the group heads that fit. Smallest
// pieces never overlap, so matching them is quick, and if they run out then so would the parts.
//
// src/shortage.stet cuts off hopeless searches too, and neither shortcut can replace the other. The
// count is cheap enough to run before every job, and usually needs no search at all to turn one
// away. But it counts each kind apart, as if a whole head could be made of one head's cam and
// another's valves, so it lets some hopeless jobs through. Prices stop nearly all of those, but it
// takes a linear program to find them, so that's only done once a search is stuck.
import ./matching { Matching }
import ./stock { Stock }
import ./workshop { CatalogEntry }

pub type Demands {
  pub readonly fitting: List<List<Int>>,  // The items that fit each demand, best first.
  piece_stock: Stock,                     // The stock, with stand-ins added.
  piece_demands: List<List<Int>>,         // The items in that which fit each demand for pieces.
  piece_needs: List<List<Int>>,           // For each demand, the piece demands that it uses up.
}

pub fn Demands.new(
  stock: Stock,
  catalog: [CatalogEntry],
  take fitting: List<List<Int>>,
) -> Demands {
  var piece_stock = copy stock, piece_demands = List<List<Int>>()
  var stand_ins = Map<(Int, Text, Int), Int>()
  piece_needs = fitting.map(items => {
    var needs = List<Int>()
    for kind, pieces_by_item in smallest_pieces(stock, catalog, items) {
      // A need uses up as many as most of its items have. An item that has fewer is given stand-ins
      // for the rest, so that the count never refuses a job that could be finished.
      usual = pieces_by_item.map(pieces => pieces.size).sorted()[items.size / 2]
      var counted = pieces_by_item.flat_map(pieces => pieces)
      for at, item in items {
        for lacking in pieces_by_item[at].size..usual {
          counted.push(
            stand_ins.get_or_insert_by((item, kind, lacking), () => piece_stock.add_stand_in(item))
          )
        }
      }

      needs.grow_by(usual, piece_demands.size)
      piece_demands.push(counted)
    }

    needs
  })

  Demands { fitting, piece_stock, piece_demands, piece_needs }
}

// For each kind, the smallest pieces of that kind in each of these items. An item that has no
// pieces is its own.
fn smallest_pieces(
  stock: Stock,
  catalog: [CatalogEntry],
  items: [Int],
) -> Map<Text, List<List<Int>>> {
  var by_kind = Map<Text, List<List<Int>>>()
  for at, item in items {
    for piece in item..stock.items[item].end {
      if stock.items[piece].end > piece + 1 { continue }
      kind = catalog[stock.items[piece].entry].kind
      by_kind.get_or_insert_by(kind, () => List.filled(items.size, List<Int>()))[at].push(piece)
    }
  }

  by_kind
}

pub type Allocation {
  demands: read Demands,
  kept_whole: Set<Int>,
  parts: Matching,
  pieces: Matching,
}

// Nothing is taken from the donors in `kept_whole`.
pub fn Allocation.new(stock: Stock, demands: Demands, take kept_whole: Set<Int>) -> Allocation {
  var parts = Matching(stock, demands.fitting)
  var pieces = Matching(demands.piece_stock, demands.piece_demands)
  parts.keep_whole(kept_whole)
  pieces.keep_whole(kept_whole)
  Allocation { demands, kept_whole, parts, pieces }
}

// Returns whether a job with these needs can be finished too. If not, it holds nothing.
pub fn Allocation.add(edit self, needs: [Int]) -> Bool {
  if not @hold(needs) { return false }
  @parts.commit()
  @pieces.commit()
  true
}

fn Allocation.hold(edit self, needs: [Int]) -> Bool {
  mark = @pieces.mark()
  if needs.all(demand => @pieces.add(@demands.piece_needs[demand])) and @parts.add(needs) {
    return true
  }

  @pieces.undo_to(mark)
  false
}

// `unmet` has positions in the list of needs, and `donors` is those that items would come from.
pub data Trial { unmet: List<Int>, donors: Set<Int> }

// Says what adding these needs would take if only some of the donors that are kept whole still
// were. It changes nothing.
pub fn Allocation.trial(edit self, needs: [Int], still_whole: Set<Int>) -> Trial {
  @parts.keep_whole(still_whole)
  @pieces.keep_whole(still_whole)
  unmet = List.filled_by(needs.size, at => at).filter(at => not @hold([needs[at]]))
  donors = @parts.donors_used()

  @parts.undo_to(0)
  @pieces.undo_to(0)
  @parts.keep_whole(@kept_whole)
  @pieces.keep_whole(@kept_whole)
  Trial { unmet, donors }
}

// The items that each demand ends up with.
pub fn Allocation.best_items(edit self) -> List<List<Int>> {
  @parts.prefer_better_items()
  var held = List.filled(@demands.fitting.size, List<Int>())
  for item, holder in @parts.holders {
    if holder is some(demand) { held[demand].push(item) }
  }

  held
}
