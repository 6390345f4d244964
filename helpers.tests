// Helpers for the tests of the package's own modules.

import ./draw { Draw }
import ./groups { Group }
import ./half { Half, Row, lanes }
import ./packing { Packing }
import ./policy { Policy }
import ./reply { Reply }

// A draw needs every group, so this suits a test that makes the choice itself.
pub const any_draw: Policy = :drawn(Draw { strictness: 0, number: 0 })

pub fn group(exact: Size, misplaced: Size, size: Size) -> Group {
  Group { reply: Reply { exact, misplaced }, size }
}

// Returns a set's packed codes, for each bundle.
pub fn codes_by_bundle(half: Half, packing: Packing, members: [Row]) -> List<List<u64>> {
  List.filled_by(half.rows * lanes, bundle => {
    var codes = List<u64>()
    for order in 0..8 {
      if (members[bundle / lanes][bundle % lanes] >> order) & 1 == 1 {
        codes.push(half.code(packing, bundle, order))
      }
    }

    codes
  })
}
