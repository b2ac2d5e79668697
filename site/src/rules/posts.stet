// The studio's posts are stacked from blocks that are 4, 2 and 1 units high.

pub fn blocks_for(height: Int) -> List<Int> {
  require height >= 0
  claim result.sum() == height
  claim every block in result { block == 4 or block == 2 or block == 1 }

  var blocks = List.filled(height / 4, 4)
  if height % 4 >= 2 { blocks.push(2) }
  if height % 2 == 1 { blocks.push(1) }
  blocks
}

expect blocks_for(11) == [4, 4, 2, 1] and blocks_for(6) == [4, 2] and blocks_for(1) == [1]
