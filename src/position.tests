import ./levels

test "a position gives back the board that it was made from" {
  level = levels.all[each(0..levels.all.size)]
  var board = level.start()
  for move in level.winning_moves() {
    expect unpack(pack(board), board.room.value) == board
    board.slide(move)
  }
}
