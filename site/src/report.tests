test "touching the ribbon reports where that piece began, and the stroke that it left at" {
  var world = World.new()
  strand = copy world.batch.ribbon.strands[0]
  for number, slice in strand.slices[..33] {
    for index, piece in slice.pieces {
      world.obey(:down(world.batch.ribbon.place(strand, slice.spot(index))))
      world.obey(:leave)
      expect Report.of(world).traced == Origin {
        dough: world.batch.packing.doughs[piece],
        column: piece / 64 + 1,
        row: piece % 64 + 1,
        left_at: number + 1,
      }
    }
  }
}
