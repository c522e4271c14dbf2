import cores

type Record { pieces: List<Int> = [] }

fn Record.add(edit self, piece: Int) { @pieces.push(piece) }

fn Record.all(self) -> List<Int> { @pieces }

locked port Written = Record { add, all }

// With few looks a run is short, so the simulation can try many orders.
test "three cores write six pieces in order, whether or not they sleep" {
  looks = each(0, 2)
  simulate(() => with Turn = Counter(), Written = Record {} {
    cores.each(3, core => {
      for piece in [core, core + 3] {
        wait_for(piece, looks)
        Written.add(piece)
        end()
      }
    })

    expect Written.all() == [0, 1, 2, 3, 4, 5]
  })
}
