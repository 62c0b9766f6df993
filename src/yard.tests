import ./sketches { at, sketched, slide, walk }

test "a searcher is stopped by the fence, by any washing and by the other searcher" {
  start = sketched(["SSStt....."], at(2, 0), at(3, 0))
  expect start.after(walk(:mum, :left)).mum == at(1, 0)
  expect start.after(walk(:mum, :up)) fails :fence
  expect start.after(walk(each(Searcher.all), :down)) fails :washing
  expect start.after(walk(:mum, :right)) fails :searcher
}

test "a searcher goes through a gap, either way" {
  start = sketched(["SSS.tt.SSS"], at(3, 0), at(6, 1))
  expect start.after(walk(:mum, :down)).mum == at(3, 1)
  expect start.after(walk(:dad, :up)).dad == at(6, 0)
}

test "washing slides one peg, as far as a post or its neighbor" {
  start = sketched(["SSStt..SSS"], at(0, 0), at(9, 0))
  expect start.after(slide(1, :right)) == sketched(["SSS.tt.SSS"], at(0, 0), at(9, 0))
  expect start.after(slide(0, :left)) fails :post
  expect start.after(slide(2, :right)) fails :post
  expect start.after(slide(1, :left)) fails :washing
  expect start.after(slide(1, each(:up, :down))) fails :off_the_line
  expect start.after(slide(3, :left)) fails :no_such_piece
}

test "the options are all the legal moves" {
  start = sketched(["SSStt..SSS"], at(0, 0), at(5, 0))
  expect start.options().map(option => option.0) == [
    walk(:mum, :right),
    walk(:dad, :down),
    walk(:dad, :left),
    walk(:dad, :right),
    slide(1, :right),
    slide(2, :left),
  ]
}

test "each line has a sheet and a towel, and always something to slide" (
  seed: u32,
  picks: List<u8>,
) {
  var rng = random.new(seed)
  var current = deal(edit rng)
  for pick in picks {
    options = current.options()
    current = options[pick % options.size].1
  }

  for line in 0..lines {
    pieces = current.washing.filter(piece => piece.line == line)
    expect pieces.size == 3 and Cloth.all.all(cloth => pieces.any(piece => piece.cloth == cloth))
    expect current.options().any(((move, _)) => {
      move.mover is :piece(index) and current.washing[index].line == line
    })
  }
}

test "the searchers start in the bottom row" (seed: u32) {
  var rng = random.new(seed)
  start = deal(edit rng)
  expect start.mum.row == 5 and start.dad.row == 5
}
