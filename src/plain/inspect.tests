import /src/samples { drawn, strokes_of }

// Inspects a component whose lines were put at the pixels that `placed` gives.
fn faults_of(design: Str, placed: Str) -> List<Fault> {
  lines = strokes_of(placed).map(ends => {
    var line = Ink()
    line.add_line(ends[0].x, ends[0].y, ends[1].x, ends[1].y)
    line
  })

  inspect(drawn(design), lines).faults
}

const first_two = Pair { first: 0, second: 1 }

test "separate strokes need a blank pixel, even at a corner" {
  two = "0,0 100,0; 0,100 100,100"
  expect faults_of(two, "0,0 4,0; 0,2 4,2") == []
  expect faults_of(two, "0,0 4,0; 0,1 4,1") == [:touching(first_two)]
  expect faults_of(two, "0,0 1,0; 2,1 4,1") == [:touching(first_two)]

  slants = "0,0 50,50; 50,0 100,50"
  expect faults_of(slants, "0,0 3,3; 3,0 6,3") == []
  expect faults_of(slants, "0,0 3,3; 2,0 5,3") == [:touching(first_two)]
}

test "joined strokes have to share a pixel" {
  tee = "0,0 100,0; 50,0 50,100"
  expect faults_of(tee, "0,0 4,0; 2,0 2,4") == []
  expect faults_of(tee, "0,0 4,0; 2,2 2,4") == [:parted(first_two)]
}

test "a stroke that other strokes cover is hidden" {
  expect faults_of("0,0 100,0; 50,0 50,100", "0,0 4,0; 2,0 2,0") == [:hidden(1)]
  expect faults_of("0,0 100,0; 0,0 100,0", "0,0 4,0; 0,0 4,0") == [:hidden(0), :hidden(1)]

  // A stroke that turns back doesn't hide itself.
  expect faults_of("0,0 100,0 0,0", "0,0 4,0; 4,0 0,0") == []
}

test "the blank between parallel strokes can't be filled by others" {
  ladder = "0,0 100,0; 0,100 100,100; 20,0 0,100; 80,0 100,100"
  expect faults_of(ladder, "0,0 4,0; 0,2 4,2; 1,0 0,2; 3,0 4,2") == []

  crossed = "0,0 100,0; 0,100 100,100; 0,0 0,100; 100,0 100,100; 0,0 100,100"
  expect faults_of(crossed, "0,0 2,0; 0,2 2,2; 0,0 0,2; 2,0 2,2; 0,0 2,2")
    == [:filled_in(first_two), :filled_in(Pair { first: 2, second: 3 })]
}
