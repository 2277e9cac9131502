import ./samples { faults_in }

test "pipes touch if their centers are no more than a diameter apart" {
  expect faults_in("loop A: 0,0 1000,0\nloop B: 300,16 900,16")
    == ["300,0 touching: once laid, loop A touches loop B"]
  expect faults_in("loop A: 0,0 1000,0\nloop B: 300,17 900,17") == []
}

test "a rounded corner can run into a pipe that the drawn one clears" {
  found = faults_in("loop A: 0,0 1000,0 1000,1000\nloop B: 500,500 975,25")
  expect found.size == 1 and found[0].ends_with("touching: once laid, loop A touches loop B")
}

test "corners that are nested side by side stay apart" {
  expect faults_in("loop A: 0,0 1000,0 1000,1000\nloop B: 0,20 980,20 980,1000") == []
}

test "a long touch is one fault, even around a bend" {
  expect faults_in("loop A: 0,0 1000,0 1000,1000\nloop B: 0,10 990,10 990,1000")
    == ["0,0 touching: once laid, loop A touches loop B"]
}

test "a loop can touch itself" {
  expect faults_in("loop A: 0,0 1000,0 1000,500 500,500 500,10")
    == ["500,0 touching: once laid, loop A touches itself"]
}

test "runs from one manifold point may close in, if they're apart by their first bend" {
  expect faults_in("loop A: 0,0 1000,100 1000,300 0,0\nloop B: 0,0 1000,0 1000,-300 0,0") == []
  expect faults_in("loop A: 0,0 1000,10 1000,500\nloop B: 0,0 2000,0").size == 1
}
