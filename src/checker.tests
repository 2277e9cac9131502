import ./samples { faults_in }

test "a crossing names its loops, and is listed once even at a corner" {
  expect faults_in("loop A: 0,0 1000,1000 1000,0 0,1000")
    == ["500,500 crossing: loop A meets itself"]
  expect faults_in("loop A: 0,0 500,500 1000,0\nloop B: 0,1000 500,500 1000,1000")
    == ["500,500 crossing: loop A meets loop B"]
}

test "a point partway along a straight run doesn't make a bend tight" {
  expect faults_in("loop A: 0,0 990,0 1000,0 1000,0 1000,500") == []
  expect faults_in("loop A: 0,0 1000,0 1000,50")
    == ["1000,0 tight bend: loop A only has room for a radius of 50 mm"]
}

test "a loop may be exactly as long as the limit" {
  expect faults_in("loop A: -50000,0 50000,0") == []
  expect faults_in("loop A: -50000,0 50001,0")
    == ["50000,0 too long: loop A is 100.001 m, and passes the limit here"]
}
