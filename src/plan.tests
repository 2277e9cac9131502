import ./drawing { spot }
import ./samples { plan_of }

test "a spot belongs to the smallest room that covers it" {
  found = plan_of("manifold: 0,0\nroom A: 0,0 90,90\nroom B: 10,10 20,20\nroom C: 90,0 180,90")
  expect found.room_including_walls(spot("50,50")) == 0
  expect found.room_including_walls(spot("15,15")) == 1
  expect found.room_including_walls(spot("90,50")) == 0
  expect found.room_including_walls(spot("91,50")) == 2
  expect found.room_including_walls(spot("0,91")) is none
}

test "a spot belongs to the smallest room, wherever that comes in the plan" {
  found = plan_of("manifold: 0,0\nroom A: 0,0 50,50\nroom B: 0,0 90,90\nroom C: 0,0 20,20")
  expect found.room_including_walls(spot("10,10")) == 2
}
