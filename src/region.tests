import ./samples { player_with_pings }

fn region_for(first: [u32?; 2], second: [u32?; 2]) -> Size? {
  nearest_region([player_with_pings(first), player_with_pings(second)], 2)?.region
}

test "the worst ping decides, then the total, and then the order" {
  expect region_for([1, 50], [51, 50]) == 1
  expect region_for([20, 10], [50, 50]) == 1
  expect region_for([10, 50], [50, 10]) == 0
}

test "everyone has to be able to reach the region" {
  expect region_for([1, 300], [none, 300]) == 1
  expect region_for([1, none], [none, 1]) is none
}
