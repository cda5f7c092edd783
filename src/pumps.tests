const falling = [90.0, 40.0, 10.0]

expect pumps_along([0], [10.0]) == []
expect pumps_along([0, 1, 2], falling) == []
expect pumps_along([1, 2, 0], falling) == [Pump { from: 2, to: 0 }]
expect pumps_along([2, 1, 0], falling) == [Pump { from: 2, to: 1 }, Pump { from: 1, to: 0 }]
expect pumps_along([0, 1], [10.0, 10.0]) == [Pump { from: 0, to: 1 }]
