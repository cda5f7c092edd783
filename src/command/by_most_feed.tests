// The report with --capacity.
import server/scenarios { CommandResult, run_command }
import /src/samples { barely_thickened, kicap }
import ./tool { run_capacity, with_tool }

test "--capacity gives each order's most feed, and what limits it" with scenarios {
  stdout = """
    Vapor chain: steam → A → B → C → condenser
    Tried 6 orders: 6 usable at some feed rate.

    Ranked by most feed
    Rank  Sauce order  Most feed  Product   Steam  Steam at  Economy  Hottest sauce  Limited by      Extra pumps
                            kg/h     kg/h    kg/h        °C    kg/kg             °C
       1  C → B → A       6510.0   1953.0  1894.2     120.0     2.41           88.4  steam supply    C → B, B → A
       2  B → C → A       6342.0   1902.6  1982.6     120.0     2.24           86.2  steam supply    C → A
       3  C → A → B       5369.0   1610.7  1599.5     108.0     2.35           95.0  scorching in A  C → A
       4  A → C → B       5307.0   1592.1  1823.2     107.9     2.04           95.0  scorching in A  C → B
       5  B → A → C       4914.0   1474.2  1495.1     107.6     2.30           95.0  scorching in A  B → A
       6  A → B → C       4457.0   1337.1  1480.7     105.5     2.11           95.0  scorching in A  none

    """

  with_tool(() => {
    expect run_command("kicap.json --capacity --brief") == CommandResult { stdout }
  })
}

test "each sheet is at its order's most feed" with scenarios {
  var plant = kicap().fed_at(9000.0)
  plant.target_brix = 62.0
  stdout = """
    Vapor chain: steam → A → B → C → condenser
    Tried 6 orders: 6 usable at some feed rate.

    Ranked by most feed
    Rank  Sauce order  Most feed  Product   Steam  Steam at  Economy  Hottest sauce  Limited by    Extra pumps
                            kg/h     kg/h    kg/h        °C    kg/kg             °C
       1  C → B → A       6114.0   1775.0  1793.0     120.0     2.42           87.6  steam supply  C → B, B → A
       2  B → C → A       5943.0   1725.4  1868.9     120.0     2.26           85.5  steam supply  C → A
    … and 4 more, which a larger --top shows.

    Rank 1: C → B → A, fed 6114.0 kg/h, with 1793.0 kg/h of steam
    Vessel  Heated at  Sauce at  Pressure  Rise      In   Vapor     Out    Out    Duty
                   °C        °C   kPa abs    °C    kg/h    kg/h    kg/h  °Brix      kW
    C            63.0      46.6       9.6   1.6  6114.0  1272.7  4841.3   22.7   951.3
    B            80.0      65.5      22.9   2.5  4841.3  1454.2  3387.1   32.5  1040.0
    A           120.0      87.6      47.4   7.6  3387.1  1612.0  1775.0   62.0  1096.9
    Extra pump: C → B, against 13.3 kPa
    Extra pump: B → A, against 24.5 kPa

    Rank 2: B → C → A, fed 5943.0 kg/h, with 1868.9 kg/h of steam
    Vessel  Heated at  Sauce at  Pressure  Rise      In   Vapor     Out    Out    Duty
                   °C        °C   kPa abs    °C    kg/h    kg/h    kg/h  °Brix      kW
    B            77.9      65.6      24.0   1.6  5943.0  1251.8  4691.2   22.8  1036.7
    C            64.0      47.5       9.6   2.5  4691.2  1362.6  3328.6   32.1   817.4
    A           120.0      85.5      43.6   7.6  3328.6  1603.2  1725.4   62.0  1143.3
    Extra pump: C → A, against 34.0 kPa

    """

  with_tool(() => {
    expect run_capacity(plant, "--top 2") == CommandResult { stdout }
  })
}

test "with boiler steam, scorching limits every order" with scenarios {
  var plant = kicap()
  plant.steam_supply_c = 170.0
  stdout = """
    Vapor chain: steam → A → B → C → condenser
    Tried 6 orders: 6 usable at some feed rate.

    Ranked by most feed
    Rank  Sauce order  Most feed  Product   Steam  Steam at  Economy  Hottest sauce  Limited by      Extra pumps
                            kg/h     kg/h    kg/h        °C    kg/kg             °C
       1  B → C → A       8450.0   2535.0  2793.3     137.8     2.12           95.0  scorching in A  C → A
       2  C → B → A       7979.0   2393.7  2399.3     132.1     2.33           95.0  scorching in A  C → B, B → A
       3  C → A → B       5369.0   1610.7  1599.5     108.0     2.35           95.0  scorching in A  C → A
       4  A → C → B       5307.0   1592.1  1823.2     107.9     2.04           95.0  scorching in A  C → B
       5  B → A → C       4914.0   1474.2  1495.1     107.6     2.30           95.0  scorching in A  B → A
       6  A → B → C       4457.0   1337.1  1480.7     105.5     2.11           95.0  scorching in A  none

    """

  with_tool(() => {
    expect run_capacity(plant, "--brief") == CommandResult { stdout }
  })
}

test "an order that's off the boil at the file's rate may run faster" with scenarios {
  plant = barely_thickened(10.0, 20.0)
  stdout = """
    Vapor chain: steam → A → B → C → condenser
    Tried 6 orders: 5 usable at some feed rate, 1 leaving a vessel off the boil.

    Ranked by most feed
    Rank  Sauce order  Most feed  Product   Steam  Steam at  Economy  Hottest sauce  Limited by      Extra pumps
                            kg/h     kg/h    kg/h        °C    kg/kg             °C
       1  A → B → C      52804.0  47523.6  6511.0     120.0     0.81           71.8  steam supply    none
       2  B → A → C      49276.0  44348.4  5258.5     112.5     0.94           73.1  B off the boil  B → A
       3  A → C → B      49101.0  44190.9  6669.3     120.0     0.74           69.9  steam supply    C → B
       4  B → C → A      43132.0  38818.8  5721.2     120.0     0.75           78.3  steam supply    C → A
       5  C → A → B      42892.0  38602.8  4780.3     120.0     0.90           87.3  steam supply    C → A

    Rejected at every rate tried, with the reasons at 5000.0 kg/h
    C → B → A  the sauce wouldn't come to the boil in C

    """

  with_tool(() => {
    expect run_capacity(plant, "--brief") == CommandResult { stdout }
  })
}

// A → B → C flashes at 160,000 kg/h, and scorches long before 320,000.
test "an order that only runs between two trial rates is ranked" with scenarios {
  stdout = """
    Vapor chain: steam → A → B → C → condenser
    Tried 6 orders: 5 usable at some feed rate, 1 flashing past the target.

    Ranked by most feed
    Rank  Sauce order  Most feed   Product   Steam  Steam at  Economy  Hottest sauce  Limited by      Extra pumps
                            kg/h      kg/h    kg/h        °C    kg/kg             °C
       1  B → A → C     335235.0  301711.5  3866.6     120.0     8.67           95.0  steam supply    B → A
       2  A → B → C     229129.0  206216.1   999.9     101.7    22.92           95.0  scorching in A  none
       3  A → C → B     227126.0  204413.4  4048.2     120.0     5.61           95.0  steam supply    C → B
       4  C → A → B     160614.0  144552.6  6509.6     120.0     2.47           95.0  steam supply    C → A
       5  C → B → A     141092.0  126982.8  6311.0     120.0     2.24           95.0  steam supply    C → B, B → A

    Rejected at every rate tried, with the reasons at 5000.0 kg/h
    B → C → A  the feed's own heat boils off too much, even with no steam

    """

  with_tool(() => {
    expect run_capacity(barely_thickened(95.0, 20.0), "--brief") == CommandResult { stdout }
  })
}

// C → A → B is off the boil at 24,000 kg/h, and needs hotter steam at 48,000.
test "an order that comes to the boil between two trial rates is ranked" with scenarios {
  stdout = """
    Vapor chain: steam → A → B → C → condenser
    Tried 6 orders: 5 usable at some feed rate, 1 leaving a vessel off the boil.

    Ranked by most feed
    Rank  Sauce order  Most feed  Product   Steam  Steam at  Economy  Hottest sauce  Limited by      Extra pumps
                            kg/h     kg/h    kg/h        °C    kg/kg             °C
       1  A → B → C      52804.0  47523.6  6511.0     120.0     0.81           71.8  steam supply    none
       2  B → A → C      49276.0  44348.4  5258.5     112.5     0.94           73.1  B off the boil  B → A
       3  A → C → B      49101.0  44190.9  6669.3     120.0     0.74           69.9  steam supply    C → B
       4  B → C → A      43132.0  38818.8  5721.2     120.0     0.75           78.3  steam supply    C → A
       5  C → A → B      42892.0  38602.8  4780.3     120.0     0.90           87.3  steam supply    C → A

    Rejected at every rate tried, with the reasons at 3000.0 kg/h
    C → B → A  the sauce wouldn't come to the boil in C

    """

  with_tool(() => {
    expect run_capacity(barely_thickened(10.0, 20.0).fed_at(3000.0), "--brief")
      == CommandResult { stdout }
  })
}

test "a bench-sized plant's most feed is in hundredths" with scenarios {
  var plant = kicap().fed_at(50.0)
  plant.vessels[0].area_m2 = 0.4
  plant.vessels[1].area_m2 = 0.45
  plant.vessels[2].area_m2 = 0.35
  stdout = """
    Vapor chain: steam → A → B → C → condenser
    Tried 6 orders: 6 usable at some feed rate.

    Ranked by most feed
    Rank  Sauce order  Most feed  Product   Steam  Steam at  Economy  Hottest sauce  Limited by      Extra pumps
                            kg/h     kg/h    kg/h        °C    kg/kg             °C
       1  C → B → A       65.100   19.530  18.942     120.0     2.41           88.4  steam supply    C → B, B → A
       2  B → C → A       63.420   19.026  19.826     120.0     2.24           86.2  steam supply    C → A
       3  C → A → B       53.690   16.107  15.995     108.0     2.35           95.0  scorching in A  C → A
       4  A → C → B       53.070   15.921  18.232     107.9     2.04           95.0  scorching in A  C → B
       5  B → A → C       49.140   14.742  14.951     107.6     2.30           95.0  scorching in A  B → A
       6  A → B → C       44.570   13.371  14.807     105.5     2.11           95.0  scorching in A  none

    """

  with_tool(() => {
    expect run_capacity(plant, "--brief") == CommandResult { stdout }
  })
}

test "orders that run at the highest trial rate are ranked by steam" with scenarios {
  plant = kicap().fed_at(1.1)
  stdout = """
    Vapor chain: steam → A → B → C → condenser
    Tried 6 orders: 6 usable at some feed rate.

    Ranked by most feed
    Rank  Sauce order  Most feed  Product    Steam  Steam at  Economy  Hottest sauce  Limited by     Extra pumps
                            kg/h     kg/h     kg/h        °C    kg/kg             °C
       1  C → B → A     1126.400  337.920  288.489      69.1     2.73           62.3  end of search  C → B, B → A
       2  C → A → B     1126.400  337.920  295.125      68.6     2.67           65.6  end of search  C → A
       3  B → C → A     1126.400  337.920  302.604      69.2     2.61           62.1  end of search  C → A
       4  B → A → C     1126.400  337.920  305.155      69.6     2.58           66.4  end of search  B → A
       5  A → B → C     1126.400  337.920  324.878      69.8     2.43           67.0  end of search  none
       6  A → C → B     1126.400  337.920  327.614      68.8     2.41           65.9  end of search  C → B

    """

  with_tool(() => {
    expect run_capacity(plant, "--brief") == CommandResult { stdout }
  })
}

test "orders that run at no trial rate have the reasons at the starting rate" with scenarios {
  var plant = kicap().fed_at(4999.5)
  plant.steam_supply_c = 55.0
  stdout = """
    Vapor chain: steam → A → B → C → condenser
    Tried 6 orders: 0 usable at some feed rate, 6 with no temperature difference left.
    Boiling point rises use up the available temperature difference of 10.0 °C, so there are no flows to give.

    Rejected at every rate tried, with the reasons at 5000.0 kg/h
    A → B → C  boiling point rises of 11.5 °C use up the available 10.0 °C
    A → C → B  boiling point rises of 11.6 °C use up the available 10.0 °C
    … and 4 more, which a larger --top shows.

    """

  with_tool(() => {
    expect run_capacity(plant, "--brief --top 2") == CommandResult { exit_code: 1, stdout }
  })
}

test "a most feed may be above 10,000,000 kg/h" with scenarios {
  var plant = kicap().fed_at(10_000_000.0)
  for edit vessel in plant.vessels { vessel.area_m2 *= 1e7 }
  with_tool(() => {
    expect run_capacity(plant, "--brief").stdout.count(" 10240000000.0 ") == 6
  })
}

test "a scorching feed has no most feed" with scenarios {
  var plant = kicap()
  plant.feed.temperature_c = 96.0
  stdout = """
    Vapor chain: steam → A → B → C → condenser
    Tried 6 orders: 0 usable at some feed rate, 6 scorching the sauce.
    No usable order was found, so there are no flows to give.

    Rejected at every rate tried, with the reasons at 5000.0 kg/h
    A → B → C  the sauce is fed at 96 °C, and scorches above 95 °C
    … and 5 more, which a larger --top shows.

    """

  with_tool(() => {
    expect run_capacity(plant, "--top 1") == CommandResult { exit_code: 1, stdout }
  })
}

test "an order can be limited by the steam and by scorching at once" with scenarios {
  var plant = kicap()
  plant.steam_supply_c = 108.0
  stdout = """
    Vapor chain: steam → A → B → C → condenser
    Tried 6 orders: 6 usable at some feed rate.

    Ranked by most feed
    Rank  Sauce order  Most feed  Product   Steam  Steam at  Economy  Hottest sauce  Limited by           Extra pumps
                            kg/h     kg/h    kg/h        °C    kg/kg             °C
       1  C → A → B       5369.0   1610.7  1599.5     108.0     2.35           95.0  steam and scorching  C → A
       2  A → C → B       5307.0   1592.1  1823.2     107.9     2.04           95.0  scorching in A       C → B
       3  C → B → A       5123.0   1536.9  1444.2     108.0     2.48           82.0  steam supply         C → B, B → A
       4  B → C → A       5002.0   1500.6  1507.2     108.0     2.32           80.4  steam supply         C → A
       5  B → A → C       4914.0   1474.2  1495.1     107.6     2.30           95.0  scorching in A       B → A
       6  A → B → C       4457.0   1337.1  1480.7     105.5     2.11           95.0  scorching in A       none

    """

  with_tool(() => {
    expect run_capacity(plant, "--brief") == CommandResult { stdout }
  })
}
