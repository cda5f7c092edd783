// The report with --capacity and --margin.
import server/scenarios { CommandResult, run_command }
import /src/samples { barely_thickened, kicap }
import ./tool { run_capacity, with_tool }

test "--margin gives each order's rate to run at, and its figures there" with scenarios {
  stdout = """
    Vapor chain: steam → A → B → C → condenser
    Tried 6 orders: 6 usable at some feed rate.

    Ranked by most feed, with a margin of 10%
    Rank  Sauce order  Most feed  Run at  Product   Steam  Steam at  Economy  Hottest sauce  Limited by      Extra pumps
                            kg/h    kg/h     kg/h    kg/h        °C    kg/kg             °C
       1  C → B → A       6510.0  5859.0   1757.7  1679.8     114.4     2.44           85.4  steam supply    C → B, B → A
       2  B → C → A       6342.0  5707.0   1712.1  1753.5     114.4     2.28           83.5  steam supply    C → A
       3  C → A → B       5369.0  4832.0   1449.6  1418.3     103.5     2.38           91.6  scorching in A  C → A
       4  A → C → B       5307.0  4776.0   1432.8  1610.4     103.3     2.08           91.7  scorching in A  C → B
       5  B → A → C       4914.0  4422.0   1326.6  1326.9     103.0     2.33           91.6  scorching in A  B → A
       6  A → B → C       4457.0  4011.0   1203.3  1309.2     100.9     2.14           91.5  scorching in A  none

    """

  with_tool(() => {
    expect run_command("kicap.json --capacity --margin 10 --brief") == CommandResult { stdout }
  })
}

test "with a margin, each sheet is at its order's rate to run at" with scenarios {
  var plant = kicap()
  plant.target_brix = 62.0
  stdout = """
    Vapor chain: steam → A → B → C → condenser
    Tried 6 orders: 6 usable at some feed rate.

    Ranked by most feed, with a margin of 15%
    Rank  Sauce order  Most feed  Run at  Product   Steam  Steam at  Economy  Hottest sauce  Limited by    Extra pumps
                            kg/h    kg/h     kg/h    kg/h        °C    kg/kg             °C
       1  C → B → A       6114.0  5196.0   1508.5  1491.6     111.7     2.47           83.3  steam supply  C → B, B → A
       2  B → C → A       5943.0  5051.0   1466.4  1549.1     111.6     2.31           81.6  steam supply  C → A
    … and 4 more, which a larger --top shows.

    Rank 1: C → B → A, fed 5196.0 kg/h, with 1491.6 kg/h of steam
    Vessel  Heated at  Sauce at  Pressure  Rise      In   Vapor     Out    Out   Duty
                   °C        °C   kPa abs    °C    kg/h    kg/h    kg/h  °Brix     kW
    C            60.7      46.6       9.6   1.6  5196.0  1089.8  4106.2   22.8  813.9
    B            75.7      63.2      20.6   2.5  4106.2  1241.1  2865.1   32.6  879.3
    A           111.7      83.3      39.7   7.6  2865.1  1356.6  1508.5   62.0  922.0
    Extra pump: C → B, against 11.0 kPa
    Extra pump: B → A, against 19.1 kPa

    Rank 2: B → C → A, fed 5051.0 kg/h, with 1549.1 kg/h of steam
    Vessel  Heated at  Sauce at  Pressure  Rise      In   Vapor     Out    Out   Duty
                   °C        °C   kPa abs    °C    kg/h    kg/h    kg/h  °Brix     kW
    B            74.0      63.4      21.6   1.6  5051.0  1075.0  3976.0   22.9  878.1
    C            61.8      47.5       9.6   2.5  3976.0  1157.4  2818.6   32.3  703.6
    A           111.6      81.6      36.9   7.6  2818.6  1352.2  1466.4   62.0  957.6
    Extra pump: C → A, against 27.3 kPa

    """

  with_tool(() => {
    expect run_capacity(plant, "--margin 15 --top 2") == CommandResult { stdout }
  })
}

test "a bench-sized plant's rate to run at is rounded down to a hundredth" with scenarios {
  plant = kicap().fed_at(50.0)
  stdout = """
    Vapor chain: steam → A → B → C → condenser
    Tried 6 orders: 6 usable at some feed rate.

    Ranked by most feed, with a margin of 50%
    Rank  Sauce order  Most feed    Run at  Product    Steam  Steam at  Economy  Hottest sauce  Limited by    Extra pumps
                            kg/h      kg/h     kg/h     kg/h        °C    kg/kg             °C
       1  C → B → A     6510.360  3255.180  976.554  878.395      90.7     2.59           73.0  steam supply  C → B, B → A
       2  B → C → A     6342.090  3171.040  951.312  906.727      90.6     2.45           72.0  steam supply  C → A
    … and 4 more, which a larger --top shows.

    """

  with_tool(() => {
    expect run_capacity(plant, "--margin 50 --brief --top 2") == CommandResult { stdout }
  })
}

test "a margin is taken off a most feed at the end of the search too" with scenarios {
  plant = kicap().fed_at(5.0)
  stdout = """
    Vapor chain: steam → A → B → C → condenser
    Tried 6 orders: 6 usable at some feed rate.

    Ranked by most feed, with a margin of 30%
    Rank  Sauce order  Most feed    Run at   Product     Steam  Steam at  Economy  Hottest sauce  Limited by      Extra pumps
                            kg/h      kg/h      kg/h      kg/h        °C    kg/kg             °C
       1  C → B → A     5120.000  3584.000  1075.200   974.717      93.9     2.57           74.6  end of search   C → B, B → A
       2  C → A → B     5120.000  3584.000  1075.200  1014.877      92.5     2.47           83.5  end of search   C → A
       3  B → C → A     5120.000  3584.000  1075.200  1037.252      94.6     2.42           74.0  end of search   C → A
       4  A → C → B     5120.000  3584.000  1075.200  1156.245      92.7     2.17           83.9  end of search   C → B
       5  B → A → C     4914.420  3440.090  1032.027  1003.119      93.7     2.40           84.6  scorching in A  B → A
       6  A → B → C     4457.260  3120.080   936.024   982.158      91.7     2.22           84.2  scorching in A  none

    """

  with_tool(() => {
    expect run_capacity(plant, "--margin 30 --brief") == CommandResult { stdout }
  })
}

test "a margin leaves the rejected orders as they are" with scenarios {
  plant = barely_thickened(10.0, 19.0)
  stdout = """
    Vapor chain: steam → A → B → C → condenser
    Tried 6 orders: 2 usable at some feed rate, 4 leaving a vessel off the boil.

    Ranked by most feed, with a margin of 5%
    Rank  Sauce order  Most feed   Run at  Product   Steam  Steam at  Economy  Hottest sauce  Limited by    Extra pumps
                            kg/h     kg/h     kg/h    kg/h        °C    kg/kg             °C
       1  A → B → C      74492.0  70767.0  67042.4  6871.6     116.6     0.54           63.0  steam supply  none
       2  A → C → B      69737.0  66250.0  62763.2  6947.6     116.6     0.50           61.8  steam supply  C → B

    Rejected at every rate tried, with the reasons at 5000.0 kg/h
    B → A → C  the sauce wouldn't come to the boil in B
    B → C → A  the sauce wouldn't come to the boil in B
    C → A → B  the sauce wouldn't come to the boil in C
    C → B → A  the sauce wouldn't come to the boil in C

    """

  with_tool(() => {
    expect run_capacity(plant, "--margin 5 --brief") == CommandResult { stdout }
  })
}

test "an order that doesn't run with the margin keeps its rank, but isn't offered" with scenarios {
  plant = barely_thickened(10.0, 20.0)
  stdout = """
    Vapor chain: steam → A → B → C → condenser
    Tried 6 orders: 5 usable at some feed rate, 1 leaving a vessel off the boil.

    Ranked by most feed, with a margin of 30%
    Rank  Sauce order  Most feed   Run at  Product   Steam  Steam at  Economy  Hottest sauce  Limited by      Extra pumps
                            kg/h     kg/h     kg/h    kg/h        °C    kg/kg             °C
       1  A → B → C      52804.0  36962.0  33265.8  4254.1      99.9     0.87           66.7  steam supply    none
       2  B → A → C      49276.0  34493.0  31043.7  3376.8      94.4     1.02           67.7  B off the boil  B → A
       3  A → C → B      49101.0  34370.0  30933.0  4321.8      99.4     0.80           65.2  steam supply    C → B
       4  B → C → A      43132.0  30192.0  27172.8  3477.8      97.2     0.87           69.9  steam supply    C → A
       5  C → A → B      42892.0     none        -       -         -        -              -  steam supply    -

    Not usable with this margin
    C → A → B  at 30024.0 kg/h, the sauce wouldn't come to the boil in C

    Rejected at every rate tried, with the reasons at 5000.0 kg/h
    C → B → A  the sauce wouldn't come to the boil in C

    """

  with_tool(() => {
    expect run_capacity(plant, "--margin 30 --brief") == CommandResult { stdout }

    full = run_capacity(plant, "--margin 30").stdout
    expect full.starts_with(stdout) and full.contains("Rank 4: ") and not full.contains("Rank 5: ")
  })
}

test "an order that only runs between two trial rates gets its margin" with scenarios {
  stdout = """
    Vapor chain: steam → A → B → C → condenser
    Tried 6 orders: 5 usable at some feed rate, 1 flashing past the target.

    Ranked by most feed, with a margin of 30%
    Rank  Sauce order  Most feed    Run at   Product   Steam  Steam at  Economy  Hottest sauce  Limited by      Extra pumps
                            kg/h      kg/h      kg/h    kg/h        °C    kg/kg             °C
       1  B → A → C     335235.0  234664.0  211197.6  1822.4     102.7    12.88           95.0  steam supply    B → A
       2  A → B → C     229129.0      none         -       -         -        -              -  scorching in A  -
    … and 3 more, which a larger --top shows.

    Not usable with this margin
    A → B → C  at 160390.0 kg/h, the feed's own heat boils off too much, even with no steam

    Rejected at every rate tried, with the reasons at 5000.0 kg/h
    B → C → A  the feed's own heat boils off too much, even with no steam

    """

  with_tool(() => {
    expect run_capacity(barely_thickened(95.0, 20.0), "--margin 30 --top 2 --brief")
      == CommandResult { stdout }
  })
}

test "the sheets keep their ranks around an order that doesn't run" with scenarios {
  plant = barely_thickened(95.0, 20.0)
  stdout = """
    Vapor chain: steam → A → B → C → condenser
    Tried 6 orders: 5 usable at some feed rate, 1 flashing past the target.

    Ranked by most feed, with a margin of 32%
    Rank  Sauce order  Most feed    Run at   Product   Steam  Steam at  Economy  Hottest sauce  Limited by      Extra pumps
                            kg/h      kg/h      kg/h    kg/h        °C    kg/kg             °C
       1  B → A → C     335235.0  227959.0  205163.1  1699.4     101.5    13.41           95.0  steam supply    B → A
       2  A → B → C     229129.0      none         -       -         -        -              -  scorching in A  -
       3  A → C → B     227126.0  154445.0  139000.5  1905.1     101.0     8.11           95.0  steam supply    C → B
    … and 2 more, which a larger --top shows.

    Not usable with this margin
    A → B → C  at 155807.0 kg/h, the feed's own heat boils off too much, even with no steam

    Rejected at every rate tried, with the reasons at 5000.0 kg/h
    B → C → A  the feed's own heat boils off too much, even with no steam

    Rank 1: B → A → C, fed 227959.0 kg/h, with 1699.4 kg/h of steam
    Vessel  Heated at  Sauce at  Pressure  Rise        In    Vapor       Out    Out    Duty
                   °C        °C   kPa abs    °C      kg/h     kg/h      kg/h  °Brix      kW
    B            88.5      86.2      57.8   1.3  227959.0   3646.9  224312.1   18.3   230.6
    A           101.5      89.8      66.3   1.3  224312.1    362.7  223949.4   18.3  1063.4
    C            85.0      46.4       9.6   1.4  223949.4  18786.3  205163.1   20.0  2328.0
    Extra pump: B → A, against 8.5 kPa

    Rank 3: A → C → B, fed 154445.0 kg/h, with 1905.1 kg/h of steam
    Vessel  Heated at  Sauce at  Pressure  Rise        In    Vapor       Out    Out    Duty
                   °C        °C   kPa abs    °C      kg/h     kg/h      kg/h  °Brix      kW
    A           101.0      87.8      61.4   1.3  154445.0   3709.6  150735.4   18.4  1192.8
    C            56.9      46.4       9.6   1.4  150735.4  10765.9  139969.6   19.9   637.3
    B            86.5      58.3      17.3   1.4  139969.6    969.1  139000.5   20.0  2363.9
    Extra pump: C → B, against 7.7 kPa

    """

  with_tool(() => {
    expect run_capacity(plant, "--margin 32 --top 3") == CommandResult { stdout }
  })
}

test "with no order ranked, the report doesn't mention the margin" with scenarios {
  var plant = kicap()
  plant.feed.temperature_c = 96.0
  stdout = """
    Vapor chain: steam → A → B → C → condenser
    Tried 6 orders: 0 usable at some feed rate, 6 scorching the sauce.
    No usable order was found, so there are no flows to give.

    Rejected at every rate tried, with the reasons at 5000.0 kg/h
    A → B → C  the sauce is fed at 96 °C, and scorches above 95 °C
    A → C → B  the sauce is fed at 96 °C, and scorches above 95 °C
    … and 4 more, which a larger --top shows.

    """

  with_tool(() => {
    expect run_capacity(plant, "--margin 10 --top 2") == CommandResult { exit_code: 1, stdout }
  })
}
