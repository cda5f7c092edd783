test "matches the steam tables" {
  (temperature, kpa, latent) = each(
    (0.01, 0.6117, 2500.9),
    (25.0, 3.1698, 2441.7),
    (50.0, 12.352, 2382.0),
    (75.0, 38.597, 2320.6),
    (100.0, 101.42, 2256.4),
    (130.0, 270.28, 2173.7),
    (150.0, 476.16, 2113.8),
    (200.0, 1554.9, 1939.8),
  )

  expect (boiling_pressure(temperature) / kpa - 1.0).abs() < 2e-4
  expect (latent_heat(temperature) - latent).abs() < 0.4
}
